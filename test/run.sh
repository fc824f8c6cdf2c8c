#!/bin/sh
# Tests the output and exit codes of the built program, $PROGRAM. It runs in an empty folder.
set -eu

# Runs a command, saves what it prints in the files out and err, and checks its exit code.
expect_exit() {
  expected_code=$1
  shift
  code=0
  "$@" > out 2> err || code=$?
  if [ "$code" != "$expected_code" ]; then
    echo "$*: expected exit code $expected_code, but got $code: $(cat err)"
    exit 1
  fi
}

expect_text() {
  grep -qF -- "$2" "$1" || { echo "expected '$2' in $1, but got: $(cat "$1")"; exit 1; }
}

# As many stations as 802.11 allows, and 50 frames each. The frames are alike, so they take turns.
awk 'BEGIN {
  for (n = 1; n <= 2007; n++) print "station", n, 300 "\nactive", n
  for (i = 0; i < 100350; i++) print "next\ntx", i % 2007 + 1, 54000000, 1500, 0, 20
}' > large.log
awk 'BEGIN {
  print "station  airtime_us  share  deficit_us"
  for (n = 1; n <= 2007; n++) printf "%7d  %10d  0.05%%  %10d\n", n, 50 * 243, 50 * 243 - 100350 * 300
  printf "\nserved:"
  for (i = 0; i < 100350; i++) printf " %d", i % 2007 + 1
  print ""
}' > expected
expect_exit 0 "$PROGRAM" large.log
cmp expected out

# The same stations, but each goes idle and comes back after every frame. They still take turns, and
# each ends up owing its last frame.
awk 'BEGIN {
  for (n = 1; n <= 2007; n++) print "station", n, 300 "\nactive", n
  for (i = 0; i < 20070; i++) {
    n = i % 2007 + 1
    print "next\ntx", n, 54000000, 1500, 0, 20 "\nidle", n "\nactive", n
  }
}' > restless.log
awk 'BEGIN {
  print "station  airtime_us  share  deficit_us"
  for (n = 1; n <= 2007; n++) printf "%7d  %10d  0.05%%  %10d\n", n, 10 * 243, 243
  printf "\nserved:"
  for (i = 0; i < 20070; i++) printf " %d", i % 2007 + 1
  print ""
}' > expected
expect_exit 0 "$PROGRAM" restless.log
cmp expected out

# The same again, but each leaves and joins after every frame, which wins it nothing. At the end, the
# odd ones leave for good.
awk '$1 == "idle" { print "leave", $2 "\nstation", $2, 300; next } { print }
  END { for (n = 1; n <= 2007; n += 2) print "leave", n }' restless.log > roaming.log
awk '$1 % 2 == 1 && NF == 4 { sub(/243$/, "  -") } { print }' expected > expected_roaming
expect_exit 0 "$PROGRAM" roaming.log
cmp expected_roaming out

# The same stations with weights of 300, 100 and 25 in rotation. A frame of 243 µs raises their
# deficits by 81, 243 and 972, so each of ten rounds gives them 12, 4 and 1 frames.
awk 'BEGIN {
  split("300 100 25", weights)
  print "station  airtime_us  share  deficit_us  weight  target" > "expected"
  for (n = 1; n <= 2007; n++) {
    w = weight[n] = weights[(n - 1) % 3 + 1]
    print "station", n, 300 "\nweight", n, w "\nactive", n
    share = sprintf("%.2f%%", 100 * w / (669 * 425))
    printf "%7d  %10d  %5s  %10d  %6d  %6s\n", n, 10 * w / 25 * 243, share,
      10 * 972 - 10 * 669 * 17 * 300, w, share > "expected"
  }
  printf "\nserved:" > "expected"
  for (risen = 0; risen < 10 * 972; risen += 81) for (n = 1; n <= 2007; n++) {
    if (risen % (24300 / weight[n]) > 0) continue
    print "next\ntx", n, 54000000, 1500, 0, 20
    printf " %d", n > "expected"
  }
  print "" > "expected"
}' > weighted.log
expect_exit 0 "$PROGRAM" weighted.log
cmp expected out

# 250,000 frames out of turn, to the active station or to the idle one. When both are active, the one
# that had none gets 83 turns, and then they share.
for charged in 1 2; do
  awk -v charged=$charged -v other=$((3 - charged)) 'BEGIN {
    print "station 1 300\nstation 2 300\nactive 1"
    for (i = 0; i < 250000; i++) print "tx", charged, 54000000, 1500, 0, 20
    print "active 2"
    printf "served:" > "expected"
    for (i = 0; i < 183; i++) {
      n = (i < 83 || i % 2 == 0) ? other : charged
      print "next\ntx", n, 54000000, 1500, 0, 20
      printf " %d", n > "expected"
    }
    print "" > "expected"
  }' > backlog.log
  expect_exit 0 "$PROGRAM" backlog.log
  tail -n 1 out | cmp expected -
  expect_text out "$charged    $((250050 * 243))"
done

# A mistyped quantum takes all of 10,000 turns, and gets one warning.
awk 'BEGIN {
  print "station 1 300\nstation 2 600\nactive 1\nactive 2"
  for (i = 0; i < 10000; i++) print "next\ntx", 2, 54000000, 1500, 0, 20
}' > mistyped.log
expect_exit 0 "$PROGRAM" mistyped.log
tail -n 1 out | awk '{ for (i = 2; i <= 10001; i++) if ($i != 2) exit 1 }'
expect_text err 'airtime: line 5: warning: unequal_quanta'
[ "$(wc -l < err)" -eq 1 ]

printf 'station 1 300\ntx 1 1 18446744073709551615 0 0\n' > overflow.log
expect_exit 1 "$PROGRAM" < overflow.log
expect_text err 'line 2: charge_overflow'

expect_exit 2 "$PROGRAM" missing
expect_text err 'no such file or folder'

expect_exit 2 "$PROGRAM" large.log restless.log
expect_text err 'too many arguments'

# Not every system has a device that's always full.
if [ -c /dev/full ]; then
  for argument in - --help; do
    expect_exit 3 sh -c '"$PROGRAM" "$1" < /dev/null > /dev/full' sh "$argument"
    expect_text err 'the output is incomplete'
  done
fi

expect_exit 0 "$PROGRAM" --help
expect_text out usage
