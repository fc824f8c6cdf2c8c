#!/bin/sh
# Tests that stations that aren't active don't slow the built program, $PROGRAM. It runs in an empty
# folder.
set -eu

# A million requests and frames among 20 active stations, which often go idle, leave, come back and
# change weight. Before them come this many others, which end up idle or gone.
write_log() {
  awk -v others="$1" -v ending="$2" 'BEGIN {
    for (n = 21; n <= 20 + others; n++) print "station", n, 300 "\nactive", n "\n" ending, n
    for (n = 1; n <= 20; n++) print "station", n, 300 "\nactive", n
    for (i = 0; i < 1000000; i++) {
      n = i % 20 + 1
      print "next\ntx", n, 54000000, 1500, 0, 20
      if (i % 7 == 0) print "idle", n "\nactive", n
      if (i % 7 == 3) print "leave", n "\nstation", n, 300 "\nactive", n
      if (i % 7 == 5) print "weight", n, 200 "\nweight", n, 100
    }
  }' > log
}

# The limit is four times the processor time that the 20 take alone, and two seconds more.
write_log 0 idle
limit=$( ("$PROGRAM" log > alone; times) |
  awk -F '[ms ]' 'END { print int(4 * (60 * $1 + $2 + 60 * $4 + $5)) + 2 }')
tail -n 1 alone > expected
[ "$(wc -w < expected)" -eq 1000001 ]

for ending in idle leave; do
  write_log 19980 $ending
  if ! (ulimit -t "$limit"; "$PROGRAM" log > out); then
    echo "with 19,980 more stations after '$ending', it failed or took over $limit s"
    exit 1
  fi
  tail -n 1 out | cmp expected -
done
