# Reviews

## 2027-01-07, at 505a0ab: no bug found

### Tried
- 12,000 drawn logs through the built command, against a separate model in unbounded arithmetic.
  They had ties, weights, leaving and joining, numbers near 2^63 and 2^64, and all eight refusals.
  Every report, and every refusal's name and line, agreed.
- 1,500 runs served as the ledger says, in which weighted stations go idle, leave, and join again at
  their old weight. None broke the bound of rule 6 in NOTES.md.
- Odd text: signs, hex, leading zeros, NULs, Latin-1, UTF-16, byte-order marks, mixed line endings,
  events inside comments, a 200 MB line, the same log twice, and the report fed back in. Odd sources:
  a link, a FIFO, a folder, closed input or output, and a pipe that stalls for 70 s.
- Size: 20 million requests and frames among 20 stations take 6 s and 271 MB. 500,000 stations take
  0.5 s, even if their numbers are all multiples of 2^40.
- The library from a new project, as README.md describes, with its example.

### Gaps for the owner to decide
None of these breaks a written rule, and all but the fourth are named in README.md or NOTES.md. Each
could hurt a user. Unless it says otherwise, there are two stations, quanta of 300 and 243 µs frames.

1. **Going idle sheds charges that were out of turn.** Charge station 1 for 1,000 frames with no
   `next`, serve 1,000 requests, and do that 20 times. It gets 50% of the air. With `idle 1` and
   `active 1` after each burst, it gets 73%. If it stays active, the debt has no limit: after 100,000
   such frames it waits 100,000 turns, or 24 s. Both matter if a log includes what stations upload.
2. **A guest sheds its low weight by reconnecting.** At weight 25 it gets 20%. If it leaves and joins,
   and nobody sets the weight again, it gets 50%. The ticket asks for that reset.
3. **Unequal quanta can shut a station out, with no warning.** With quanta of 300 and 600, station 1
   gets none of 10,000 turns. One mistyped `station` line does it, even when joining again.
4. **A device that comes back under a new number owes nothing.** If it does so after each frame, it
   gets 2,000 of 2,000 turns, while station 1 stays active and owes one frame. The ticket says that
   each device gets its old number back, so this only matters where numbers come from, say, random
   MAC addresses.
5. **One slow frame at a low weight has lasting effects.** After 12,000 µs at weight 1, a station
   leaves for 100,000 turns and joins again at weight 100. It still waits 4,938 turns, or 1.2 s, and
   so would another device that's given its number (the open question in NOTES.md). The allowance
   also stays at 1.2 s for good: once that station has gone, a newcomer can still take 4,939 turns in
   a row from one that was charged out of turn, where it would have taken 83.
6. **Stations that have left slow every request.** With 20 active stations, a million requests take
   0.4 s. They take 4 s if 2,007 numbers have ever been used, and 39 s if 20,000 have.
7. **A frame that's logged just after its station's `leave` stops the replay,** with `unknown_station`
   and no report. The ticket asks for that, but such a capture still has to be edited by hand.
8. **A station that's chosen and charged nothing keeps the front.** It was named in 1,000 of 1,000
   requests. The access point has to mark it idle.
9. **A log that's cut inside its last number gives a wrong charge, with no warning.**
   `tx 1 54000000 1500 0 20`, cut by one character, is charged 225 µs in place of 243.
10. **A huge quantum can jam the ledger.** With quanta of 2^62 and 0, after two requests, `next`,
    `idle` and `leave` are all refused, so the station at fault can't be removed.

## 2027-01-07, at 09554e2: no bug found

This second review looked where the one above didn't.

### Tried
- The released program (`stet release`) beside the built one. They gave the same reports on all the
  runs in the next two points, and the released one passes all 24 given cases.
- 300,000 charges built from a known answer, within a byte of a whole microsecond, at drawn weights
  and at rates of up to 64 bits. Every airtime and every rise was exact.
- Access points that ask up to 64 times before they charge, or send up to 64 frames in a turn, and
  1,500 drawn runs that mix late charges and bursts with changes of weight in the middle of a turn.
  Every answer, airtime and deficit agreed with a separate model.
- A log that changes while it's read. Replacing or deleting it leaves the report as it was, and a
  line that's appended meanwhile is left out. Truncating or rewriting it gives exit code 2 and no report.
- Eight signals, each while the command waits, reads and writes, a connection that's reset, and a
  limit on the output's size. None gave a partial report with exit code 0.
- A log that arrives a byte at a time with a byte-order mark and CR LF, non-blocking input and
  output, a reader that stalls for 75 s, a terminal, odd file names, and numbers past 2^64 and 2^128.
- The library as a caller who misuses it: six ways to change or forge a ledger from outside don't
  compile, nor does decoding one from JSON, and a copy is independent. A project that copies only
  airtime/, without proofs/, tests, proves and releases.

### More gaps for the owner to decide
These follow the written rules. They extend gaps 1 and 3 to cases that an operator is likelier to
meet. Unless it says otherwise, there are two stations, quanta of 300 and 1,500-byte frames at
54 Mbit/s.

11. **Several frames in one turn can defeat fairness, even if the access point always asks first.**
    Wi-Fi sends frames in batches, and every `tx` after a turn's first is out of turn. Send 32 frames
    in each turn, with station 1 at 6 Mbit/s. It gets 50% of the air, but 76% if it goes idle and comes
    back after each of its turns. A guest at weight 25 that does the same at 54 Mbit/s gets 28% where
    its target is 20%, or 44% with 64 frames. With each batch as one `tx`, the guest gets 20%, but
    README.md doesn't advise that. Charging late has the same effect if the queue is deep: with one
    frame in a turn, the slow station gets 50% with 8 requests outstanding, and 80% with 64.
12. **A station loses the air that it's owed by going idle for a moment.** Run gap 1, but leave
    station 1 active throughout, and put `idle 2` and `active 2` after each burst. Station 1 gets 73%
    in place of 50%. So a heavy uploader needn't do anything to shed its debt, if its only rival has
    pauses. NOTES.md says that one that stays active "owes the others its whole gap", and names only
    its own going idle as the way to cut that.
13. **With weights, a much smaller difference in quanta shuts a station out.** At 867 Mbit/s a frame
    takes 34 µs. Give station 1 a quantum of 312. Station 2 gets 3,235 of 10,000 turns if both weights
    are 100, and none if station 1's is 300, while the report gives it a target of 25%. README.md says
    to use equal quanta. But NOTES.md puts the threshold at what "a transmission takes", which is only
    right at weight 100.
