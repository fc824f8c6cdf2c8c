# Reviews

## 2027-01-07, at 505a0ab: no bug found

### Tried
- 12,000 drawn logs through the built command, against a separate model in unbounded arithmetic.
  They had ties, weights, leaving and joining, numbers near 2^63 and 2^64, and all eight refusals.
  Every report, and every refusal's name and line, agreed.
- 1,500 runs served as the ledger says, in which weighted stations go idle, leave, and join again at
  their old weight. None broke the bound of rule 6 in NOTES.md.
- Odd text: signs, hex, leading zeros, NULs, Latin-1, UTF-16, byte-order marks, mixed line endings,
  events inside comments, a 200 MB line, the same log twice, and the report fed back in. Odd sources:
  a link, a FIFO, a folder, closed input or output, and a pipe that stalls for 70 s.
- Size: 20 million requests and frames among 20 stations take 6 s and 271 MB. 500,000 stations take
  0.5 s, even if their numbers are all multiples of 2^40.
- The library from a new project, as README.md describes, with its example.

### Gaps for the owner to decide
None of these breaks a written rule, and all but the fourth are named in README.md or NOTES.md. Each
could hurt a user. Unless it says otherwise, there are two stations, quanta of 300 and 243 µs frames.

1. **Going idle sheds charges that were out of turn.** Charge station 1 for 1,000 frames with no
   `next`, serve 1,000 requests, and do that 20 times. It gets 50% of the air. With `idle 1` and
   `active 1` after each burst, it gets 73%. If it stays active, the debt has no limit: after 100,000
   such frames it waits 100,000 turns, or 24 s. Both matter if a log includes what stations upload.
2. **A guest sheds its low weight by reconnecting.** At weight 25 it gets 20%. If it leaves and joins,
   and nobody sets the weight again, it gets 50%. The ticket asks for that reset.
3. **Unequal quanta can shut a station out, with no warning.** With quanta of 300 and 600, station 1
   gets none of 10,000 turns. One mistyped `station` line does it, even when joining again.
4. **A device that comes back under a new number owes nothing.** If it does so after each frame, it
   gets 2,000 of 2,000 turns, while station 1 stays active and owes one frame. The ticket says that
   each device gets its old number back, so this only matters where numbers come from, say, random
   MAC addresses.
5. **One slow frame at a low weight has lasting effects.** After 12,000 µs at weight 1, a station
   leaves for 100,000 turns and joins again at weight 100. It still waits 4,938 turns, or 1.2 s, and
   so would another device that's given its number (the open question in NOTES.md). The allowance
   also stays at 1.2 s for good: once that station has gone, a newcomer can still take 4,939 turns in
   a row from one that was charged out of turn, where it would have taken 83.
6. **Stations that have left slow every request.** With 20 active stations, a million requests take
   0.4 s. They take 4 s if 2,007 numbers have ever been used, and 39 s if 20,000 have.
7. **A frame that's logged just after its station's `leave` stops the replay,** with `unknown_station`
   and no report. The ticket asks for that, but such a capture still has to be edited by hand.
8. **A station that's chosen and charged nothing keeps the front.** It was named in 1,000 of 1,000
   requests. The access point has to mark it idle.
9. **A log that's cut inside its last number gives a wrong charge, with no warning.**
   `tx 1 54000000 1500 0 20`, cut by one character, is charged 225 µs in place of 243.
10. **A huge quantum can jam the ledger.** With quanta of 2^62 and 0, after two requests, `next`,
    `idle` and `leave` are all refused, so the station at fault can't be removed.
