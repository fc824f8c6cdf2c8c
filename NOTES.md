# Notes

## Rules that must always hold
README.md defines turns and the allowance. Weighted airtime is airtime × 100 / weight, and a turn's
length is the sum of its transmissions.

1. No transmission is charged less than the time that its bytes took at its rate, rounded up to a
   whole microsecond, counting every retry.
2. No counter ever wraps. Whatever would push one past its width is refused with a named error, and
   changes nothing.
3. Each request tops up every active station by its quantum, and then names the active station with
   the lowest deficit. A tie goes to the lowest station number.
4. No airtime is ever taken off a station's account, so the airtimes in the report add up to all that
   was charged, whoever has left.
5. An idle station never gains credit, and one that has left is never topped up, charged or named
   until it joins again.
6. Air follows the weights, so a slow station can't crowd out a fast one. Take two stations that have
   equal quanta and equal deficits, and then stay active with unchanged weights. While every charge is
   in turn, their weighted airtimes from then on are never further apart than their longest weighted
   turn, rounded up, plus 2 µs. If both weights are 100, there's no 2 µs.
7. Nobody wins air, or shuts another out, by coming back. At any weight, leaving and joining again with
   the same quantum wins no more than going idle does. If all quanta are equal and every charge is in
   turn, then while no weight changes, no station gains more weighted airtime than two weighted turns,
   rounded up, plus 2 µs, on one that stays active. That's the longest turn in the ledger's life, at
   the weight that it was charged at. If every weight is always 100, there's no 2 µs, so an active
   station never waits for more airtime than two turns for each other station.
8. Whatever was charged before, and at any weights, a station that becomes active starts within the
   allowance of the lowest deficit among the other active stations, ahead or behind. With equal quanta
   and every charge in turn, the allowance forgives nothing.
9. A weight is a whole number from 1 to 1,000. Airtime is charged in full at any weight, and a
   station's rises since its weight last changed add up to its charges since then × 100 / its weight,
   rounded up. Only setting a different weight changes a weight or restarts that count, and it moves
   no deficit.
10. Stations that are idle or have left don't slow a request, or another's going idle, becoming active
    or leaving.

## Other rules
- The allowance never shrinks, and isn't weighted. One frame of 12,000 µs at weight 1 raises it to
  1.2 s for every station, and at weight 1,000 even 20,000 µs of deficit is 200,000 µs of air.
- A station that stays active owes the others that stay active its whole gap, however large, and can cut
  that by going idle and coming back. One that goes idle, even for a moment, gives up the air that it's
  owed, since it comes back within the allowance of the lowest active one.
- A frame of zero bytes counts toward a turn's 64, and a `tx` counts once, whatever its retries.
- If a station's weight changes within its turn, the rounding restarts, so in rule 7 each part of that
  turn is rounded up by itself.
- A charge is weighted by the station's weight at that moment, even if it was chosen at another. A
  debt that was run up at a low weight is still owed after the weight is raised.
- A quantum that's larger by 100 µs is worth 100 µs more weighted air per request. The difference shuts
  the other station out once it passes the favored station's weighted turn, so at weight 300, with
  single frames of 34 µs, 312 against 300 is enough. If it's less, the other station can win air by
  going idle at the right times.
- A quantum may be zero, and has no limit. A huge one, such as 2^62, can leave every request and every
  change of activity refused, so that the station at fault can't even leave.
- A station only gets a new quantum by leaving and joining again. Another device that's given its
  number takes over its airtime, its debt and its weight.
- A station can't be charged while it's away, even in its turn, so log its last `tx` before its `leave`.
- With equal quanta, a station that's chosen and charged nothing stays at the front, so an access point
  has to mark a station idle when it has nothing to send.
- Marking a station idle or active when it already is does nothing, and nor does setting the weight
  that it already has.
- The warning of unequal quanta is printed once the whole log has been read, just before the report. So
  it's still printed if the report then can't be written.
- A byte-order mark at the start of a log is skipped.
- Lines that are added to a log's file during a replay are left out, and truncating it then gives exit
  code 2 and no report.
- Shares and targets are rounded one by one to two places, a half going up, so they may not add up to
  100%. While no airtime has been charged, each share is `-`.
