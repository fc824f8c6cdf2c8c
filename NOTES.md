# Notes

## Open questions
None.

## Rules that must always hold
1. No transmission is charged less than the time that its bytes took at its rate, rounded up to a
   whole microsecond, counting every retry.
2. No counter ever wraps. Whatever would push one past its width is refused with a named error, and
   changes nothing.
3. Each request tops up every active station by its quantum, and then names the active station with
   the lowest deficit. A tie goes to the lowest station number.
4. No airtime is ever taken off a station's account, and an idle station never gains credit.
5. Air follows the weights, so a slow station can't crowd out a fast one. Take two stations that have
   equal quanta, start level (with equal deficits), stay active with unchanged weights and are served
   as the ledger says. Their weighted airtimes (airtime × 100 / weight) from then on are never further
   apart than their longest weighted turn, rounded up, plus 2 µs. If both weights are 100, it's one
   turn, with no 2 µs. A turn's length is the sum of its transmissions.
6. Nobody wins air by going idle or leaving, and coming back. If all quanta are equal and stations are
   served as the ledger says, then while no weight changes, no station gains more weighted airtime than
   two weighted turns, rounded up, plus 2 µs, on one that stays active. That's the longest in
   the ledger's life, at the weight that it was charged at, even from before the last change of weight.
   If every weight is always 100, it's two turns, with no 2 µs.
7. Nobody is shut out: on the same terms, and with every weight always 100, an active station never
   waits for more airtime than two turns for each other station, whether it or another has
   just come back. At other weights, rule 6 limits the wait.
8. Whatever was charged before, in turn or not, and at any weights, a station that becomes active
   starts within the allowance of the lowest deficit among the other active stations, ahead or behind.
   The allowance is 20,000 µs, the largest single rise of a deficit, or the largest sum of one turn's
   rises that were in turn, whichever is most.
9. At any weights, with equal quanta and no charge out of turn, the allowance forgives nothing. A
   station's turn runs from the request that names it to the next request, and its first 64 charges in
   that time are in turn. Rules 5 to 7 take "served as the ledger says" to mean that all charges are.
10. Airtime is charged in full at any weight, and only the deficit's rise is weighted. After each
    charge, a station's rises since its weight last changed add up to its charges since then
    × 100 / its weight, rounded up. Going idle, leaving, coming back or being forgiven doesn't restart
    that count.
11. A weight is a whole number from 1 to 1,000, and starts at 100. Setting one moves no deficit, and
    setting the one that a station already has changes nothing in the ledger.
12. A station that has left is never topped up, charged or named until it joins again.
13. The airtimes in the report add up to all that was charged, whoever has left.
14. At any weight, leaving and joining again with the same quantum wins no more air than going idle and
    coming back. The station keeps its weight, and still owes the deficit that it left with.
15. Stations that are idle or have left don't slow a request, or another's going idle, becoming active
    or leaving.

## Other rules
- A deficit is a debt: a charge raises it, a top-up lowers it, and below zero it's credit.
- When a station goes idle or becomes active, the active deficits move together, so that the last
  chosen deficit is at zero, or further as the allowance requires. They keep their gaps.
- The allowance never shrinks. It only acts when a station goes idle or becomes active, so one that
  stays active owes the others that stay active its whole gap, and can cut that by going idle and
  coming back.
- A station that goes idle gives up the air that it's owed. However far another was in debt to it,
  it comes back within the allowance of the lowest active one, even after only a moment.
- The allowance isn't weighted. One frame of 12,000 µs at weight 1 raises it to 1.2 s for every
  station, and at weight 1,000 even 20,000 µs of deficit is 200,000 µs of air.
- A frame of zero bytes counts toward a turn's 64, and a `tx` counts once, whatever its retries.
- If a station's weight changes within its turn, the rounding restarts, so in rule 6 each part of that
  turn is rounded up by itself.
- A charge is weighted by the station's weight at that moment, even if it was chosen at another. A
  debt that was run up at a low weight is still owed after the weight is raised.
- A quantum isn't a weight. One that's larger by 100 µs is worth 100 µs more weighted air per request.
  The difference shuts the other station out once it passes the favored station's *weighted*
  transmission, or its weighted turn if it sends batches. So at weight 300, with frames of 34 µs, a
  quantum of 312 against 300 is enough. If it's less, the other station can win air by going idle at
  the right times.
- The warning of unequal quanta is printed once the whole log has been read, just before the report. So
  it's still printed if the report then can't be written.
- A quantum has no limit. A huge one, such as 2^62, can leave every request and every change of
  activity refused, each with a named error.
- A station only gets a new quantum by leaving and joining again. The account goes with the number,
  so another device that's given that number takes over its airtime, its debt and its weight.
- A station can't be charged while it's away, even in its turn, so log its last `tx` before its `leave`.
- A log needn't end with a line break.
- `served:` lists the ledger's answer to each `next`, whichever station then sends.
- A transmission is charged to its station even if that station is idle, or wasn't the one chosen.
- Only a rise costs a station its place. With equal quanta, one that's chosen and charged nothing
  stays at the front, so an access point has to mark a station idle when it has nothing to send.
- A rate of zero is refused. A frame of zero bytes and a quantum of zero are allowed.
- A station can't be added again unless it has left. Marking it idle or active when it already is does
  nothing.
- A replay takes the log as it is: a `next` doesn't send anything, and a `tx` needs no `next`.
- A byte-order mark at the start of a log is skipped.
- Shares and targets are rounded one by one to two places, a half going up, so they may not add up to
  100%. While no airtime has been charged, each share is `-`.
- Even a `weight` line that changes nothing adds the `weight` and `target` columns to the report.
