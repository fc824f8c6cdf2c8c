# Notes

## Open questions
1. **Which way does a deficit run?** SPEC.md serves the lowest deficit. In classic deficit round
   robin a charge lowers the deficit, so that would serve the heaviest user forever. Here a deficit
   is a debt: a charge raises it, a top-up lowers it, and a deficit below zero is credit.
2. **Where does a station stand when it comes back from idle?** SPEC.md doesn't say. Top-ups and
   charges seldom cancel out, so the active stations' deficits drift together without limit. A
   station that came back with its old number would then have the air to itself, or be shut out, for
   as long as the drift had lasted. So whenever a station goes idle or becomes active, all the
   active deficits first move by one amount, which puts the last chosen deficit at zero. That
   changes nobody's place in the line.
3. **Should unequal quanta act as weights?** Under SPEC.md's rule they don't. Each active station
   is topped up at every request, so a quantum that's larger by 100 µs is worth 100 µs more air per
   request. If that's more than a transmission takes, the other station is never served. If it's less,
   the other station can win air by going idle at the right times: with quanta of 300 and 600 and
   frames of 400 µs, it gets every fifth turn in place of every eighth. The ledger follows the rule.
   Equal quanta give equal shares.
4. **Should a charge that's out of turn be owed in full?** It is, without limit, so rules 5 to 7
   don't cover it. A station that's charged for 1,000 frames while idle then waits until each
   active station has had as much, however much later it comes back. And if the active stations have
   sent 1,000 frames each since the last request, one that comes back gets 1,000 turns in a row. The
   alternative is to cap a debt, and to start a station level with the lowest active deficit.
5. **Can a station leave for good?** SPEC.md doesn't say, so none can be removed or given a new
   quantum. A number that's reused inherits its airtime and debt. If numbers are never reused, each
   request slows down, to about 0.5 ms with 100,000 stations, even if only one is active.
6. **Should a quantum have a limit?** It has none, and a huge one can jam the ledger. With quanta of
   2^62 and 300, the third request is refused. If the deficits are then 2^63 apart, so is marking
   any station idle or active, and no ordinary call clears that. A limit of one second would put it
   more than 10^12 requests away.
7. **Should a log have to end with a line break?** It needn't, so a capture that's cut in the middle
   of its last number is read without an error: a preamble of `20` becomes `2`. Asking for the line
   break would catch that, and would refuse some logs that are written by hand.
8. **Is "the order in which stations were served" the ledger's, or the capture's?** `served:` lists
   the ledger's answer to each `next`, whichever station then sends. It's empty for a log that has
   transmissions but no `next`. The alternative is to list the station of each `tx`.

## Rules that must always hold
1. No transmission is charged less than the time that its bytes took at its rate, rounded up to a
   whole microsecond, counting every retry.
2. No counter ever wraps. Whatever would push one past its width is refused with a named error, and
   changes nothing.
3. Each request tops up every active station by its quantum, and then names the active station with
   the lowest deficit. A tie goes to the lowest station number.
4. An idle station never gains credit.
5. A slow station can't crowd out a fast one: stations that have equal quanta, start level (with
   equal deficits), stay active and are served as the ledger says are never more than one
   transmission apart in the airtime that they get from then on.
6. Nobody wins air by going idle and coming back: if all quanta are equal and stations are served as
   the ledger says, no station gains more than two transmissions on one that stays active.
7. Nobody is shut out: on the same terms, an active station never waits for more airtime than two
   transmissions for each other station, whether it or another has just come back.

## Other rules
- A transmission is charged to its station even if that station is idle, or wasn't the one chosen.
- Only airtime costs a station its place. With equal quanta, one that's chosen and charged nothing
  stays at the front, so an access point has to mark a station idle when it has nothing to send.
- A rate of zero is refused. A frame of zero bytes and a quantum of zero are allowed.
- A station can be added only once. Marking it idle or active when it already is does nothing.
- A replay takes the log as it is: a `next` doesn't send anything, and a `tx` needs no `next`.
- A byte-order mark at the start of a log is skipped.
- Shares are rounded one by one to two places, a half going up, so they may not add up to 100%.
  While no airtime has been charged, each share is `-`.
