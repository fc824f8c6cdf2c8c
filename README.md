# Airtime fairness ledger

A library that shares a wireless channel between stations by airtime, and a command that replays a
captured log through it.

Each station has a *deficit*, in microseconds. A transmission is charged

    (retries + 1) × (preamble + bytes × 8,000,000 / bits per second, rounded up)

The charge is added to the station's airtime in full, and its deficit rises by the charge × 100 / its
*weight*, which starts at 100.

When the access point asks whom to serve, each active station's deficit is lowered by its quantum,
and the lowest is named. Whenever a station goes idle or becomes active, the active deficits all
move by one amount, so that the deficit that won the last request counts as zero and nobody holds
credit. Give every station the same quantum, and use weights for unequal shares. NOTES.md has a
warning about unequal quanta.

A station's *turn* begins when a request names it, and ends at the next request, even one that names
nobody. Its first 64 charges in that time are *in turn*, even if it goes idle, changes weight, or
leaves and joins meanwhile. All other charges are *out of turn*, and refused calls don't count. **Log a
batch of more than 64 frames as one `tx`,** or its station can win air by pausing.

Charges out of turn could leave a debt of any size. The *allowance* limits what that does to a station
that arrives later. It's 20,000 µs, the largest single rise of a deficit so far, or the largest sum of
one turn's rises that were in turn, whichever is most, and it grows as each charge is made. When a
station goes idle or becomes active:

- If the move above leaves the lowest active deficit over the allowance, they all move down further
  by one amount, so that the lowest is exactly the allowance. That includes a station that's going
  idle.
- If the station is becoming active, and its own deficit is over the allowance, it becomes the
  allowance.

Nothing else is forgiven. A station that stays idle shows its whole debt, stations that stay active
keep their gaps, and airtimes and shares count every charge in full.

## The command

    $ stet build
    $ tmp/main demo/office.log
    station  airtime_us   share  deficit_us
          1        4040  47.57%         737
          2        4160  48.98%         857
          3         293   3.45%          50

    served: 1 2 2 2 3 3 1 2 2 2 2

With no file, or `-`, it reads standard input. A log has one event on each line, and `#` starts a
comment. Lines end with LF or CR LF, and a lone CR in the middle of one is an error. Numbers are
whole, from 0 to 2^64 - 1. The last line needn't end with a line break, so a last number that's cut
short can't be noticed: a preamble of `20` that's cut to `2` is read as 2.

| Line | Meaning |
|-|-|
| `station NUMBER QUANTUM_US` | Adds a station, or lets one that has left join again. It starts idle |
| `leave NUMBER` | It has left the network |
| `active NUMBER`, `idle NUMBER` | It now has something to send, or nothing |
| `weight NUMBER WEIGHT` | Sets its weight, from 1 to 1,000 |
| `tx NUMBER BITS_PER_SECOND FRAME_BYTES RETRIES PREAMBLE_US` | Charges it for a transmission |
| `next` | Asks whom to serve. The answer is added to `served:`, as `-` if all are idle |

A line that's malformed or refused stops the replay with exit code 1, its line number and no report.
The code is 2 for bad arguments or an unreadable log, and 3 if the output couldn't be written.

If a `next` finds active stations with different quanta, the command prints one line on standard error,
for the first such `next` only. It begins `airtime: line N: warning: unequal_quanta`. The report and the
exit code stay the same, and a replay that's stopped by an error prints only that error.

## Weights

Active stations share the air in proportion to their weights, at any rate and frame size. **Use equal
quanta with weights,** since a difference in quanta can outweigh them. demo/meeting-room.log gives a
camera three times a laptop's air, and a guest a quarter of the laptop's:

    station 1 300
    station 2 300
    station 3 300
    weight 1 300
    weight 3 25

If a log has any `weight` line, the report has two more columns:

    $ tmp/main demo/meeting-room.log
    station  airtime_us   share  deficit_us  weight  target
          1        6120  70.46%       -1560     300  70.59%
          2        2080  23.95%       -1520     100  23.53%
          3         486   5.60%       -1656      25   5.88%

    served: 1 2 3 1 2 1 3 1 2 1 2 1

`weight` is the station's weight at the end of the log. `target` is that weight as a share of the
weights of the stations that are active at the end, or `-` if it's idle. `share` covers the whole
log, while `target` describes only its end, so they differ if stations came, went or changed weight.

A weight can be set at any time, and that moves no deficit. Rounding doesn't pile up: a station's
rises since its weight last changed add up to its charges since then × 100 / its weight, rounded up.
So at weight 300, four charges of 1 µs raise the deficit by 1, 0, 0 and 1.

## Leaving and joining again

An active station that leaves first goes idle, just as with `idle`, and can be refused in the same
way. When an idle one leaves, no deficit moves. From then on, `leave`, `active`, `idle`, `weight` and
`tx` are refused for it with `unknown_station`.

A `station` line lets it join again: idle, and with that line's quantum. **It keeps its weight and its
count for rounding, and still owes the deficit that it left with,** up to the allowance once it becomes
active, as any idle station does. Otherwise it could win air by reconnecting.

The report has one row for each number, whose `airtime_us` and `share` cover all of its visits. If
it's away at the end of the log, its `deficit_us`, `weight` and `target` are `-`.

## The library

The package is the folder airtime/. To use it in another project, copy it there, and add the line
`folder airtime restricted` to package.stet.

```stet
import airtime { Ledger, Transmission }

fn main() {
  var ledger = Ledger.new()
  ledger.add_station(1, 300)
  ledger.set_active(1, true)

  if ledger.choose_next() is some(station) {
    sent = Transmission { bits_per_second: 54_000_000, frame_bytes: 1500, retries: 1, preamble_us: 20 }
    Console.print("station {station} was charged {ledger.charge(station, sent)} µs")  // 486
  }
}
```

`ledger.set_weight(1, 300)` sets a weight, and `ledger.stations[1].weight` reads it.
`ledger.has_unequal_quanta()` says whether two active stations have different quanta.
`ledger.leave(1)` says that a station has left, and `add_station` lets it join again. Meanwhile it
stays in `ledger.stations` with `has_left` set, so its `airtime_us` can still be read.
`ledger.stations`, `ledger.total_airtime_us`, `ledger.allowance_us` and `ledger.turn` can be read at
any time. A call that's refused fails with an `airtime.Refusal`:

| Refusal | When |
|-|-|
| `charge_overflow` | One charge is more than 2^64 - 1 |
| `airtime_overflow` | The total airtime would be more than 2^64 - 1 |
| `deficit_overflow` | A deficit would be above 2^63 - 1 after a rise, or after the whole of a move |
| `refill_overflow` | A top-up would take a deficit below -2^63 |
| `bad_weight` | The station is there, but the weight isn't from 1 to 1,000 |
| `unknown_station` | The station was never added, or has left |
| `duplicate_station` | The station has been added, and hasn't left |
| `zero_rate` | The rate is zero |

`choose_next`, `set_active`, `leave` and `has_unequal_quanta` visit each active station, which takes
about 10 µs with 2,007 of them. Stations that are idle or have left slow no call.

## What's proved

Of the library, for all inputs:

- A charge is exactly the formula above, so it's never less than the time that the bytes took,
  counting every retry. It goes to that station alone, and the stations' airtimes add up to the total,
  whoever has left.
- A deficit rises exactly as "Weights" says: never by less than zero, and always within 1 µs of the
  charge × 100 / the weight. Only `set_weight` changes a weight or restarts the rounding. It moves
  no deficit, and setting the same weight changes nothing.
- No counter wraps. A call is refused in just the cases in the table, with that name, and then
  changes nothing. No call panics.
- A request tops up each active station by exactly its quantum. It names the active station with the
  lowest deficit, with a tie going to the lowest number, and names nobody only if all are idle.
- `has_unequal_quanta` is true just when two active stations have different quanta.
- An idle station is never topped up, never holds credit, and comes back with none. No call takes
  any debt off a station that stays idle, or any airtime off any station.
- A station that has left is never topped up, charged or named until it joins again. Leaving and
  joining do to the ledger just what's said above, and change no station's airtime.
- At any weight, leaving and at once joining again with the same quantum ends in exactly the ledger
  that going idle would. That the two also agree after a longer absence is only tested.
- Turns, the allowance, and what happens when a station goes idle or becomes active, are exactly as
  above. Until its turn ends, a station owes all of that turn's rises that were in turn, whatever
  the quanta are.
- Whatever was charged before, in turn or not, a station that becomes active starts within the
  allowance of the lowest deficit among the other active stations, ahead or behind.

The laws of fairness below are proved for runs of any length in which every charge is in turn: only
the chosen station sends, at most 64 times, and is charged before the next request. Stations may be
added, go idle, leave and come back at any point, even within a turn, and any call may be refused.

*Weighted* airtime is airtime × 100 / weight. The bounds are counted in *weighted turns*. One of those
is the largest weighted airtime of any one turn's charges together, rounded up, so with one frame in
each turn, it's one transmission. Each charge includes its retries, and counts at the weight that its
station had at the time. If that changes within a turn, each part is rounded up by itself.

- **Air follows the weights.** From any moment when two stations have equal quanta and equal deficits,
  and for as long as both stay active and keep their weights, the weighted airtimes that they get are
  at most one weighted turn apart, plus 2 µs. The other stations' quanta, weights and transmissions
  don't matter.
- **Coming back wins nothing.** If all quanta are equal, then while a station stays active, no other
  gains more weighted airtime on it than two weighted turns, plus 2 µs, however often that one goes
  idle or leaves, and comes back. Neither of the two may change its weight meanwhile.
- **Nothing is forgiven.** If all quanta are equal, the allowance takes no debt off any station,
  whatever the weights are and however they change. Nor does leaving or joining again.
- **Nobody is shut out.** If all quanta are equal and every weight is always 100, then while an active
  station waits, each other station gets at most two turns' worth of air. That goes for one
  that has just come back, and for those that it comes back to.

If every weight is always 100, the first two laws hold without the 2 µs.

These laws are in airtime/proved.stet, and tests reach each of their bounds, apart from some or all
of the 2 µs. Here is where they stop:

- They say nothing of a run with a charge out of turn, which a log may have. A station can then win
  air by going idle and coming back. It's still proved to start within the allowance of the others,
  but the allowance never shrinks, and how many turns it comes to is only tested.
- A station is its number. A device that comes back under a new number owes nothing, and if it does
  so after every frame, it can shut the others out.
- The last three laws are false if the quanta aren't equal (see NOTES.md).
- For those three, the run is the ledger's whole life. One charge out of turn or one unequal quantum
  puts it outside them, however long ago that was. One very long turn, or one at a very low
  weight, widens their bounds for good.
- A wait is bounded in airtime, not in requests, since a station that's charged nothing keeps its
  place.

Of the command, it's proved that a share or a target is rounded to the nearest hundredth of a
percent, with a half going up, and is never over 100%, and that its own indexes and lookups can't fail.

## What's only tested

The rest of the command: reading the log, feeding the ledger, when it warns, which weights a target is
a share of, and which numbers are printed and how, including that every station that has left gets its
row. Its whole output and exit code are compared with a separate model's (src/model.tests), on drawn
logs and on damaged copies of the demo. The demo is also tried with drawn mixes of line endings.
test/run.sh runs the built command with 2,007 stations, with and without weights, with each leaving
after every frame, and with 250,000 frames out of turn.

Speed is only tested too. test/crowd.sh times every kind of line with 20 active stations, alone and
beside 19,980 that are idle or have left.
