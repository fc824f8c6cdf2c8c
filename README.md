# Airtime fairness ledger

This is a library that tells a wireless access point which station to serve next, so that every
station gets a fair share of the air. It comes with a command that replays a captured log and reports
each station's share.

An access point that gives every station the same number of frames isn't fair. A slow station takes
far longer to send each frame, so it crowds out everyone else. The ledger charges each station for the
time that the air was busy, and serves the one that owes the least.

## Replaying a log

In demo/two-speeds.log, a printer and a laptop send frames of 1,500 bytes. Each `next` asks whom to
serve, and each `tx` records a frame that was sent.

    # A printer at 6 Mbit/s and a laptop at 24 Mbit/s.
    station 1 300
    station 2 300
    active 1
    active 2
    next
    tx 1 6000000 1500 0 20
    next
    tx 2 24000000 1500 0 20
    next
    tx 2 24000000 1500 0 20
    next
    tx 2 24000000 1500 0 20
    next
    tx 2 24000000 1500 0 20
    next

Build the command with `stet build`, and give it the log:

    $ tmp/main demo/two-speeds.log
    station  airtime_us   share  deficit_us
          1        2020  49.27%         220
          2        2080  50.73%         280

    served: 1 2 2 2 2 1

The laptop is served four times before the printer is served again, so each gets about half of the
air. Times are in microseconds, and a station's *deficit* is the air that it owes.

The 300 on each `station` line is its *quantum*, which is taken off its deficit at every request.
**Give every station the same quantum,** because a station with a larger one can shut the others out.
For unequal shares, use [weights](#weights).

## Using the library

The package is the folder airtime/. Copy it into your project, and add the line
`folder airtime restricted` to package.stet. Then ask whom to serve, and charge for what you send:

```stet
import airtime { Ledger, Transmission }

fn main() {
  var ledger = Ledger.new()
  ledger.add_station(1, 300)
  ledger.set_active(1, true)

  if ledger.choose_next() is some(station) {
    sent = Transmission { bits_per_second: 54_000_000, frame_bytes: 1500, retries: 1, preamble_us: 20 }
    Console.print("station {station} was charged {ledger.charge(station, sent)} µs")  // 486
  }
}
```

## Details

### Lines and calls

Each line of a log makes one call to the ledger.

| Line | Call | Meaning |
|-|-|-|
| `station NUMBER QUANTUM_US` | `add_station` | Adds a station, or lets one that has left join again. It starts idle |
| `leave NUMBER` | `leave` | It has left the network |
| `active NUMBER`, `idle NUMBER` | `set_active` | It now has something to send, or nothing |
| `weight NUMBER WEIGHT` | `set_weight` | Sets its weight, from 1 to 1,000 |
| `tx NUMBER BITS_PER_SECOND FRAME_BYTES RETRIES PREAMBLE_US` | `charge` | Charges it for a transmission, even if it's idle or wasn't chosen |
| `next` | `choose_next` | Asks whom to serve, and sends nothing. The answer is added to `served:`, as `-` if all are idle |

A call that's refused changes nothing, and fails with an `airtime.Refusal`:

| Refusal | When |
|-|-|
| `charge_overflow` | One charge is more than 2^64 - 1 |
| `airtime_overflow` | The total airtime would be more than 2^64 - 1 |
| `deficit_overflow` | A deficit would be above 2^63 - 1 after a rise, or after the whole of a move |
| `refill_overflow` | A top-up would take a deficit below -2^63 |
| `bad_weight` | The station is there, but the weight isn't from 1 to 1,000 |
| `unknown_station` | The station was never added, or has left |
| `duplicate_station` | The station has been added, and hasn't left |
| `zero_rate` | The rate is zero |

You can read `ledger.stations`, `ledger.total_airtime_us`, `ledger.allowance_us` and `ledger.turn` at
any time. `ledger.has_unequal_quanta()` says whether two active stations have different quanta. Two
ledgers whose stations were added in different orders can be unequal under `==`. A ledger can only be
built by its own calls, so it can't be decoded from JSON.

### The command

With no file, or `-`, the command reads standard input. A `#` starts a comment, and numbers are whole,
from 0 to 2^64 - 1. Lines end with LF or CR LF, and a lone CR in the middle of one is an error. The
last line needn't end with a line break, so a last number that's cut short can't be noticed.

A line that's malformed or refused stops the replay with exit code 1, its line number and no report.
The code is 2 for bad arguments or an unreadable log, and 3 if the output couldn't be written.

The first `next` that finds active stations with different quanta gets a warning on standard error,
which begins `airtime: line N: warning: unequal_quanta`. The report and the exit code stay the same,
and a replay that's stopped by an error prints only that error.

### Charges and deficits

A transmission is charged this many microseconds:

    (retries + 1) × (preamble + bytes × 8,000,000 / bits per second, rounded up)

The charge is added to the station's airtime in full, and raises its deficit. A request *tops up* each
active station, which lowers its deficit by its quantum, and then names the one with the lowest
deficit. A deficit below zero is credit.

Whenever a station goes idle or becomes active, the active deficits all move by one amount, so that the
deficit that won the last request counts as zero and nobody holds credit.

### Weights

Active stations share the air in proportion to their weights, which start at 100. A charge raises a
deficit by the charge × 100 / the weight. It's the total since the weight last changed that's rounded
up, so at weight 300, four charges of 1 µs raise the deficit by 1, 0, 0 and 1. You can set a weight at
any time, and that moves no deficit.

demo/meeting-room.log gives a camera three times a laptop's air, and a guest a quarter of the laptop's.
Any `weight` line, even one that changes nothing, adds two columns to the report:

    $ tmp/main demo/meeting-room.log
    station  airtime_us   share  deficit_us  weight  target
          1        6120  70.46%       -1560     300  70.59%
          2        2080  23.95%       -1520     100  23.53%
          3         486   5.60%       -1656      25   5.88%

    served: 1 2 3 1 2 1 3 1 2 1 2 1

`target` is a station's weight as a share of the active stations' weights, or `-` if it's idle. Both
new columns describe the end of the log, while `share` covers all of it.

### Turns and the allowance

A station's *turn* begins when a request names it, and ends at the next request, even one that names
nobody. Its first 64 charges in that time are *in turn*, even if it goes idle, changes weight, or
leaves and joins meanwhile. All other charges are *out of turn*, and refused calls don't count.

**Log a batch of more than 64 frames as one `tx`, and charge each turn before you ask again.**
Otherwise a station can win air by pausing. With 64 requests outstanding, a slow one can take 80% in
place of its half.

Charges out of turn could leave a debt of any size, and the *allowance* limits what that does to a
station that arrives later. It's 20,000 µs, the largest single rise of a deficit so far, or the largest
sum of one turn's rises that were in turn, whichever is most. It grows as each charge is made, and acts
when a station goes idle or becomes active:

- If the usual move leaves the lowest active deficit over the allowance, they all move down further by
  one amount, so that the lowest is exactly the allowance. That includes a station that's going idle.
- If the station is becoming active, and its own deficit is over the allowance, it becomes the
  allowance.

Nothing else is forgiven. A station that stays idle shows its whole debt, stations that stay active
keep their gaps, and airtimes and shares count every charge in full.

### Leaving and joining again

An active station that leaves first goes idle, and can be refused in the same way. When an idle one
leaves, no deficit moves. Its account stays in `ledger.stations`, with `has_left` set.

It joins again with the quantum that it's then given. It keeps its weight and its count for rounding,
and still owes its deficit, as any idle station does. But the ledger knows a station only by its
number. **Give a device the same number each time,** even if its MAC address is random, or it can shut
the others out by coming back under a new one after every frame.

The report has one row for each number, which covers all of its visits. If it's away at the end of the
log, its `deficit_us`, `weight` and `target` are `-`.

### Speed and memory

A request, a change of activity and `has_unequal_quanta` visit each active station, which takes about
10 µs with 2,007 of them. The command keeps every answer until it prints the report, so 20 million
requests need about 270 MB.

## What's proved

For all inputs, the library charges, weights, tops up, chooses, forgives and refuses exactly as
described above. No call panics, no counter wraps, and the stations' airtimes add up to the total. An
idle station never holds credit, and one that becomes active starts within the allowance of the lowest
of the other active ones. Leaving and at once joining again with the same quantum is the same as going
idle.

Fairness is proved for runs of any length **in which every charge is in turn** (airtime/proved.stet).
Air is counted here as airtime × 100 / weight, and a turn means the longest turn, rounded up.

- **Air follows the weights.** Two stations with equal quanta that start with equal deficits get air
  within one turn of each other, plus 2 µs, while both stay active and keep their weights.
- **Coming back wins nothing.** However often a station goes idle or leaves, it gains at most two
  turns, plus 2 µs, on one that stays active, while both keep their weights.
- **Nothing is forgiven.** No station sheds any debt when it or another comes or goes.
- **Nobody is shut out.** If every weight is always 100, each other station gets at most two turns'
  worth of air while an active one waits. That bounds the wait in airtime, and not in requests.

The last three also need all quanta to be equal, and they count the ledger's whole life. One charge
out of turn or one unequal quantum voids them, and one very long turn widens their bounds for good.
If every weight is always 100, the 2 µs aren't needed.

Of the command, it's proved that a percentage is rounded correctly and is never over 100%, and that
its own indexes and lookups can't fail.

## What's only tested

The rest of the command is only tested: reading the log, feeding the ledger, the warning and the
report. Its whole output is compared with a separate model's, on drawn and damaged logs. It's also
only tested that a longer absence is the same as being idle, how many turns the allowance comes to,
and that stations that aren't active slow nothing down.
