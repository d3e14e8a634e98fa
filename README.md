# fiberloop

Simulates an optical switch whose only buffers are coils of fiber, and compares sets of coil lengths by their loss, delay and use. Time is in whole ticks, of any size that you like, such as a cell or a byte.

A packet whose output is busy goes through coils until it's free, for up to `--laps` passes. It takes the earliest free departure that doesn't overtake its own flow, even in a gap between earlier bookings, and is lost if there's none. All outputs share all coils. A packet that's longer than the coil it's in can only go on to a longer coil, or to a later one of the same length, so that it can't meet its own tail. `--max-delay N` permits only routes that delay a packet by at most N ticks, from 0 to 1,000,000.

## Running it
Build it with `stet build -o tmp/fiberloop`. Then give it some sets of coils:

    $ tmp/fiberloop random none 1..8 1..16 1x16
    1,000,000 packets, at most 3 laps each
    set    coils  fiber    lost      loss  delay  p99  max  laps  coil use  output use
    none       0      0  300426  30.0426%   0.00    0    0  0.00         -       55.9%
    1..8       8     36   74198   7.4198%   2.75    8   18  0.63     94.0%       74.0%
    1..16     16    136       8   0.0008%   4.69   14   25  0.79     63.4%       79.9%
    1x16      16     16   45194   4.5194%   1.04    3    3  1.04     79.3%       76.3%

A set is `none`, or a list with commas. In a list, `1..8` is a range, `10..80:10` is a range in steps of 10, and `1x16` is sixteen of 1.

`fiber` is the sum of the coils' delays. `delay` and `laps` are means, and like `p99` and `max` they count only delivered packets. `use` is the share of the run in which light is entering a coil or leaving by an output, on average. `--each-coil` adds a row for each coil.

**`random`** makes up traffic, by default one-tick packets on 16 ports at a load of 0.8. `random --help` lists its options, which include bursts and a hotspot. This is a mix of Internet packets, at a byte a tick:

    tmp/fiberloop random 500..8000:500 250..4000:250 --ports 8 --load 0.6 --lengths 40x7,576x4,1500

Every input starts idle, so a short run may not offer the load that you asked for, and its loss can look far too low. The offered load is the sum of the packets' lengths, divided by the ports, and by the ticks from the first arrival until every packet has wholly arrived. If that's off by more than a twentieth of `--load`, there's a warning on standard error, and the exit code doesn't change:

    fiberloop: this run offered a load of 0.3592, not 0.8: try more --packets

That's from `random none --ports 1024 --burst 10000`, which loses 16.5%, against 31.0% with 100 million packets. **A run that doesn't warn can still be too short,** as when a hotspot's queue is still growing at its end. Try ten times the packets, and see whether the figures hold.

**`replay FILE`** reads a line for each packet, in order of arrival: `ARRIVAL LENGTH OUTPUT FLOW`. The last two are any words, and `-` is standard input. A `#` starts a comment only where it begins a word, so `tcp#1` is a name. With either command, `--schedule` lists each packet's departure and coils, in a form that can be replayed. Here `2/1` is the first coil of 2 ticks:

    $ printf '0 2 east a\n0 2 east b\n0 2 east c\n' | tmp/fiberloop replay - 2x2 --schedule
    # arrival length output flow # departure coils
    0 2 east a # 0
    0 2 east b # 2 2/1
    0 2 east c # 4 2/2 2/1

It exits with 1 for a mistake in a trace, 2 for a wrong option or a file that can't be read, 3 if output was lost, and otherwise 4 if a stock misses its target. A closed pipe, as with `| head`, ends it quietly with 141.

## Choosing coils
With `--target P%`, each set is a stock to choose from, and the planner looks for a few of its coils that lose at most P% of the packets. P is from 0 to 100, with up to six decimal places. It works with either command, and with `--max-delay`. If there are no packets it's refused, with exit code 1 for a trace and 2 for `--packets 0`. Here the stock has four coils of each length:

    $ tmp/fiberloop random 1..16x4 --target 0.1%
    1,000,000 packets, at most 3 laps each
    set                        coils  fiber  lost     loss  delay  p99  max  laps  coil use  output use
    1x3,2x2,3x2,4x2,5x2,6x2,7     14     50   905  0.0905%   2.25   10   19  0.76     69.3%       79.9%

It prints just what it would if you had given the answers as the sets. It grows a set by the coil that helps most, until that meets the target. If no coil helps, it tries the whole stock. It then takes coils out, or swaps them for shorter ones, for as long as the target is still met. NOTES.md has the exact rule. If the whole stock falls short too, that's a miss: the set as grown is printed, and standard error names the stock.

- **A smaller set may exist.** The search changes one coil at a time, so it can overlook a set with fewer coils or less fiber. Even after a miss, some part of the stock may meet the target, since a coil more can make loss worse.
- **An answer is fitted to these packets,** so try it by name on others, with another `--seed` or trace. The one above loses 0.1042% with `--seed 5`. The fewer packets are lost, the more the answer owes to luck.
- **A search costs many runs.** Each step of growing runs all the packets once for each different length left in stock, and each step of trimming up to twice for each length in the set. A step's runs share the cores, and stocks take turns. The search above took 4 s on four cores, and ten times the packets took ten times as long. A stock of 1,000 lengths takes 1,000 runs for each coil that it adds, and trimming a whole stock of them could take half a million or more.

### Starting from an earlier design
`--start SET` makes the search grow from those coils, in place of none. It needs `--target`. Here the answer above is planned again for heavier traffic, and just gains an 8 and a 9:

    $ tmp/fiberloop random 1..16x4 --load 0.85 --target 0.1% --start 1x3,2x2,3x2,4x2,5x2,6x2,7
    1,000,000 packets, at most 3 laps each
    set                            coils  fiber  lost     loss  delay  p99  max  laps  coil use  output use
    1x3,2x2,3x2,4x2,5x2,6x2,7,8,9     16     67   961  0.0961%   3.11   14   25  0.86     73.4%       84.9%

That took 0.4 s. From no coils, the search tries over 400 sets, takes 3.5 s and ends with 73 ticks of fiber.

If the start already meets the target, nothing is added. Trimming may take out or shorten a starting coil like any other, and a miss is printed with its starting coils. With several stocks, each search begins from the same SET. `--start none` searches from no coils.

- **The answer depends on the start,** and may be better or worse than one found from no coils. With `--start 1..16`, the first search above takes longer, and ends with 105 ticks of fiber in place of 50.
- **The starting coils come out of the stock,** so every stock must have them all. If one doesn't, the command names it and exits with 2.

## Speed and limits
Sets run side by side, and up to 8 of them share one stream of packets. With 16 coils and 3 laps, a set takes about 0.04 s for a million one-tick packets, or 0.09 s for the Internet mix above.

Each set gets one of three switches, which all give the same answers:
- **Slotted,** for one-tick packets, up to 64 coils that are each under 64 ticks, and a longest delay under 960.
- **Gridded,** for up to 32 coils that are all multiples of one step, where the longest delay is at most about 1,000 steps, and the step isn't far from the packets' lengths.
- **General,** for everything else, and for very thin traffic. It's several times slower at a few laps, and can be far slower at many.

A usual run takes about 5 MB, however many packets there are. A trace takes 24 bytes more for each packet if it comes from a pipe, is listed with `--schedule`, is used for a `--target`, or is tried on more than 8 sets. So does a file whose later packets don't suit the switch that was chosen from its start, which is then read again. Each of a trace's flows takes about 70 bytes. Each set keeps up to 8 bytes for each tick of its longest delay until the report, and while it runs on the general switch, up to 256 KB for each coil and output. Its search takes more: one run of 1,000 coils, 100 laps and the longest packets reached 4 GB.

With many laps, coils of measured lengths, or that double in length, add up to tens of thousands of different delays. For such sets the general switch heads straight for a packet's first few free departures, and is quick if it can reach one. At worst a packet still tries every coil from every delay that it can reach. So these kinds of run are still slow:
- Measured coils with well over 8 laps, or under so heavy a load that they lose packets.
- Doubling coils that are mostly shorter than the packets, under a heavy load.
- A hundred coils or more, with many laps and long queues.

In this table, *measured* is 32 coils that are each within 9 ticks of `500..16000:500`, and *mix* is `--lengths 40x7,576x4,1500`. A set runs on one core.

| Set | Options | Time for a million packets |
|-|-|-|
| measured | mix, `--laps 8 --ports 4 --burst 30 --load 0.5` | 8 s |
| measured | mix, `--laps 8 --ports 8 --burst 30` | 49 s |
| measured | mix, `--laps 16 --ports 4 --burst 30 --load 0.5` | 160 s |
| 1, 2, 4 and so on to 4096 | `--laps 8 --ports 4 --burst 100` | 4 s |
| 1, 2, 4 and so on to 32768 | mix, `--laps 8 --ports 2` | 28 s |
| `1..128` | `--laps 10 --burst 100 --load 0.9` | 57 s |

The largest sets are far slower still. `1..1024 --laps 100 --ports 64 --lengths 1..2000 --load 1` took 66 s for 3,000 packets, and 1,000 measured coils with 100 laps and packets of up to a million ticks hadn't finished 30 packets after four minutes. The general switch marks each tick of a packet, so one of a million ticks takes at least 40 µs.

There may be up to 1,024 outputs, 1,024 coils in a set, 100 laps and a billion random packets. A packet, and the longest coil times `--laps`, may each last up to a million ticks.

## What's proved and what's tested
**Proved of all three switches,** for every set of coils and all packets. src/switches/rules.stet states the rules.
- Each packet is delivered or lost, once and in turn, and that never changes afterward.
- A set's counts of packets and of lost packets are right.
- No two packets overlap at a coil's entrance or at an output, and none overlaps itself.
- A packet starts to leave only after the earlier delivered packets of its flow have wholly left.
- A delivered packet takes a permitted route, and its delay is the sum of that route's coils. A route is permitted if it keeps to `--laps` and `--max-delay`, and a packet that's longer than its coil only goes on to a later coil. That rules out a few routes that light could take (see NOTES.md).
- Each packet takes the earliest departure that has a free permitted route, finds its output free and keeps its flow in order, even in a gap between earlier bookings.
- A packet is lost only if there's no such departure. It then books nothing, and doesn't hold up its flow.

**Proved of the planner,** for every stock, start and target.
- An answer has no more coils of any length than its stock. No search begins with a coil that its stock lacks.
- An answer is marked as a miss just when it loses more than P% of the packets, with no rounding, and no search runs on no packets. The whole stock then loses more than P% too, but some other part of it may not.
- An answer that isn't a miss would fall short of the target with any one coil taken out. A set with fewer coils or less fiber may still exist.
- A miss keeps all of its starting coils. A start that meets the target never ends in a miss, or in an answer with more coils.

**Where the proofs stop.** They take it on trust that each switch is given the right coils, limits and packets, and that the planner is told the right number of packets. They end before anything is printed. They don't show that the program is quick, or that it never panics or hangs.

**Checked as it runs:** the slotted and gridded switches stop the program at a packet that's too short or too long for them, and all three stop at an output or a flow that they have no room for. Each booking is also tested for an overlap. That test reads the same bitmaps as the search, and in the gridded switch it's the same code, so it isn't a second opinion.

**Only tested:**
- Reading the options and the trace, including which packets share an output or a flow, and making random traffic.
- That every set is run on all of the same packets, and that P% is taken of that many.
- Which route a packet takes when several leave at the same tick. The switches are compared with a plain version that tries every route, and with each other, as are the general switch's two ways of searching. test/audit.sh also checks long schedules from the built program.
- That the fastest switch is chosen, up to each of its limits, and that a trace is started again when its later packets don't suit that switch.
- That each search begins from `--start`, and grows and trims by just the steps in NOTES.md, ties included. The planner is compared with a plain version, on made-up losses.
- That the set which is printed is the planner's answer, that it gives the same figures when it's run by name, and that a miss is reported.
- The `--schedule` listing, and all the report's figures but the counts of packets and of lost packets. The tests work those figures out again from the listing, and compare loss with no coils, and delay with plenty, with queueing theory.
- The offered load, and when `random` warns of it.
- That an output which is busy far ahead doesn't slow a small set down (test/speed.sh), and that measured and doubling coils are quick on some kinds of traffic (test/many_laps.sh).
