# fiberloop

Light can't be parked, so an optical switch holds a packet by sending it through a coil of fiber with a fixed delay. fiberloop simulates such a switch. You give it some sets of coil lengths and some traffic, and it reports each set's loss, delay and use. It can also choose coils to meet a target for loss.

## Comparing sets of coils
Build the program, and then try four sets on a million random packets:

    $ stet build -o tmp/fiberloop
    $ tmp/fiberloop random none 1..8 1..16 1x16
    1,000,000 packets, at most 3 laps each
    set    coils  fiber    lost      loss  delay  p99  max  laps  coil use  output use
    none       0      0  300426  30.0426%   0.00    0    0  0.00         -       55.9%
    1..8       8     36   74198   7.4198%   2.75    8   18  0.63     94.0%       74.0%
    1..16     16    136       8   0.0008%   4.69   14   25  0.79     63.4%       79.9%
    1x16      16     16   45194   4.5194%   1.04    3    3  1.04     79.3%       76.3%

Time is in whole ticks, of any size that you like. A set is `none`, or a list of delays with commas, in which `1..8` is a range, `10..80:10` goes in steps of 10, and `1x16` is sixteen of 1.

`fiber` is the sum of the coils' delays. `delay` and `laps` are means, and like `p99` and `max` they count only delivered packets. `use` is the mean share of the run in which light is entering a coil or leaving by an output. `--each-coil` adds a row for each coil.

A packet takes the earliest free departure that doesn't overtake its own flow, and is lost if there's none. All outputs share all coils. `--laps N` limits a packet's passes through coils, and `--max-delay N` limits the sum of their delays. NOTES.md has the finer rules, such as the one for going around again.

## Traffic
`random` sends one-tick packets on 16 ports at a load of 0.8, unless you give other options, which `random --help` lists. For example, `--lengths 40x7,576x4,1500` is an Internet mix, at a byte a tick.

`replay FILE` reads a trace, or standard input if FILE is `-`. Each line is `ARRIVAL LENGTH OUTPUT FLOW`, in order of arrival. The last two are any words, and a `#` starts a comment only where it begins a word.

With either command, `--schedule` lists each packet's departure and coils, in a form that can be replayed. Here `2/1` is the first coil of 2 ticks:

    $ printf '0 2 east a\n0 2 east b\n0 2 east c\n' | tmp/fiberloop replay - 2x2 --schedule
    # arrival length output flow # departure coils
    0 2 east a # 0
    0 2 east b # 2 2/1
    0 2 east c # 4 2/2 2/1

## Choosing coils
With `--target P%`, each set is a stock, and the planner looks for a few of its coils that lose at most P% of the packets:

    $ tmp/fiberloop random 1..16x4 --target 0.1%
    1,000,000 packets, at most 3 laps each
    set                        coils  fiber  lost     loss  delay  p99  max  laps  coil use  output use
    1x3,2x2,3x2,4x2,5x2,6x2,7     14     50   905  0.0905%   2.25   10   19  0.76     69.3%       79.9%

It changes one coil at a time, so a smaller set may exist. If neither the set that it grows nor the whole stock meets the target, it reports a *miss*, though some other part of the stock might do. An answer is fitted to these packets, so try it by name on others: this one loses 0.1042% with `--seed 5`.

`--start SET` begins the search from an earlier design. It needs `--target`, and every stock must have all of its coils. The answer may then be better or worse than one found from no coils.

## What may surprise you
- **More laps can lose more,** since one busy output fills the coils that all share. `random 1..16 --hotspot 0.05` loses 3.2% at 3 laps and 17.0% at 30. `--max-delay 48` brings that back to 3.3%.
- **At `--load 1`, packets of one length arrive in step.** `random 100..800:100 --lengths 100` loses 43% at a load of 0.999, and 20% at 1.
- **A short run can lose far too little,** since every input starts idle. `random` warns on standard error if the load that it offered strays from `--load`. A run that doesn't warn can still be too short, so try ten times the packets and see whether the figures hold.
- **A trace's switch is chosen from its start** (see below). So a trace that starts dense and thins out is slower than a thin one: 3 s against 0.2 s, for two million packets.

## Speed and limits
Sets run side by side, each on one core. With 16 coils and 3 laps, a million packets take about 0.04 s if they last one tick, or 0.09 s for the Internet mix. Each set gets one of three switches, which give the same answers:
- The **slotted** switch takes one-tick packets, up to 64 coils that are each under 64 ticks, and a longest delay under 960.
- The **gridded** switch takes up to 32 coils that are multiples of one step. The step must be near the packets' lengths, and the longest delay at most about 1,000 steps.
- The **general** switch takes everything else, including traffic that's very thin from its start. It's several times slower at a few laps, and can be far slower at many.

The runs below are slow. *Measured* is 32 coils that are each within 9 ticks of `500..16000:500`, and *mix* is the Internet mix.

| Set | Options | Time for a million packets |
|-|-|-|
| measured | mix, `--laps 8 --ports 4 --burst 30 --load 0.5` | 8 s |
| measured | mix, `--laps 8 --ports 8 --burst 30` | 49 s |
| measured | mix, `--laps 16 --ports 4 --burst 30 --load 0.5` | 160 s |
| 1, 2, 4 and so on to 4096 | `--laps 8 --ports 4 --burst 100` | 4 s |
| 1, 2, 4 and so on to 32768 | mix, `--laps 8 --ports 2` | 28 s |
| `1..128` | `--laps 10 --burst 100 --load 0.9` | 57 s |

The largest sets are far slower still. `1..1024 --laps 100 --ports 64 --lengths 1..2000 --load 1` took 66 s for 3,000 packets. With 100 laps and packets of up to a million ticks, 1,000 measured coils reached 4 GB, and hadn't finished 30 packets after four minutes. A packet that long takes at least 40 µs on the general switch.

Each step of a `--target` search runs all the packets once or twice for each different length, so a stock of 1,000 lengths could take half a million runs or more. The search above took 4 s on four cores. At `--load 0.85` it took 3.5 s, or 0.4 s with the answer above as its `--start`.

A usual run takes about 5 MB. A trace takes about 70 bytes more for each flow, and 24 for each packet if it has to be kept. It's kept for a pipe, `--schedule`, `--target` or more than 8 sets, and if later packets don't suit its switch. Each set takes up to 8 bytes for each tick of its longest delay, and on the general switch, up to 256 KB for each coil and output.

There may be up to 1,024 outputs, 1,024 coils in a set, 100 laps and a billion random packets. A packet, `--max-delay`, and the longest coil times `--laps` may each be up to a million ticks.

## Exit codes
The program exits with 1 for a mistake in a trace, 2 for a wrong option or a file that can't be read, 3 if output was lost, and otherwise 4 after a miss. A closed pipe ends it quietly with 141.

## What's proved and what's tested
**These are proved of all three switches,** for every set of coils and all packets. src/switches/rules.stet states the rules.
- Each packet is delivered or lost, once and for good, and a set's counts of packets and of lost packets are right.
- No two packets overlap at a coil's entrance or at an output, and none overlaps itself.
- A packet starts to leave only after the earlier delivered packets of its flow have wholly left.
- A delivered packet's route keeps to `--laps`, `--max-delay` and the rule for going around again, and its delay is the sum of that route's coils.
- Each packet takes the earliest free departure that those rules allow, even in a gap between earlier bookings. It's lost only if there's none, and then it books nothing and doesn't hold up its flow.

**These are proved of the planner,** for every stock, start and target.
- Neither a start nor an answer has more coils of any length than its stock, and no search runs on no packets.
- An answer is marked as a miss just when it loses more than P% of the packets, with no rounding. The whole stock then does too.
- Any other answer would fall short of the target with any one coil taken out.
- A miss keeps all of its starting coils. A start that meets the target never ends in a miss, or in an answer with more coils.

The proofs take it on trust that each switch is given the right coils, limits and packets, and that the planner is told the right number of packets. They end before anything is printed, and don't show that the program is quick, or that it never panics or hangs. As it runs, a switch stops the program at a packet that it has no room for, or at a booking that overlaps another in its own bitmaps.

**The rest is only tested.**
- The tests check reading the options and the trace, making random traffic, and the warning about its load.
- They check that every set gets the same packets, that the fastest switch is chosen, and that a trace starts again when it has to.
- They compare the switches with each other and with a plain version that tries every route, which also checks how ties between routes are broken.
- They compare the planner's steps with a plain version, and check that its answer is what's printed, runs the same by name, and is reported if it's a miss.
- They check the listing, work out the report's other figures again from it, and compare loss and delay with queueing theory.
- The scripts in test/ audit long schedules from the built program, and check its speed on some hard cases.

AGENTS.md has a map of the code.
