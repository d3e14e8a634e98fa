# Notes

## Rules that must always hold
1. Two packets never overlap at a coil's entrance or at an output, and no packet overlaps itself.
2. Each packet takes the earliest free departure among its permitted routes, and is lost only if there's none.
3. No packet makes more laps than the limit, and no delivered packet is delayed beyond `--max-delay`.
4. Packets in one flow leave in the order that they came.
5. Light never waits: a packet's delay is exactly the sum of the coils that it went through.
6. Every set of coils is tried on the same packets, and each packet is counted once, as delivered or as lost.
7. An answer to `--target` uses only coils from its stock, and gives the same figures when it's run by name.
8. Wherever the search starts, an answer that isn't reported as a miss meets the target, and wouldn't with any one coil taken out.
9. Different names are never taken for one flow or one output.
10. No design meets a target on no packets.

## Other rules
### The switch
- The rule for going around again: a packet that fits in the coil it's in (its length is at most the coil's delay) may enter any coil next, even the same one. A packet that doesn't fit must leave or move on to a later coil, with coils ordered shortest first, so that it can't run into its own tail. That rules out a few routes that light could take, such as 3, 2, 3 for a packet of 5 ticks. With coils that are shorter than most packets, and many laps, it can change loss by several percentage points, either way, so figures for such sets are only right for a switch that keeps this rule.
- `--laps 0` uses no coil.
- A flow keeps its order across outputs, and its name in a trace is global: the same name on two outputs is one flow.
- Packets are booked one at a time as they arrive, and a booking is never moved. Those that arrive in one tick go in the order of a trace's lines, or in random traffic, in an order that depends on the seed and not on the coils.
- Among routes with the same departure, a packet takes the fewest laps, then the shortest first coil, then the shortest second, and so on.

### Traffic
- A trace's lines end in LF or CR LF. A CR alone is a space, so it doesn't end a comment.
- A trace doesn't say which input a packet came by, so any number of its packets may overlap as they arrive.
- A trace's file may be read twice, so it shouldn't change during a run. What's added to it is ignored, and if it gets shorter the run fails.
- In random traffic, a flow is all that one input sends to one output. Burst sizes and idle times are geometric. Bursts that aren't aimed at the hotspot go to any output, including output 0.
- The offered load is the sum of all the packets' lengths, divided by the number of ports, and by the ticks from the first arrival until every packet has wholly arrived. It strays if it differs from `--load` by more than a twentieth of `--load`, and never if there are no packets.

### Reports and messages
- A run starts with an empty switch, and no packets are left out for warming up.
- For use, a run lasts from the first arrival until the last packet has wholly arrived or left. A trace's outputs are those that it names.
- A figure with nothing to measure is printed as `-`.
- The warning about load comes once, after the output, and doesn't change the exit code. Then each miss is reported on standard error, with its stock's name. Both are given even if the output was lost, but not after a closed pipe.

### Choosing coils
- P in `--target P%` is from 0 to 100, with up to six decimal places.
- With no packets, `--target` is refused with exit code 1 for a trace, and 2 for `--packets 0`. A wrong option is reported before that.
- A stock that lacks a coil of `--start` is refused before a packet is read, and the message names the stock and the length.
- Among several sets, the best loses fewest, then has the least fiber, then the shortest first coil, then the shortest second, and so on.
- Each stock's answer is chosen by itself, in three steps:
  1. Grow. Start with the coils of `--start`, which may be `none`, or else with none. Until the set meets the target, add the one coil left in stock that gives the best set, so long as that loses fewer than before.
  2. If growing stops short, try the whole stock. If that meets the target, go on with it. Otherwise the stock is a miss, and its answer is the set as grown, untrimmed and with its starting coils.
  3. Trim. Of the sets with one coil taken out, move to the best that meets the target. If none does, do likewise with the sets in which one coil is swapped for the next shorter length left in stock. Repeat until neither gives a move. A coil that's taken out returns to stock, and a starting coil is like any other.
