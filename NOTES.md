# Notes

## Open questions
None.

## Rules that must always hold
1. Two packets never overlap at a coil's entrance or at an output, and no packet overlaps itself.
2. Each packet takes the earliest free departure among its permitted routes, and is lost only if there's none.
3. No packet makes more laps than the limit, and no delivered packet is delayed beyond `--max-delay`.
4. Packets in one flow leave in the order that they came.
5. Light never waits: a packet's delay is exactly the sum of the coils that it went through.
6. Every set of coils is tried on the same packets, and each packet is counted once, as delivered or as lost.
7. An answer to `--target` uses only coils from its stock, and gives the same figures when it's run by name.
8. Wherever the search starts, an answer that isn't reported as a miss meets the target, and wouldn't with any one coil taken out.
9. Different names are never taken for one flow or one output.
10. No design meets a target on no packets.

## Other rules
- All outputs share all coils. A packet that fits in the coil it's in (its length is at most the coil's delay) may enter any coil next, even the same one. A packet that doesn't fit must leave or move on to a later coil, with coils ordered shortest first, so that it can't run into its own tail. That rules out a few routes that light could take, such as 3, 2, 3 for a packet of 5 ticks. With coils that are shorter than most packets, and many laps, it can change loss by several percentage points, either way, so figures for such sets are only right for a switch that keeps this rule.
- A lap is one pass through one coil. So `--laps 1` never sends a packet around again, and `--laps 0` uses no coil.
- "In order" means that a packet doesn't start to leave until the last delivered packet of its flow has wholly left, even by another output.
- `--max-delay N` permits only routes whose coils add up to at most N ticks. The packet's own length doesn't count. A set's longest coil times `--laps` is still limited to a million ticks.
- Packets are booked one at a time as they arrive, and a booking is never moved.
- A lost packet books nothing, and doesn't hold up its flow.
- Among routes with the same departure, a packet takes the fewest laps, then the shortest first coil, then the shortest second, and so on.
- Packets that arrive in one tick are booked in the order of a trace's lines. In random traffic, the order depends on the seed and not on the coils.
- A flow's name in a trace is global: the same name on two outputs is one flow. In random traffic, a flow is all that one input sends to one output.
- A trace's lines end in LF or CR LF. A CR alone is a space, so it doesn't end a comment.
- A trace doesn't say which input a packet came by, so any number of its packets may overlap as they arrive.
- In random traffic, burst sizes and idle times are geometric. Bursts that aren't aimed at the hotspot go to any output, including output 0.
- A run starts with an empty switch, and no packets are left out for warming up.
- For use, a run lasts from the first arrival until the last packet has wholly arrived or left. A trace's outputs are those that it names.
- A figure with nothing to measure is printed as `-`.
- A trace's file may be read twice, so it shouldn't change during a run. What's added to it is ignored, and if it gets shorter the run fails.
- A set meets `--target P%` if it loses at most P% of the packets, exactly and not as printed.
- A wrong option is reported before a `--target` is refused for having no packets, so it exits with 2 even if the trace is empty.
- Among several sets, the best loses fewest, then has the least fiber, then the shortest first coil, then the shortest second, and so on.
- The coils of `--start` come out of each stock. If any stock has fewer of some length, the run exits with 2 before it reads a packet, and names that stock and length.
- `--start none` needs `--target`, like any other start.
- Each stock's answer is chosen by itself, in three steps:
  1. Grow. Start with the coils of `--start`, or else with none. Until the set meets the target, add the one coil left in stock that gives the best set, so long as that loses fewer than before.
  2. If growing stops short, try the whole stock. If that meets the target, go on with it. Otherwise the stock is a miss, and its answer is the set as grown, untrimmed and with its starting coils.
  3. Trim. Of the sets with one coil taken out, move to the best that meets the target. If none does, do likewise with the sets in which one coil is swapped for the next shorter length left in stock. Repeat until neither gives a move. A coil that's taken out returns to stock, and a starting coil is like any other.
- A run's offered load is the sum of all its packets' lengths, divided by the number of ports, and by the ticks from the first arrival until every packet has wholly arrived. `random` warns once if that differs from `--load` by more than a twentieth of `--load`. Exactly a twentieth doesn't warn, and nor do no packets.
- That warning and then any misses are reported after the output, even if it was lost, but then the exit code is 3. After a closed pipe, nothing is reported.
