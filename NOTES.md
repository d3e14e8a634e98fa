# Notes

## Open questions
SPEC.md is a brief, so these were decided here. The owner may want them otherwise.

- **Which routes are permitted?** All outputs share all coils. A packet that fits in the coil it's in (its length is at most the coil's delay) may enter any coil next, even the same one. A packet that doesn't fit must leave or move on to a later coil, with coils ordered shortest first, so that it can't run into its own tail. That rules out a few routes that light could take, such as 3, 2, 3 for a packet of 5 ticks. Allowing them all makes the search take exponential time. With the Internet mix and 3 laps it hardly changes loss. With coils that are shorter than most packets, and more laps, it can change it by several percentage points, either way. `random 9x2 --laps 8 --lengths 10 --ports 2 --load 0.7` loses 13.2% now, and would lose 9.5%. `random 1000x4 --laps 6 --lengths 40x7,576x4,1500 --ports 2 --load 0.6` loses 5.7%, and would lose 7.7%. So figures for such sets are only right for a switch that keeps this rule.
- **What is a lap?** One pass through one coil. So `--laps 1` never sends a packet around again, and `--laps 0` uses no coil.
- **What does "in order" mean for packets of several ticks?** A packet doesn't start to leave until the last delivered packet of its flow has wholly left, even by another output.

## Rules that must always hold
1. Two packets never overlap at a coil's entrance or at an output, and no packet overlaps itself.
2. Each packet takes the earliest free departure among its permitted routes, and is lost only if there's none.
3. No packet makes more laps than the limit.
4. Packets in one flow leave in the order that they came.
5. Light never waits: a packet's delay is exactly the sum of the coils that it went through.
6. Every set of coils is tried on the same packets, and each packet is counted once, as delivered or as lost.

## Other rules
- Packets are booked one at a time as they arrive, and a booking is never moved.
- A lost packet books nothing, and doesn't hold up its flow.
- Among routes with the same departure, a packet takes the fewest laps, then the shortest first coil, then the shortest second, and so on.
- Packets that arrive in one tick are booked in the order of a trace's lines. In random traffic, the order depends on the seed and not on the coils.
- A flow's name in a trace is global: the same name on two outputs is one flow. In random traffic, a flow is all that one input sends to one output.
- A trace's lines end in LF or CR LF. A CR alone is a space, so it doesn't end a comment.
- A trace doesn't say which input a packet came by, so any number of its packets may overlap as they arrive.
- In random traffic, burst sizes and idle times are geometric. Bursts that aren't aimed at the hotspot go to any output, including output 0.
- A run starts with an empty switch, and no packets are left out for warming up.
- For use, a run lasts from the first arrival until the last packet has wholly arrived or left. A trace's outputs are those that it names.
- A figure with nothing to measure is printed as `-`.
- A trace's file may be read twice, so it shouldn't change during a run. What's added to it is ignored, and if it gets shorter the run fails.
