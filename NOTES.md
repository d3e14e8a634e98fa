# Notes

## Open questions
SPEC.md is a brief, so these were decided here. The owner may want them otherwise.

- **Which routes are permitted?** Any sequence of coils, up to the limit on laps, in which the packet doesn't run into its own tail. All outputs share all coils, and a coil may be used more than once.
- **What is a lap?** One pass through one coil. So `--laps 1` never sends a packet around again, and `--laps 0` uses no coil.
- **What does "in order" mean for packets of several ticks?** A packet doesn't start to leave until the last delivered packet of its flow has wholly left, even by another output.

## Rules that must always hold
1. Two packets never overlap at a coil's entrance or at an output, and no packet overlaps itself.
2. Each packet takes the earliest free departure among its permitted routes, and is lost only if there's none.
3. No packet makes more laps than the limit.
4. Packets in one flow leave in the order that they came.
5. Light never waits: a packet's delay is exactly the sum of the coils that it went through.
6. Every set of coils is tried on the same packets, and each packet is counted once, as delivered or as lost.

## Other rules
- Packets are booked one at a time as they arrive, and a booking is never moved.
- A lost packet books nothing, and doesn't hold up its flow.
