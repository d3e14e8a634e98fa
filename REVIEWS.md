# Reviews

## 2027-01-07, at 43c637d
One bug, in speed. I saw no wrong answer and no panic.

### Bug: coils of measured lengths can take minutes, where seconds would do
These are the coils of `500..16000:500`, each off by at most 9 ticks, as if they had been cut and measured. The traffic is the Internet mix, in bursts, at half load:

    coils=495,1009,1493,1999,2494,3006,3505,4006,4503,4997,5494,6006,6491,7003,7504,7991
    coils=$coils,8505,8999,9498,10009,10494,11001,11491,11991,12491,13008,13491,14003,14497,15004,15491,16007
    tmp/main random $coils --laps 8 --lengths 40x7,576x4,1500 --ports 4 --burst 30 --load 0.5

- **The right answer** is this report in seconds, since SPEC.md says that it "must handle millions of packets quickly". The rules don't call for more: a plain one-thread C program that I wrote to compare gave the same `--schedule`, byte for byte, in 8 s.
- **The program** took 233 s for the million packets, of which it loses 13. With `--packets 100000` it took 17 s. `500..16000:500` takes 0.15 s for the million.
- With `--burst 100 --load 0.3`, the listing took 351 s, against 6 s in C. With `--ports 8 --burst 10 --load 0.6`, the report took 3 s at 3 laps, 14 s at 4, 44 s at 5 and 92 s at 8.
- README.md doesn't prepare a user for this. It calls the general switch "several times slower", and gives 30 to 80 s for four times as many coils.

### For the owner to decide
These follow the written rules, but could hurt a user.
1. **A miss doesn't mean that the stock can't do it, and `--start` can cause one.** The trace `1 1 east a`, `1 4 east b`, `2 3 east c` with `3,4 --laps 1 --target 0%` gets the answer `4`. With `--start 3` it exits with 4, and says that "the stock `3,4` misses the target". It can happen with no start too: on `0 3 east a`, `1 1 east b`, `2 3 east c`, `2 4 east d`, the stock `1,4,5` misses with the same options, though `1,5` loses nothing. Should the message say that only the search failed?
2. **A start can make a search both slower and worse.** `random 10..8000:10 --lengths 40x7,576x4,1500 --ports 8 --load 0.6 --packets 20000 --target 1%` takes 16 s, and ends with 11,370 ticks of fiber. With `--start 500..8000:500` it takes 63 s, and ends with 20,990. Nothing is printed meanwhile.
3. **With no packets, `--target` answers `none` and exits with 0.** So a script gets a passing design from an empty pipe, or from a trace whose lines end in a lone CR and begin with a comment. Only the report's "0 packets" and its dashes show it.
4. **A `#` inside a flow's name cuts it short.** `0 2 east tcp#1` and `0 2 west tcp#2` become the one flow `tcp`, so with no coils the second is lost, with no warning. README.md says both that names are any words, and that `#` starts a comment.
5. **At `--load 1`, packets of one length all arrive in step,** so the heaviest load looks better than a lighter one. `random 100..800:100 --lengths 100` loses 38% at a load of 0.9, 43% at 0.999 and 20% at 1. No page mentions that.

I left out the rule for going around again, which the owner has settled.

### What I tried
- **Schedules and figures.** About 14,000 generated traces gave the same routes, ties and report as a model that I wrote from NOTES.md. They had sets on both sides of the fast switches' limits, up to 100 laps, `--max-delay`, and arrivals near the last tick.
- **The planner.** About 29,000 small searches with random stocks, starts and targets gave the model's answers and exit codes. Half were misses. README.md's examples of planning give its figures.
- **Text.** About 3,300 traces with odd spaces, comments, long numbers, names that aren't UTF-8 and single wrong bytes were read as a plain parser reads them, or refused at the same line.
- **Files.** I gave it a trace of 5 million packets through a link, a pipe and a named pipe, and cut it short, added to it and renamed another over it during a run. I also appended a listing to its own trace. All went as NOTES.md says, though the message for a file that shrinks is just "it's busy".
- **Options and speed.** I tried wrong and extreme options, closed input and output, and eight sets on one core. Random traffic had the load and hotspot share that were asked for. Of about 14,000 runs of 30,000 random packets, none failed, but 71 took over 2 s, which led to the bug above.

## 2027-01-07, second review, at bee7af5
One bug, in speed, which may be the one above on other input. I saw no wrong answer, no panic and no hang.

### Bug: a dozen coils that double in length can take minutes, where seconds would do
This is the usual way to make any delay from few coils. The packets last one tick, and the load is the default:

    coils=1,2,4,8,16,32,64,128,256,512,1024,2048,4096
    tmp/main random $coils --laps 8 --ports 4 --burst 100

- **The right answer** is this report in seconds, since SPEC.md says that it "must handle millions of packets quickly". A one-thread C program for one-tick packets, which I wrote to compare, gave the same `--schedule`, byte for byte, in 6 s.
- **The program** took 87 s for the million packets, against 0.2 s at 3 laps and 1.3 s at 5. At 13 laps, one for each coil, the listing took 146 s, against 19 s in C.
- Longer packets are worse. `random $coils,8192,16384,32768 --laps 16 --ports 2 --lengths 40x7,576x4,1500 --packets 100000` took 214 s, so the default million would take over half an hour. At 8 laps it took 69 s, and at 3 laps 0.03 s. I have no C figure for these.
- These lengths are exact and the coils are few, so a cure for nearly round lengths alone wouldn't reach them. README.md warns only of "large sets", and gives 30 to 80 s a million for 128 coils.

### For the owner to decide
These follow the written rules, but could hurt a user.
1. **With many ports, a million packets is a short run, and loss can look far too low.** `random none --ports 1024 --burst 10000` offers a load of 0.36, not the 0.8 that was asked for, and loses 17%, against 31% with 100 million packets. NOTES.md says that the switch starts empty, but not that every input starts idle. `random 1..16x16 --ports 256 --hotspot 0.0012 --laps 20` loses nothing, though output 0 is offered more than it can ever send. With 10 or 100 million packets it loses 0.023%. Should the report give the run's length in ticks, and the load that was really offered?
2. **More laps can make loss much worse, since one busy output can fill the coils that all share.** `random 1..16 --hotspot 0.05` loses 3.2% at 3 laps, 10.9% at 10 and 17.0% at 30. Losses at the other outputs go from 149 to 137,977. `--max-delay 48` brings 30 laps back to 3.3%. README.md says that a coil more can make loss worse, but not that laps can, or what helps.
3. **If no single coil helps, even three packets can take minutes to plan.** The trace `0 1500 east a`, `0 1500 east b`, `0 1500 east c` with `1..499 --laps 8 --target 0%` took 246 s on four cores, and printed nothing meanwhile. The stock `10..1000:10` takes 0.3 s. README.md gives the cost of trimming a whole stock, but a user can't tell that it has begun.
4. **A trace that starts dense and then thins out keeps the slotted switch.** Two million one-tick packets, 2,000 ticks apart on 1,024 outputs, take 0.16 s. With 10,000 packets in 20 ticks put before them, they take 2.8 s. README.md says that very thin traffic gets the general switch.

### What I tried
- **Traces that change partway.** About 3,300 traces of up to 45,000 packets changed their lengths, load, outputs and names as they went, with long silences. Each had 1 to 8 sets, and gave the same report from a file, from a pipe and among more than 8 sets. The first set's routes and figures matched a model that I wrote from NOTES.md.
- **Threads.** 4,000 runs of 8 sets, on one, two and four cores, met a late wrong line, a late packet that calls for another switch, or both. Each trace always gave the same report or the same message.
- **Signals and odd input.** SIGINT, SIGTERM and SIGHUP each ended a run, a search and a listing at once. I also gave it a folder, a file in /proc, standard input that was partly read, and one line of about 400 MB.
- **Size.** I tried 10 million flows, 300 sets, 1,024 ports, and up to 1,024 copies of a coil. Memory was near README.md's figures, but for `--schedule`, which took about 50 bytes more for each flow.
