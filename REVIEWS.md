# Reviews

The owner has since settled all six of the questions below. README.md and NOTES.md say what holds today.

## 2027-01-07, at 11b12bd
**No bug found.**

### What I tried
- 50,000 random lists through the built program, with and without `--margin`. They had 1 to 14 tasks, up to 4 handlers, and times up to 10^15. The blocking, responses, stack and `yes` or `no` all matched an analysis of my own. For the 33,000 with at most four tasks, trying every setting gave the same verdict, least stack and answer on the margin.
- 54 lists of 14 to 1,000 tasks, at up to 99.9% load, with periods that span up to eight orders of magnitude. The slowest took 53 s on a busy machine, of which the search took about a second. Also 1,024 handlers on all 256 levels, with the largest frames.
- The edges of each option, a cost that grows to 10^15 and just past it, odd names and numbers, UTF-16, a 300 MB comment, and a refusal that names 5,000 handlers.
- A link, a named pipe, a pipe that stalls, a folder, a list cut short, the same list twice, its own output as input, and a full disk.

### For the owner to decide
1. **`no` doesn't say when more stack would buy the room.** This is the open question in NOTES.md. `--margin 11 examples/meter.tasks` says `no`, though 3264 bytes would do, and prints the usual settings, which survive only 2%. In my random lists, one `no` in six was for the stack alone. May a margin spend stack, or should the report say what it would take?
2. **The analysis assumes that a release and a job's start at the same instant can fall either way, each time.** That's safe, but where your kernel always sees the release first, it can cost stack or refuse a list that would work. I checked these against every run of such a kernel, with releases on any quarter of a tick:
   - `a 10 10 4 100`, `b 8 8 1 100` and `c 6 6 2 100` get 200 bytes. With priorities 0, 1 and 2, and every threshold at 2, they meet their deadlines in 100.
   - `a 10 10 4 100`, `b 8 8 2 100` and `c 3 3 1 100` get "no setting meets every deadline". Priorities 0, 1 and 2, with thresholds 1, 2 and 2, meet them all.

   A test in src/analysis.tests suggests that it's deliberate. Do you want that caution?
3. **A list that's cut short can get too small a stack, with no warning.** `log 100000 100000 120 1024` and `adc 250 250 20 96 irq=2` need 1120 bytes. If the file stops after `96`, adc is read as a task, and the answer is 1024. Should a last line with no line ending get a warning? A cut between lines couldn't be noticed even then.
4. **A margin can turn an answer into none.** `a 8072 80720 1009 100`, `b 8104 81040 1013 100`, `c 8152 81520 1019 100` and `d 8168 81680 1021 100` have a load of 50%, and get `yes` for 99%. For 100% they get exit code 4 and no settings, as the ticket asks. Should the message say that it gave up on the grown list, and not on yours?

## 2027-01-07, a second review, at 2606fc3
**No bug found.**

### What I tried
I used the release that README.md says to build, and looked where the first review didn't.
- **The rest of the report,** on 10,000 lists of 7 to 24 tasks and up to 5 handlers, most with a margin. For the 6,983 that got settings, the simulated responses, the jobs and runs, the pairs, the load, the handlers' order and the chain all matched my own figures. Each also had 1,000 random runs from a seed of its own, with no panic.
- **The reasons** for the other 3,017. Overload was given exactly when it was so. In the 2,183 that blame tasks, those tasks were also refused without the other tasks.
- **One change at a time** to those lists. Another order of lines or a finer unit changed no preemption. A longer period or deadline, or a smaller cost, never added a preemption or stack. A smaller margin never lost a `yes`.
- **876 lists built from a known setting,** of 14 to 1,000 tasks, with deadlines at or within 2% of its responses. Each got settings in no more stack, and the slowest search took 1.2 s.
- **Long busy periods.** 60 lists at 99.9% to 99.9999% load, with deadlines past their periods, each got an answer within a second. 120 meters with long background jobs took up to 10 s. It gave up on 13, each with a cost that spans millions of another line's periods, as README.md warns.
- **30,000 damaged copies of the meter's list.** Each was refused, or reported with just the lines that were still outside comments. Also wide and right-to-left names, odd file names, closed streams, and 13 spellings of a margin.

Two things are odd but harmless. Only the last of a repeated option is checked, so `--margin abc --margin 10` is accepted. And a load that's exactly halfway can round either way: 28.75% to 28.7%, but 36.25% to 36.3%.

### For the owner to decide
These go on from the four above, which are still open.

5. **A refusal often doesn't say that a task costs more than its deadline.** Drop two zeros from load_profile's deadline in examples/meter.tasks, so that it's 50000 with a cost of 60000. The reason given is "none of these can be below all the others", with ten names, of which load_profile is the ninth. That's true, but no change to the other nine could help. The same kind of slip gets the plain "costs more than its deadline" for only 4 of the meter's 14 tasks. A small case is `fast 100 100 10 100` and `slow 1000 150 200 400`. Should such a task always be named by itself?
6. **A comment can swallow a line when two lists are joined, and the stack is then too small, with no warning.** Let file A be `log 100000 100000 120 1024 # flash`, with no line ending, and file B be `adc 250 250 20 96 irq=2`. `cat A B | thresholds` loses adc, and says 1024 bytes where the two need 1120. The program reads what it was given correctly, and the warning suggested in 3 wouldn't catch this. In the same way, a run of zero bytes that begins in a comment, as in a damaged file, hides the lines that it covers. Should the report count the tasks and handlers that it read, and should a zero byte in a comment be bad input?
