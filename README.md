# onevote

onevote is for engineers who run three redundant flight computers on a test bench. It watches their
logs, lines the records up by control cycle, and compares them field by field. It says which computer
disagrees, lags or has restarted, and saves the cycles around each disagreement. It runs on Linux.

Its main rules are proved: a slow log is never accused, each cycle gets one verdict, and a computer is
only blamed when the other two agree. Following files through their rotations, and the wording of
the results, are only tested. The last section says just where the proofs stop.

## Running it
Build it with `stet release -o out/onevote`. Then compare the three sample logs, which are finished:

    out/onevote example/a.log example/b.log example/c.log --out tmp/results --tolerance pitch=0.005 --once

It prints this, and exits with 1 because there was a disagreement:

    cycle 103: B is the odd one out (valve), see incident-00000103.txt
    C rebooted (boot 2)
    C restarted its count at 0
    C is off the bench's count, so its records are left out
    C dropped out at cycle 107
    incident-00000103.txt has 1 disagreement, up to cycle 103
    C rejoined at cycle 110, having missed 3
    field valve: differed 1 (B odd 1), first at cycle 103
    cycles: 12 (agreed 11, odd one out 1, disputed 0, unchecked 0)
    A: nothing to report
    B: odd one out 1
    C: absent 3, reboots 1, count restarts 1, records off the bench's count 2

B had a valve shut when the others had it open, and tmp/results/incident-00000103.txt shows the
cycles around that. C rebooted and missed three cycles. Remove tmp/results before you run it again.

Without `--once` it watches the logs live, until Ctrl-C or SIGTERM makes it judge what's left and sum
up. In this watch, most of C's log comes two seconds late:

    mkdir -p tmp/live
    cp example/a.log example/b.log tmp/live
    head -n 4 example/c.log > tmp/live/c.log
    out/onevote tmp/live/a.log tmp/live/b.log tmp/live/c.log --out tmp/live/results --tolerance pitch=0.005 &
    sleep 2; tail -n +5 example/c.log >> tmp/live/c.log
    sleep 1; kill $!; wait $!

It first prints `C lags: cycle 103 has waited 1.0s for it`. Once C's lines come, it prints the same as
above, with `lags 1` added to C's summary.

A watch follows the logs as they grow, and as they're renamed, removed or emptied. It waits for one
that doesn't exist yet, and keeps trying one that can't be read. It's an error if it ends while a log's
name leads to something that can't be opened.

| Option | What it does |
|-|-|
| `--out FOLDER` | The results go here. The folder has to be new or empty. |
| `--once` | It compares what the logs hold now, and exits. |
| `--rules FILE` | The file says how to compare the fields, as below. |
| `--tolerance FIELD=AMOUNT` | A measured field's values may be this far apart. |
| `--ignore FIELD` | This field, such as a timestamp, isn't compared. |
| `--from CYCLE` | The test proper begins here. Each log's start-up is skipped, as below. |
| `--context 5` | This many cycles are saved on each side of a disagreement. |
| `--lag 1s` | A log that keeps a cycle waiting this long is said to lag. |
| `--patience 5s` | The others go on without a log that's silent this long. Set it above your slowest flush. |

## The logs
A record is one line: `@`, the bench's cycle number, and fields with spaces between them.

    @1042 boot=3 mode=ASCENT pitch=1.25

Names and values can't hold a space, `=`, `@` or `#`. The field `boot` is optional and isn't
compared, and a change in it is a reboot. Blank lines and lines that begin with `#` are skipped, and
so is a byte-order mark at the start of a file.

## Counts, restarts and rejoining
The bench numbers its control cycles, and a healthy computer puts that number on each record. That
numbering is **the bench's count**. A log's first record is taken to be on it.

A computer that reboots may count from 0 for a while, and its "cycle 1" is then not the others'. So
when a log's numbers fall, its count has restarted, and it's off the bench's count. Its records are
**left out**, which means that they're reported and counted, but not compared.

A computer **rejoins** when its records are compared again. After a restart, its numbers first have to
jump to where the bench could be by then. In the sample, C logs `106, 0, 1, 110`, and rejoins at 110.

A jump may also be a corrupt number, so a record that jumps ahead is **held** until its log's next
record shows which it is. In `100, 150, 151`, the 150 is believed. In `100, 4197, 102`, the 4197 is left
out. A held record that's the last in its log is believed.

A record that comes after its cycle's verdict is **late**, and is left out too.

## Skipping the start-up
With `--from 100`, a log's start-up is all that comes before its first record of cycle 100 or later.
Nothing in it is compared, reported or counted, its fields take no rule, and that first record is no
reboot. After that the log is treated as usual, even if its count restarts below 100.

The run begins at the earliest cycle from 100 on that any computer logged, and so do lags, silences
and an incident's context. If there's none, the exit code is 3. A file that's rotated, cut back or
unreadable is reported at any time.

A count that restarts during start-up still has to rejoin the bench's. Until it does, its own
"cycle 100" isn't the others', and is reported as off the bench's count, after one line that says
`C restarted its count during start-up, and hasn't rejoined`.

## The rules
A line of the `--rules` file has one of six forms, with spaces or tabs between its words:

    t_*      ignore
    imu*_ok  exact
    imu*     within 0.005
    thrust   within 2%             # of the larger magnitude
    alt      within 0.5 or 0.01%   # either bound suffices
    heading  within 0.05 wrap 360  # the shortest way round

A pattern matches a whole name, and `*` stands for any characters, even none. A field takes the first
rule that matches. `--tolerance` and `--ignore` name one field literally, and outrank the file. With
`exact` or no rule, values have to match letter for letter, and so does what isn't a number.

The file is read once, at the start. Blank lines, comments from `#` onward and an opening byte-order
mark are skipped. Any other form, a negative number, `wrap 0` or a pattern that's given twice is an
error, which names its line.

## The results
events.txt has what was printed. Each incident-N.txt has all three computers' lines for the cycles
around a disagreement, and the values that differ. verdicts.txt has a line for each cycle:

| Line | Meaning |
|-|-|
| `100 agreed` | All three agree. With `absent=C`, the other two do |
| `103 odd=B fields=valve` | The other two agree, and B differs from both |
| `104 disputed fields=pitch` | Some differ, but there's no odd one out, or only two records |
| `105 unchecked absent=B,C` | There weren't two records. Cycles that nobody logged share a line, as `106-120` |

The summary writes fields.txt, with a line for each field that differed, most often first:

    field alt: differed 4 (A odd 1, C odd 2, disputed 1), first at cycle 101, widest gap 12.5 at cycle 103

The widest gap is the largest between two numbers that disagreed, rounded up to six digits. The first
ten lines are printed too, and then each rule that no field took, as in `unused rule at line 4: pich`.
Neither changes the exit code.

It exits with 0 if all three agreed on every cycle, 1 if there was a disagreement, 2 for an error,
and 3 if nothing disagreed but some cycle lacked a record or some line was left out.

## Limits
### Lines
- A last comment or blank line with no newline counts as an unfinished line, and gives exit code 3.
- A torn line that looks whole is compared, and may get its computer blamed.
- Lines that are sent again are left out as repeats if they have `boot`, and match one of their log's
  last 1,000 records letter for letter. Any other fall of a count is a restart.
- So lines that come out of order, or whole after they were torn, look like a restart. So does a count
  that wraps. The computer may then be left out for the rest of the run.

### Counts and restarts
- The logs can't settle these, which may get a computer blamed or left out: a wrong count that never
  falls; a restart that's hidden by lost or sparse lines; and a corrupt number that's first, last, next
  to a gap, just before a reboot or within a restarted count.
- A restart isn't seen if it writes the very same lines, with the same `boot` or as a new log.
- A reset of the whole bench during start-up loses the run. The logs can't tell it from three separate
  reboots, so all three are off the bench's count, and the exit code is 3.
- The bench mustn't wait for a rebooting computer, and no count may tick faster than the bench's.
- Each bench run needs its own watcher.

### Files and rotations
- Preallocated logs need `--once`. A live watch of them can pass without reading their later records.
- A rotation that passes unseen shows as absent cycles.
- A banner without `#` in a new file is taken to mean that the writer has left the old one, so a late
  flush to the old one is lost.
- A new file that still has only comments and blank lines after 32 more rotations is closed, and
  what's written to it later is missed. If that befalls the same last cycles of all three logs, the
  run can pass without the missed records. The last file that had records is kept, however old.
- A log that's copied over, replaced or cut back carries on from its first new line, if it comes back
  the same from its top but for at most its last 1,000 lines. Otherwise it's read from the top, where
  old lines look like a restart.
- A log that's rewritten in place between two reads is taken for a copy if its latest record (up to
  64 KB of it) and the last 4 KB that were read are as they were. A new file is checked in full.

### Waiting
- A computer that's on its own count when the watch starts can hold up the others, since it only
  seems to be far behind.
- A log is read at most 8 MB ahead of the slowest, and the rest waits on the disk. If the others are
  over 8 MB ahead of a silent log, they go on at once, so its records can be late.
- A pause of `--patience` just after a corrupt number can also make a log's records late, and can get
  that number believed.
- While one log is silent, a short stall in another may not be reported as a lag.
- Output that nobody reads makes the watcher wait, and so does a read that hangs.

### Verdicts and incidents
- Agreement is between whole records, even where that blames a computer that's alone on no field.
- An incident doesn't keep the lines that were left out, such as a crash's last message.

### Time, memory and disk
- Lines may be any length, so long ones take more memory. So does each field that has ever differed.
- A huge log with no newlines slows a live watch, and so does a huge new file of nothing but comments.
- Waiting for a log can take hundreds of MB of memory. It also keeps the other logs' deleted copies
  open, so their space on the disk isn't freed.
- Each new field name is tried against the rules in turn. With new names in every cycle, hundreds of
  patterns that begin with `*` can double the time of a run.

## What's proved, and what's tested
The proofs hold for all records and any order of arrival. Each part says where they stop. They're
all about the lines as they're logged, so a computer can still be blamed for a line that was torn
but looks whole, or for a wrong cycle number that looks right, as in the limits above.

**A slow log is never accused.**
- A line is only taken once its newline is there, and it comes whole from one read of one file.
- A cycle is only judged without a log if that log has gone past it, is no longer being read, or has
  just been read as far as it can be and has given no record that could be compared for
  `--patience`.
- Nobody is blamed in a cycle that any log lacks.
- Only tested: finding the end of a file, following rotations, noticing that a line was cut short
  and run into the next, and that a record that jumps ahead is also a sign of life.

**Only records of the same cycle are compared.** A "count" here is what's left of a log without its
repeats and copied lines.
- Records are only compared if they have the same cycle number.
- Once a count has fallen, none of its records is compared until it jumps to beyond where the
  computer stopped. The exception is a fall straight after a jump, as in `100, 150, 111`. There 150
  is taken to be corrupt and 111 may be compared, even if it was really 111 that was corrupt.
- A count that restarts from 0 and rises is never compared, so long as it loses fewer lines than it
  fell. It rejoins once it jumps to where the bench must be by then, and logs one more record.
- Where a log has every cycle, one corrupt number is rejected, whatever it is and whichever records
  have `boot`, and the next two records are accepted. It may be compared if it's first, last, next to
  a gap or just before a reboot, or if the log pauses just after it for `--patience`.
- Only tested: reading the number from a line, and when other kinds of restart rejoin.

**Each cycle gets one verdict.**
- Each cycle from the first to the last is on just one of the lines that are sent to verdicts.txt,
  in order, and its verdict is the vote on that cycle's records. Nothing more is sent after a write
  has failed.
- Lining records up loses none that came in time, and leaves none waiting once the logs have ended.
- Only tested: that each usable record that's read is lined up, and turning the verdicts into text.

**No cycle before `--from` gets a verdict, or counts in the summary.**
- No line that's sent to verdicts.txt is for an earlier cycle, and the summary's cycles begin with
  the first of those lines.
- No whole line before a log's first record of that cycle or later is compared or reported, and none
  of its fields takes a rule. But a restart or a corrupt number among those lines can still get later
  records left out, and so fail the run.
- Once a log has had a record accepted from that cycle on, its start-up is over for good. Without
  `--from`, there's no start-up.
- Only tested: reading the option and passing it on, that a start-up does end and that its end is no
  reboot, skipping its unfinished lines, and lags and silences.

**A computer is blamed exactly when the other two agree and it differs from both.**
- Any other difference gets `disputed`.
- A field is compared by its option, or else the first rule that matches, or else letter for letter.
- Tolerances, percentages and wrapping are exact for the decimals as they're written, and it never
  matters which computer gave which value.
- Only tested: splitting a line into fields, reading the options and the rules, matching a pattern to
  a name, accepting every valid tolerance, and telling that two logs are one file. What counts as a
  number is left to the standard library.

**Each field's counts match the verdicts, and its widest gap is never understated.**
- Each count is the number of lines sent to verdicts.txt that have that verdict and name the field.
- The gap that's kept is the largest between two numbers that disagreed on the field, and rounding it
  never makes it smaller.
- Only tested: that the summary goes by the same rules as the vote, the cycles that it names, the
  order of its lines, turning them into text, and finding unused rules.

**Every disagreement is saved with the cycles around it.**
- It goes in one incident's file with the `--context` logged cycles on each side, or as many as the
  run has. Each comes with its verdict and the whole line of each computer that was compared.
- A disagreement's own evidence is on the disk before its verdict is written.
- Only tested: the file's name, wording and layout, and that `--context` is passed on. Working out
  which fields differ is proved, but showing them is only tested.

**The other two go on when a computer drops out.** It's proved that a log that has ended holds
nobody up, and that a failed read neither ends the watch nor loses the place in its log. Going on
without a silent or unreadable log is only tested, as is outlasting a dead computer's rotations.

**A repeated record changes no verdict.**
- A record is a repeat just when it has `boot` and matches one of its log's last 1,000, repeats
  aside. A repeat isn't lined up, doesn't move its computer's count, and is no sign of life.
- Only tested: reporting repeats, and that a copied log changes no verdict. Copies are known by a
  64-bit hash.

**A run passes just when all three agreed on every cycle,** there was at least one, and no line was
reported as left out.
- It ends as a disagreement just when some verdict is one.
- Either result needs the results to be synced, and every log to be read to its end. A log hasn't
  been if its name led to something that couldn't be opened, when it was last looked up.
- Only tested: that a log's new file is read and isn't taken for a copy, that each line that's left
  out is reported, and the numbers of the exit codes.

Everything else is only tested, such as the notices, the rest of the summary, signals, and the limit
on memory. It isn't proved that the program finishes, or that it never panics. Overflow, some
indexes, and that the clock never goes back are checked at run time, and a failed check stops the run.

The tests compare whole benches with a model while logs flush at random times. They also rotate, copy
and resend logs at random, fail reads, and cut the power as results are saved. Those in src/scenes run
the whole program on a simulated machine, and these scripts run the built one:
- test/run.sh tries finished logs, a full output, a hard link and a pipe.
- test/three_live_writers.py runs it beside three real writers that buffer and rotate.
- test/long_log_copied.py has a long log copied over and rotated.
- test/many_rotations.py rotates logs that wait for a slow one, and a dead computer's 1,100 times.
- test/rules.py compares its summaries with a model in exact fractions, and times it with 300 rules.

To check all of this, run `stet prove --thorough` and then `stet test --thorough --scripts`.

Three logs of a million cycles each, 410 MB in all, took 3 seconds and 13 MB of memory.

NOTES.md has the rules that must always hold, and the finer ones.
