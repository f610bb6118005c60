# onevote

Watches the logs of three redundant flight computers on a test bench. It lines their records up by
control cycle, compares them field by field, and says which computer disagrees, lags or has
restarted. It runs on Linux.

Build it with `stet release -o out/onevote`, and try it on the sample logs:

    out/onevote example/a.log example/b.log example/c.log --out tmp/results --tolerance pitch=0.005 --once

    cycle 103: B is the odd one out (valve), see incident-00000103.txt
    C rebooted (boot 2)
    C restarted its count at 0
    C is off the bench's count, so its records are left out
    C dropped out at cycle 107
    incident-00000103.txt has 1 disagreement, up to cycle 103
    C rejoined at cycle 110, having missed 3
    field valve: differed 1 (B odd 1), first at cycle 103
    cycles: 12 (agreed 11, odd one out 1, disputed 0, unchecked 0)
    A: nothing to report
    B: odd one out 1
    C: absent 3, reboots 1, count restarts 1, records off the bench's count 2

Without `--once` it follows the logs as they grow, and as they're renamed, removed or emptied. It
waits for one that doesn't exist yet, and keeps trying one that can't be read. Ctrl-C or SIGTERM
makes it judge what's left and sum up. It's an error if a log's name then leads to something that
can't be opened.

| Option | |
|-|-|
| `--out FOLDER` | where the results go. It has to be new or empty |
| `--rules FILE` | how to compare the fields, as below |
| `--tolerance FIELD=AMOUNT` | how far apart a measured field's values may be |
| `--ignore FIELD` | a field that isn't compared, such as a timestamp |
| `--from CYCLE` | where the test proper begins. Each log's start-up is skipped, as below |
| `--context 5` | how many cycles to save on each side of a disagreement |
| `--lag 1s` | report a log that keeps a cycle waiting this long |
| `--patience 5s` | go on without a log that's silent this long. Set it above your slowest flush |

## The logs
A record is one line: `@`, the bench's cycle number, and fields with spaces between them.

    @1042 boot=3 mode=ASCENT pitch=1.25

Names and values can't hold a space, `=`, `@` or `#`. The field `boot` is optional and isn't
compared, and a change in it is a reboot. Blank lines and lines that begin with `#` are skipped, and
so is a byte-order mark at the start of a file.

## Skipping the start-up
With `--from 100`, a log's start-up is all that comes before its first record of cycle 100 or later.
Nothing in it is compared, reported or counted, its fields take no rule, and that first record is no
reboot. After that the log is treated as usual, even if its count restarts below 100.

The run begins at the earliest cycle from 100 on that any computer logged, and so do lags, silences
and an incident's context. If there's none, the exit code is 3. A file that's rotated, cut back or
unreadable is reported at any time.

A count that restarts during start-up still has to rejoin the bench's. Until it does, its own
"cycle 100" isn't the others', and is reported as off the bench's count, after one line that says
`C restarted its count during start-up, and hasn't rejoined`.

## The rules
A line of the `--rules` file has one of six forms, with spaces or tabs between its words:

    t_*      ignore
    imu*_ok  exact
    imu*     within 0.005
    thrust   within 2%             # of the larger magnitude
    alt      within 0.5 or 0.01%   # either bound suffices
    heading  within 0.05 wrap 360  # the shortest way round

A pattern matches a whole name, and `*` stands for any characters, even none. A field takes the first
rule that matches. `--tolerance` and `--ignore` name one field literally, and outrank the file. With
`exact` or no rule, values have to match letter for letter, and so does what isn't a number.

The file is read once, at the start. Blank lines, comments from `#` onward and an opening byte-order
mark are skipped. Any other form, a negative number, `wrap 0` or a pattern that's given twice is an
error, which names its line.

## The results
events.txt has what was printed. Each incident-N.txt has all three computers' lines for the cycles
around a disagreement, and the values that differ. verdicts.txt has a line for each cycle:

| Line | Meaning |
|-|-|
| `100 agreed` | All three agree. With `absent=C`, the other two do |
| `103 odd=B fields=valve` | The other two agree, and B differs from both |
| `104 disputed fields=pitch` | Some differ, but there's no odd one out, or only two records |
| `105 unchecked absent=B,C` | There weren't two records. Cycles that nobody logged share a line, as `106-120` |

The summary writes fields.txt, with a line for each field that differed, most often first:

    field alt: differed 4 (A odd 1, C odd 2, disputed 1), first at cycle 101, widest gap 12.5 at cycle 103

The widest gap is the largest between two numbers that disagreed, rounded up to six digits. The first
ten lines are printed too, and then each rule that no field took, as in `unused rule at line 4: pich`.
Neither changes the exit code.

It exits with 0 if all three agreed on every cycle, 1 if there was a disagreement, 2 for an error,
and 3 if nothing disagreed but some cycle lacked a record or some line was left out.

## Limits
- **Lines that are sent again** are left out as repeats if they have `boot`, and match one of their
  log's last 1,000 records letter for letter. Any other fall of a count is a restart.
- **A log that's copied over or cut back** carries on from its first new line, if it comes back the
  same from its top but for at most its last 1,000 lines. Otherwise it's read from the top, where
  old lines look like a restart.
- So a restart isn't seen if it writes the very same lines, with the same `boot` or as a new log.
- **A log that's rewritten in place between two reads** is taken for a copy if its latest record (up
  to 64 KB of it) and the last 4 KB that were read are as they were. A new file is checked in full.
- Agreement is between whole records, even where that blames a computer that's alone on no field.
- The logs can't settle these, which may get a computer blamed or left out: a wrong count that never
  falls; a restart hidden by lost or sparse lines; a corrupt number that's first, last, next to a
  gap, just before a reboot or within a restarted count; and a torn line that looks whole.
- **A reset of the whole bench during start-up loses the run.** The logs can't tell it from three
  separate reboots, so all three are off the bench's count, and the exit code is 3.
- The bench mustn't wait for a rebooting computer, and no count may tick faster than the bench's.
- Preallocated logs need `--once`, and rotations that pass unseen show as absent cycles.
- A new file that still has only comments and blank lines after 32 more rotations is closed, and
  what's written to it later is missed. If that befalls the same last cycles of all three logs, the
  run can pass without them. The last file that had records is kept, however old.
- A record that comes after its cycle's verdict is counted as late, and is never compared.
- A log is read at most 8 MB ahead of the slowest, and the rest waits on the disk.
- Output that nobody reads makes the watcher wait, and so does a read that hangs.
- Lines may be any length, so long ones take more memory. So does each field that has ever differed.
- Each new field name is tried against the rules in turn. With new names in every cycle, hundreds of
  patterns that begin with `*` can double the time of a run.
- Each bench run needs its own watcher.

## What's proved, and what's tested
The proofs hold for all records and any order of arrival. Each part says where they stop. They're
all about the lines as they're logged, so a computer can still be blamed for a line that was torn
but looks whole, or for a wrong cycle number that looks right, as in the limits above.

**A slow log is never accused.**
- A line is only taken once its newline is there, and it comes whole from one read of one file.
- A cycle is only judged without a log if that log has gone past it, is no longer being read, or has
  just been read as far as it can be and has given no record that could be compared for
  `--patience`.
- Nobody is blamed in a cycle that any log lacks.
- Only tested: finding the end of a file, following rotations, noticing that a line was cut short
  and run into the next, and that a record that jumps ahead is also a sign of life.

**Only records of the same cycle are compared.** A "count" here is what's left of a log without its
repeats and copied lines.
- Records are only compared if they have the same cycle number.
- Once a count has fallen, none of its records is compared until it jumps to beyond where the
  computer stopped. The exception is a fall straight after a jump, as in `100, 150, 111`. There 150
  is taken to be corrupt and 111 may be compared, even if it was really 111 that was corrupt.
- A count that restarts from 0 and rises is never compared, so long as it loses fewer lines than it
  fell. It rejoins once it jumps to where the bench must be by then, and logs one more record.
- Where a log has every cycle, one corrupt number is rejected, whatever it is and whichever records
  have `boot`, and the next two records are accepted. It may be compared if it's first, last, next to
  a gap or just before a reboot, or if the log pauses just after it for `--patience`.
- Only tested: reading the number from a line, and when other kinds of restart rejoin.

**Each cycle gets one verdict.**
- Each cycle from the first to the last is on just one of the lines that are sent to verdicts.txt,
  in order, and its verdict is the vote on that cycle's records. Nothing more is sent after a write
  has failed.
- Lining records up loses none that came in time, and leaves none waiting once the logs have ended.
- Only tested: that each usable record that's read is lined up, and turning the verdicts into text.

**No cycle before `--from` gets a verdict, or counts in the summary.**
- No line that's sent to verdicts.txt is for an earlier cycle, and the summary's cycles begin with
  the first of those lines.
- No whole line before a log's first record of that cycle or later is compared or reported, and none
  of its fields takes a rule. But a restart or a corrupt number among those lines can still get later
  records left out, and so fail the run.
- Once a log has had a record accepted from that cycle on, its start-up is over for good. Without
  `--from`, there's no start-up.
- Only tested: reading the option and passing it on, that a start-up does end and that its end is no
  reboot, skipping its unfinished lines, and lags and silences.

**A computer is blamed exactly when the other two agree and it differs from both.**
- Any other difference gets `disputed`.
- A field is compared by its option, or else the first rule that matches, or else letter for letter.
- Tolerances, percentages and wrapping are exact for the decimals as they're written, and it never
  matters which computer gave which value.
- Only tested: splitting a line into fields, reading the options and the rules, matching a pattern to
  a name, accepting every valid tolerance, and telling that two logs are one file. What counts as a
  number is left to the standard library.

**Each field's counts match the verdicts, and its widest gap is never understated.**
- Each count is the number of lines sent to verdicts.txt that have that verdict and name the field.
- The gap that's kept is the largest between two numbers that disagreed on the field, and rounding it
  never makes it smaller.
- Only tested: that the summary goes by the same rules as the vote, the cycles that it names, the
  order of its lines, turning them into text, and finding unused rules.

**Every disagreement is saved with the cycles around it.**
- It goes in one incident's file with the `--context` logged cycles on each side, or as many as the
  run has. Each comes with its verdict and the whole line of each computer that was compared.
- A disagreement's own evidence is on the disk before its verdict is written.
- Only tested: the file's name, wording and layout, and that `--context` is passed on. Working out
  which fields differ is proved, but showing them is only tested.

**The other two go on when a computer drops out.** It's proved that a log that has ended holds
nobody up, and that a failed read neither ends the watch nor loses the place in its log. Going on
without a silent or unreadable log is only tested, as is outlasting a dead computer's rotations.

**A repeated record changes no verdict.**
- A record is a repeat just when it has `boot` and matches one of its log's last 1,000, repeats
  aside. A repeat isn't lined up, doesn't move its computer's count, and is no sign of life.
- Only tested: reporting repeats, and that a copied log changes no verdict. Copies are known by a
  64-bit hash.

**A run passes just when all three agreed on every cycle,** there was at least one, and no line was
reported as left out.
- It ends as a disagreement just when some verdict is one.
- Either result needs the results to be synced, and every log to be read to its end. A log hasn't
  been if its name led to something that couldn't be opened, when it was last looked up.
- Only tested: that a log's new file is read and isn't taken for a copy, that each line that's left
  out is reported, and the numbers of the exit codes.

Everything else is only tested, such as the notices, the rest of the summary, signals, and the limit
on memory. It isn't proved that the program finishes, or that it never panics. Overflow, some
indexes, and that the clock never goes back are checked at run time, and a failed check stops the run.

The tests compare whole benches with a model while logs flush at random times, rotate, copy and
resend logs at random, fail reads, and cut the power as results are saved. test/three_live_writers.py runs the
built program beside three real writers, and test/long_log_copied.py on a long log that's copied.
test/many_rotations.py rotates logs that wait for a slow one, and a dead computer's 1,100 times.
test/rules.py compares its summaries with a model in exact fractions, and times it with 300 rules.

Three logs of a million cycles each, 410 MB in all, took 3 seconds and 13 MB of memory.

NOTES.md has the rules that must always hold, and the finer ones.
