# Reviews

Bugs 1, 4, 5 and 6 below are fixed, and bug 2 is now a limit in README.md. The owner has left the rest.

## 2027-01-08, at 1eeaad6
I ran the built program against a model of my own, with a random `--from`: 2,000 finished benches
with dropouts, reboots, torn and resent lines and lone corrupt numbers, and 60 live ones whose logs
were also renamed, removed, emptied and copied over. Every verdict matched, as did the cycles saved
for the finished ones. Nor did I find anything in odd values of `--from`, the highest cycle, extreme
numbers under each form of `within`, `nohup`, a paused watcher, a log linked to another or to
events.txt, a replaced results folder, a million cycles (1 s), 200,000 fields in a record (5 s) or
100,000 incidents (29 s).

Below, cycle N is the line `@N boot=1 v=N`. Unless it says otherwise, A and B log 0 to 200, and the
run has `--once`.

### Bugs, worst first
**1. A watch passes though the logs' new files could never be opened.**
- Input: a live watch of three logs of 0 to 100. Each is renamed, and its name then leads to a file of
  101 to 200 that can't be opened. C's has a wrong value at 150. Then SIGTERM. I put each file behind
  50 links, since permissions didn't bind me. A user would meet it as a rotation that gives the new
  files the wrong owner or mode. A folder or a looping link under the name gives the same result.
- Right answer: exit code 2. README.md said that a run neither passes nor disagrees "unless every log
  was read to its end", and NOTES.md gives 2 for a log that can't be read after Ctrl-C.
- It printed `can't be opened yet` once for each log, then `cycles: 101 (agreed 101, …)` and
  `nothing to report` three times, and **exited with 0**. If only C's file can't be opened, it says
  `C's log ends before cycle 101`, and exits with 3.

**2. One corrupt number just after a computer rejoins gets it blamed for another cycle's values.**
- Input: C logs 0 to 100, drops out, and then logs 150, `@111 boot=1 v=151` and 152 to 200. It's the
  same if C rebooted and counted 0 to 2 in the gap.
- Right answer: nobody is blamed, and the exit code is 3. Only records from the same cycle are compared
  (SPEC.md, rule 2). No limit in README.md covers this: the count does fall, and the number isn't
  first, last, just before a reboot or within a restarted count.
- It left out the good record of 150, compared 151's value with the others' 111, printed
  `cycle 111: C is the odd one out (v)`, and exited with 1.

**3. A last comment or blank line with no newline fails a healthy run.**
- Input: C logs 0 to 200, and then `# end of run` with no newline. A last line of just CR does it too.
- Right answer: exit code 0, since README.md says that blank lines and lines that begin with `#` are
  skipped. No record was lost.
- It printed `C has a line that's left out, since it was never finished`, and exited with 3.

### For the owner to decide
I saw each of these. They look deliberate, or follow from README.md and NOTES.md, but could hurt a user.

**A start-up can still fail a run,** though the ticket says to skip it. With `--from 100`:
- C comes up early and counts 0 to 30, then takes the bench's count and logs 10 to 200. It's never
  compared, so its wrong value at 150 is missed (exit 3). Nothing says that its count fell, or where.
  C is also lost if its first line is a stray `@7`, or if it has no `boot` and sends 49 and 50 again.
- All three log 0 to 30, reboot, and log 0 to 200. The summary has `cycles: 0` (exit 3).
- A banner between the last two of `50, 4197, 52` is counted as an unreadable line (exit 3).
- C's 51 is misnumbered 151, and its outputs never change. The real 151 is left out as a repeat (exit 3).
- Live, C pauses for `--patience` after `50, 150`, where 150 is corrupt. It's blamed at 150, and a
  banner and a reboot later in its start-up are counted (exit 1).
- C comes up 50 cycles late and counts from 0 to 120 before it takes the bench's count. It's blamed
  21 times. The ticket says that computers come up at different times, so this limit may matter more now.

**A wrong value can be missed.**
- A live watch of three preallocated logs reads only what they held at first, and **exits with 0 with
  no warning**, though C is wrong at 150. README.md does say that such logs need `--once`.
- A logger tears 101 and runs it into 102, logs up to 110, and then sends everything from 95 again,
  whole. The mended lines count as a restart, so C is never compared again, and its wrong value at 150
  is missed (exit 3). If it resends just after 103, both copies of 103 are left out, and a wrong value
  there is missed. Without the resend, each is found.
- A silent log isn't always "compared as soon as it's back", as NOTES.md says. With `--patience 3s`,
  A and B wrote 10 MB each, and C wrote the same cycles 1 s later. 2,276 of its records were called
  late, one of them wrong (exit 3).
- After a rename, a banner without `#` in the new file loses a late flush to the old one (exit 3).

**A healthy computer can be blamed,** within the accepted limits: for a corrupt number that lands in a
dropout next to it, as in `100, 121, 150`, and for a torn line that looks whole, even when the whole
line comes straight after it.

## 2027-01-08, a second review, at 9059aaf
The code hasn't changed since the review above, so I looked elsewhere: wide records through rotations,
records with and without `boot` in one log, long watches with a dead computer, and two logs that are
slow at once. I found nothing in 1,100 rotations of three healthy logs, 180 watches ended by `timeout`,
results that outgrow a file size limit, a pipe under a log's name, CRLF, tabs, reordered fields,
Unicode, empty values, odd `--context`, `--lag` and `--patience`, or a count that's stuck for a
million records (5 s).

As above, cycle N is `@N boot=1 v=N`, and unless it says otherwise, A and B log 0 to 200 and the run
has `--once`. Each live watch ends with SIGTERM.

### Bugs, worst first
**4. A rotated log's new file is skipped unread if it ends as the old one did, and the run can pass.**
- Input: a live watch. Each record also has 500 fields that don't change, ` ch000=OK` to ` ch499=OK`,
  after `v`. The logs hold 100 to 109. Every 0.3 s each is renamed, and a file of its next ten cycles
  is moved into its place, up to 199. C is wrong at 150.
- Right answer: 100 cycles, `150 odd=C` and exit code 1, as it gives with 300 such fields. The new
  files differ from their first line on, so by README.md they're read from the top.
- It reported the rotations, then `cycles: 10 (agreed 10, …)` and `nothing to report` three times, and
  **exited with 0**. So did ordinary short records, in finished files padded with zeros to 8 KB.
- Ordinary loggers meet it when another log is slow. A and C wrote such wide records a line at a time
  from 1000 to 4999, with a rename every 100, and B flushed them all after some 3 s. It printed
  `A's log ends before cycle 2900`, and the same for C, and missed C's wrong value at 4500 (exit 3).
  Logs that were emptied and quickly refilled lost records too.

**5. One corrupt number gets a computer blamed, and lost for the run, if only one of that record and
the next has `boot`.**
- Input: C logs 0 to 100, `@181 v=101`, and 102 to 200, with a wrong value at 150.
- Right answer: 181 is left out as out of sequence, and C is blamed at 150 alone. `boot` is optional,
  nothing rebooted, and README.md says that where a log has every cycle, "one corrupt number is
  rejected, whatever it is". It calls that proved, but `survives_a_corrupt_number` leaves this case out.
- It printed `cycle 181: C is the odd one out (v)`, for 101's value, and `C restarted its count at 102`.
  It left out the other 99 records, and so missed 150 (exit 1).
- It's the same for `@1011 v=101`, which is 101 with ` boot=` lost, in a run of 2,000. It's also the
  same if `boot` is logged in every tenth cycle, and 109 is misnumbered 189. A stray line `@80001234`
  after 100 loses C too, and gives `cycles: 80001235` (exit 3).

**6. Rotating a dead computer's log ends the watch of the other two in time, with no summary.**
- Input: a live watch with `--patience 200ms`, under `ulimit -n 1024`. C logs cycle 0 and dies. Its log
  is renamed and made anew, empty, 1,100 times, while A and B log up to 1100. B is wrong at 1050.
- Right answer: `1050 disputed`, a summary and exit code 1 (NOTES.md, rules 5 and 6). Three logs that
  keep growing get through as many rotations under the same limit.
- It stopped by itself with `onevote: "out": too many files are open`, no summary and exit code 2.
  It's the hard limit that counts. At a rotation a minute, 1,024 lasts for 17 hours, and 20,000 for
  two weeks.

**7. One log with no newlines slows a live watch of the other two to minutes.**
- Input: three logs of a million cycles with ten more fields, 134 MB each. C ends its lines with CR
  alone. B is wrong at 999990.
- Right answer: that's found in seconds. It takes 4 s with `--once`, and 17 s live if C's log is empty.
  README.md only says that long lines take more memory.
- Live, a release build took 203 s, and 60 s at half the size. The summary was right. It's also slow
  if C's log has been rotated to a file of nothing but comments: 44 s in place of 12 s, for 18 MB of them.

### For the owner to decide
I saw each of these too.
- **A number that's already known to be corrupt can still get its computer blamed.** Live, A is at 200
  and B is slowly logging 101 to 110. C logs `100, @150 boot=1 v=101`, pauses for `--patience`, and logs
  102 to 200. The verdicts had only reached 110. Yet C's 111 to 149 "came after the verdict", so its
  wrong value at 130 was missed, and it was blamed at 150 once B caught up.
- **A computer that's on its own count when the watch starts holds up the other two.** With A and B at
  100000 and C counting from 0, their disagreement at 100005 only came out at SIGTERM. C was said to lag.
- **While one log is silent, another's lag isn't reported.** With C dead, B stalled for 3 s, three times
  `--lag`, and the summary had `B: nothing to report`.
- **Two lines that come late lose a computer for the run,** as in `100, 103, 104, 101, 102, 105`. A count
  that wraps after 65535 loses all three. Each missed a later wrong value (exit 3).
- **An incident doesn't keep the lines that were left out.** C was wrong at 100, logged `PANIC watchdog`,
  and counted 0 and 1. The file has only `(no record)` there, and the panic's text is saved nowhere.
- **Waiting can take much disk or memory.** With two logs silent, a third of 4.6 MB was replaced by a
  longer copy 40 times, and all 183 MB of the deleted copies stayed open. And two logs with 130 short
  fields a record took 470 MB while they waited for the third, though each is only read 8 MB ahead.
