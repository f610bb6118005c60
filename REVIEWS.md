# Reviews

## 2027-01-08, at 1eeaad6
I ran the built program against a model of my own, with a random `--from`: 2,000 finished benches
with dropouts, reboots, torn and resent lines and lone corrupt numbers, and 60 live ones whose logs
were also renamed, removed, emptied and copied over. Every verdict matched, as did the cycles saved
for the finished ones. Nor did I find anything in odd values of `--from`, the highest cycle, extreme
numbers under each form of `within`, `nohup`, a paused watcher, a log linked to another or to
events.txt, a replaced results folder, a million cycles (1 s), 200,000 fields in a record (5 s) or
100,000 incidents (29 s).

Below, cycle N is the line `@N boot=1 v=N`. Unless it says otherwise, A and B log 0 to 200, and the
run has `--once`.

### Bugs, worst first
**1. A watch passes though the logs' new files could never be opened.**
- Input: a live watch of three logs of 0 to 100. Each is renamed, and its name then leads to a file of
  101 to 200 that can't be opened. C's has a wrong value at 150. Then SIGTERM. I put each file behind
  50 links, since permissions didn't bind me. A user would meet it as a rotation that gives the new
  files the wrong owner or mode. A folder or a looping link under the name gives the same result.
- Right answer: exit code 2. README.md said that a run neither passes nor disagrees "unless every log
  was read to its end", and NOTES.md gives 2 for a log that can't be read after Ctrl-C.
- It printed `can't be opened yet` once for each log, then `cycles: 101 (agreed 101, …)` and
  `nothing to report` three times, and **exited with 0**. If only C's file can't be opened, it says
  `C's log ends before cycle 101`, and exits with 3.

**2. One corrupt number just after a computer rejoins gets it blamed for another cycle's values.**
- Input: C logs 0 to 100, drops out, and then logs 150, `@111 boot=1 v=151` and 152 to 200. It's the
  same if C rebooted and counted 0 to 2 in the gap.
- Right answer: nobody is blamed, and the exit code is 3. Only records from the same cycle are compared
  (SPEC.md, rule 2). No limit in README.md covers this: the count does fall, and the number isn't
  first, last, just before a reboot or within a restarted count.
- It left out the good record of 150, compared 151's value with the others' 111, printed
  `cycle 111: C is the odd one out (v)`, and exited with 1.

**3. A last comment or blank line with no newline fails a healthy run.**
- Input: C logs 0 to 200, and then `# end of run` with no newline. A last line of just CR does it too.
- Right answer: exit code 0, since README.md says that blank lines and lines that begin with `#` are
  skipped. No record was lost.
- It printed `C has a line that's left out, since it was never finished`, and exited with 3.

### For the owner to decide
I saw each of these. They look deliberate, or follow from README.md and NOTES.md, but could hurt a user.

**A start-up can still fail a run,** though the ticket says to skip it. With `--from 100`:
- C comes up early and counts 0 to 30, then takes the bench's count and logs 10 to 200. It's never
  compared, so its wrong value at 150 is missed (exit 3). Nothing says that its count fell, or where.
  C is also lost if its first line is a stray `@7`, or if it has no `boot` and sends 49 and 50 again.
- All three log 0 to 30, reboot, and log 0 to 200. The summary has `cycles: 0` (exit 3).
- A banner between the last two of `50, 4197, 52` is counted as an unreadable line (exit 3).
- C's 51 is misnumbered 151, and its outputs never change. The real 151 is left out as a repeat (exit 3).
- Live, C pauses for `--patience` after `50, 150`, where 150 is corrupt. It's blamed at 150, and a
  banner and a reboot later in its start-up are counted (exit 1).
- C comes up 50 cycles late and counts from 0 to 120 before it takes the bench's count. It's blamed
  21 times. The ticket says that computers come up at different times, so this limit may matter more now.

**A wrong value can be missed.**
- A live watch of three preallocated logs reads only what they held at first, and **exits with 0 with
  no warning**, though C is wrong at 150. README.md does say that such logs need `--once`.
- A logger tears 101 and runs it into 102, logs up to 110, and then sends everything from 95 again,
  whole. The mended lines count as a restart, so C is never compared again, and its wrong value at 150
  is missed (exit 3). If it resends just after 103, both copies of 103 are left out, and a wrong value
  there is missed. Without the resend, each is found.
- A silent log isn't always "compared as soon as it's back", as NOTES.md says. With `--patience 3s`,
  A and B wrote 10 MB each, and C wrote the same cycles 1 s later. 2,276 of its records were called
  late, one of them wrong (exit 3).
- After a rename, a banner without `#` in the new file loses a late flush to the old one (exit 3).

**A healthy computer can be blamed,** within the accepted limits: for a corrupt number that lands in a
dropout next to it, as in `100, 121, 150`, and for a torn line that looks whole, even when the whole
line comes straight after it.
