# Notes

## Open questions
There are none.

## Rules that must always hold
1. A log that's merely slow to flush is never accused of a wrong value.
2. Only records from the same cycle are compared, within README.md's limits. So where a log has every
   cycle, one corrupt number blames nobody, whichever records have `boot`.
3. Each cycle gets one verdict, but none before `--from` gets one or counts in the summary.
4. A computer is blamed only when, by the options and the rules file, the other two agree and it
   differs from both. Whether two values agree is exact for the decimals as written, and never
   depends on which computer gave which.
5. Every disagreement is saved with the cycles around it, and names the odd one out if there is one.
6. Trouble with one computer or its log never stops the other two from being compared, unless a read
   hangs. That covers a dropout, a reboot, a failed read and a dead computer's rotations. The computer
   is compared again when it rejoins.
7. Lines that are sent or copied again never change a verdict, within README.md's limits.
8. Each field's counts match the verdicts, and its widest gap is never understated.
9. A run never passes while a log's new file was skipped or couldn't be opened, within README.md's
   limit of 32 rotations.

## Other rules
These are the ones that neither SPEC.md nor README.md gives.

### Comparing fields
- Every kind of tolerance includes its limit.
- `nan` isn't a number. Nor is anything that has over 5,000 digits, or whose last digit's place is
  beyond 1e5000 or 1e-5000.
- A field that only some of the records have is a difference, unless it's ignored.
- `boot` takes no rule, and nor does a field that `--tolerance` or `--ignore` names. Any other takes
  its rule even in a cycle that only one computer logged, or in a record that's still waiting when a
  signal cuts the run short.
- A rules file may only hold bytes that aren't UTF-8 in a comment.
- Only the same text is a pattern given twice. `a**` after `a*` is reported as unused.

### Counts and repeats
- A repeat is reported as out of sequence, and is no reboot or confirmed jump. Spaces around its line
  don't count.
- To rejoin, a count has to jump beyond where it stopped by at least a cycle for each record that it
  has logged since. If its own count has passed that point, the jump also has to make up all that it
  fell.
- Two corrupt numbers in a row that both jump ahead are believed, and the way back then looks like a
  restart.
- A reboot just after a held record confirms its jump. There a missing `boot` means the log's latest
  one, and a log's first `boot` is no change.
- If no record follows a held one for `--patience`, it's compared once another log gets to its cycle.
  Should its number then prove corrupt, that verdict stands, but the computer stays on the bench's
  count.
- If a log gives a cycle twice in a row, the first record counts. But in `100, 102, 102` the first
  is taken for a misnumbered 101, unless the second is a repeat.
- A log that stops short is said to end, unless it ends off the bench's count. Then its computer is
  said to have dropped out.

### Waiting
- A log is waited for however far behind it is, so long as it keeps giving records that aren't late.
- While one log is silent, verdicts come `--patience` late, so that it can be compared as soon as
  it's back. While two are, verdicts wait until one is back or the watcher is stopped.
- A log has caught up once it has gone for `--patience` without lagging.
- A slow copy is waited for, and the other two logs wait with it. One that stalls for `--patience` is
  a silence. Only one copy between two records is waited for, and none of a log that's already silent.

### The start-up
- A corrupt number doesn't end a start-up, as in `50, 4197, 52` with `--from 100`. A line that's left
  out between it and the next record is reported, since it isn't known to be corrupt until then.
- A log that ends during its start-up, while another goes on, `ends before` the first cycle.
- A restart during start-up isn't counted in the summary, even if it's reported.
- A start-up's records are among a log's last 1,000. One that's sent again after the start-up is
  reported as a repeat.
- Until the first verdict, a log is waited for while its start-up keeps giving records on the bench's
  count. It may be said to lag, but not to be silent.
- `--from` is refused above 9223372036854775807, which is the highest cycle that a record can have.

### Files
- Logs are read from the top. Files that were rotated before the watcher started aren't read.
- After a rename, the old file is read until a newer one holds more than comments and blank lines.
- A line that's split by a rotation is left out. Lines that were emptied away before they were read
  show as absent cycles.
- When a log comes back as a copy, the cut or rotation is reported, but the lines that were already
  read aren't reported or counted again. Old lines that come after the first that differs have been
  sent again.
- If a log that isn't a copy has the same first 2,000 lines, its difference may only show a little
  later: one line later for each 2,000 that were the same.
- An unfinished line that goes from a log is reported once another line takes its place, or the run
  ends. It isn't if it comes back, or if it may be the start of a line that was already read there.
- A line takes some three times its length in memory until it ends. Of a log's last 1,000 records,
  those that have `boot` stay in memory.

### Failures and signals
- A failed read is reported once, until a read works again. The log counts as one that isn't
  growing, and is tried again from the same place, even if it has been rotated since.
- If a read fails after Ctrl-C or under `--once`, the rest is judged without that log and summed up,
  and the exit code is 2. A record of that log's that was held isn't believed.
- If a watch ends while a log's name leads to something that can't be opened, its earlier files are
  read, and then that's reported and treated as a failed read. A broken link is only a missing log.
  Standard error names the first log that failed.
- If standard output is closed, the watcher finishes as it does at Ctrl-C. A second signal, or one
  during `--once`, stops it before the end of the logs, with exit code 2.

### What's reported
- Disagreements with fewer than `--context` cycles between them share an incident, and each kind of
  verdict is printed once for it.
- An incident shows a `within` rule with its numbers as they were written, and single spaces.
- Lines that are left out are reported the 1st time, the 10th, the 100th and so on.
- With `wrap`, a field's widest gap is the shortest way round.
- Every summary writes fields.txt, even that of a run that's cut short or couldn't read a log.
- A computer's line of the summary ends with `lags N` and `silences N`, which are how often each was
  printed. A zero is omitted, and neither changes the exit code.
