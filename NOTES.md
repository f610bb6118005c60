# Notes

## Open questions
- **How long is an empty file that was rotated away waited for?** Until 32 newer ones have been seen.
  They can't all stay open (rule 15), and nothing shows which one a writer still holds. Records that
  first reach it after that show as absent cycles. But if that befell the same last cycles of all
  three logs, the run could pass without them, despite rule 13.

## Rules that must always hold
1. A log that's merely slow to flush is never accused of a wrong value.
2. Only records from the same cycle are compared, apart from the limits in README.md.
3. Each cycle gets one verdict.
4. A computer is blamed only when, by the options and the rules file, the other two agree and it
   differs from both.
5. Every disagreement is saved with the cycles around it, and names the odd one out if there is one.
6. A computer that drops out or reboots doesn't stop the other two from being compared, and it's
   compared again when it rejoins.
7. Lines that are sent or copied again, within those limits, never change a verdict.
8. Trouble reading one log never stops the other two from being compared, unless a read hangs.
9. Whether two values agree is exact for the decimals as written, and never depends on which computer
   gave which.
10. Each field's counts match the verdicts, and its widest gap is never understated.
11. No cycle before `--from` gets a verdict, or counts in the summary.
12. Without `--from`, no log has a start-up, so nothing is skipped as one.
13. A run never passes while a log's new file was skipped or couldn't be opened.
14. Where a log has every cycle, one corrupt number blames nobody, whichever records have `boot`,
    within README.md's limits.
15. A dead computer's rotations never stop the other two from being compared.

## Other rules
- A `--tolerance` is absolute. A rule's may also be a percentage of the larger magnitude, or go the
  shortest way round. Each includes its limit.
- What isn't a number, such as `nan`, only matches the same text, and has no gap. Nor is anything a
  number that has over 5,000 digits, or whose last digit's place is beyond 1e5000 or 1e-5000.
- A field that only some of the records have is a difference, unless it's ignored.
- A field takes the first rule that matches its whole name. `boot` takes none, and nor does a field
  that `--tolerance` or `--ignore` names.
- A field takes its rule even in a cycle that only one computer logged, or in a record that's still
  waiting when a signal cuts the run short.
- A rules file may only hold bytes that aren't UTF-8 in a comment.
- Only the same text is a pattern given twice. `a**` after `a*` is reported as unused.
- An incident shows a `within` rule with its numbers as they were written, and single spaces.
- Every summary writes fields.txt, even that of a run that's cut short or couldn't read a log.
- A field's widest gap is between two numbers that disagreed, even if two that agreed were further
  apart. With `wrap`, it's the shortest way round.
- A record that has `boot`, and matches one of its log's last 1,000 records (repeats aside) letter
  for letter, is a repeat. Spaces around the line don't count. It's left out as out of sequence, and
  changes nothing else: it's no restart, reboot, confirmed jump or sign of life.
- Any other fall of a count is a restart. The computer rejoins when its count jumps to beyond where
  it stopped, by at least a cycle for each record that it has logged since. If its own count has
  passed that point, the jump also has to make up all that it fell.
- A record that jumps ahead waits for the next one. If the count then goes on as before, the number
  was corrupt and the record is left out. Two such records in a row are believed, and the way back
  then looks like a restart.
- A reboot between the two confirms the jump. There a missing `boot` means the log's latest one, and
  a log's first `boot` is no change.
- If no record follows it for `--patience`, it's compared once another log gets to its cycle. Should
  its number then prove corrupt, that verdict stands, but the computer stays in step.
- If a log gives a cycle twice in a row, the first record counts. But in `100, 102, 102` the first
  is taken for a misnumbered 101, unless the second is a repeat.
- A log that stops short is said to end, unless it ends off the bench's count. Then its computer is
  said to have dropped out.
- A record that comes after its cycle's verdict is counted as late, and is never compared.
- A log is waited for however far behind it is, so long as it keeps giving records that aren't late.
- While one log is silent, verdicts come `--patience` late, so that it's compared as soon as it's
  back. While two are, verdicts wait until one is back or the watcher is stopped.
- A log has caught up once it has gone for `--patience` without lagging.
- A computer's line of the summary ends with `lags N` and `silences N`, which are how often each was
  printed. A zero is omitted, and neither changes the exit code.
- A corrupt number doesn't end a start-up, as in `50, 4197, 52` with `--from 100`. A line that's left
  out between it and the next record is reported, since it isn't known to be corrupt until then.
- A log that ends during its start-up, while another goes on, `ends before` the first cycle.
- A restart during start-up isn't counted in the summary, even if it's reported.
- A start-up's records are among a log's last 1,000. One that's sent again after the start-up is
  reported as a repeat, and is no restart (rule 7).
- Until the first verdict, a log is waited for while its start-up keeps giving records on the bench's
  count. It may be said to lag, but not to be silent.
- `--from` is refused above 9223372036854775807, which is the highest cycle that a record can have.
- Logs are read from the top. Files that were rotated before the watcher started aren't read.
- One byte-order mark is skipped at the very start of any file.
- After a rename, the old file is read until a newer one holds more than comments and blank lines.
- A line that's split by a rotation is left out. Lines that were emptied away before they were read,
  or that were in a file that came and went unseen, show as absent cycles.
- If a log is emptied, cut back or replaced, and comes back the same from its top but for at most
  its last 1,000 lines, reading carries on from the first line that differs. The cut or rotation is
  reported, but the lines that were already read aren't reported or counted again.
- A new file under the log's name counts as such a copy, so a restart that begins one with just the
  old lines isn't seen. Old lines that come after the first that differs have been sent again.
- A slow copy is waited for, and the other two logs wait with it. One that stalls for `--patience` is
  a silence. Only one copy between two records is waited for, and none of a log that's already silent.
- A log that differs any earlier is read from the top. If its first 2,000 lines are the same, that
  may only show a little later: one line later for each 2,000 that were the same.
- An unfinished line that goes from a log is reported once another line takes its place, or the run
  ends. It isn't if it comes back, or if it may be the start of a line that was already read there.
- A failed read is reported once, until a read works again. The log counts as one that isn't
  growing, and is tried again from the same place, even if it has been rotated since.
- If a read fails after Ctrl-C or under `--once`, the rest is judged without that log and summed up,
  and the exit code is 2. If the last record that was read had jumped ahead, it isn't believed.
- If a watch ends while a log's name leads to something that can't be opened, its earlier files are
  read, and then that's reported and treated as a failed read. A broken link is only a missing log.
  Standard error names the first log that failed.
- A log is read at most 8 MB ahead of the slowest, and the rest waits on the disk.
- A line takes some three times its length in memory until it ends. Of a log's last 1,000 records,
  those that have `boot` stay in memory.
- Disagreements with fewer than `--context` cycles between them share an incident, and each kind of
  verdict is printed once for it.
- Lines that are left out are reported the 1st time, the 10th, the 100th and so on.
- If standard output is closed, the watcher finishes as it does at Ctrl-C. A second signal, or one
  during `--once`, stops it before the end of the logs, with exit code 2.
