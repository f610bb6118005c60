# Notes

## Open questions
- **What do the logs look like?** SPEC.md doesn't say. A record is taken to be one line, such as
  `@1042 boot=3 mode=ASCENT pitch=1.25`, whose number is the bench's control cycle.
- **Do two computers "agree" field by field, or as whole records?** As whole records. If A is alone
  on one field and B on another, no two agree, and nobody is blamed. But if B and C agree, and A is
  out of tolerance with B on one field and with C on another, A is blamed though it's alone on none.
- **Does the whole bench restart during a watch?** If all three counts restart, nothing in the logs
  shows that they restarted together, so the new cycles are reported as left out, and the run can't
  pass. Each bench run needs its own logs and its own watcher. A run number in each record would
  lift that.
- **Can a computer's number be wrong without ever falling back?** A log's first record is taken to
  have the bench's cycle, and so is a count that stands still or carries on after a reboot, and a
  restarted one that has lost as many lines as it fell. If any of these is really the computer's own
  count, that computer is compared with other cycles, and may be named as the odd one out in each.
  Leaving out a count that doesn't jump when `boot` changes would be safer, but would lose a
  computer that the bench waits for as it reboots. Logging only every tenth cycle is losing lines.
- **Can a cycle number be corrupt?** One on its own is caught. But a number that's too high is
  believed in a log's first or last record, or just before a reboot. It may get that computer blamed
  once, and any records after it are left out, as if the count had restarted. One that's too low
  within a restarted count can keep it from rejoining. A checksum in each record would catch these.
- **Can a restarted count tick faster than the bench, or a logger write old records again?** Neither
  is expected. `100, 0, 1, 2, 101` could be that, or a restarted count that lost some lines. It's
  taken for the second, which blames nobody. The computer is left out until its count jumps again,
  which may be never. So is one whose log loses whole lines in a power cut, or is copied over in
  place, since its records are read again and look just like a restarted count's.
- **Does a logger begin with a newline, or a single word, after a crash?** That would make a line
  that was cut short look whole, and so like a wrong value. Only a checksum or an end mark in each
  record could tell. A line that runs into a record, a comment or a sentence is caught.
- **Does each log only grow at its end, one file at a time?** If a logger sets aside space and fills
  it later, as with mmap, a watch doesn't see what goes there, though `--once` does. And what's
  flushed to a renamed file after the new one has a header is missed. Both show as absent cycles.
- **Should the watcher go on if nobody reads its output?** It waits, as under `| less`. Meanwhile it
  reads no log, so it may miss a rotation, and it doesn't act on Ctrl-C or SIGTERM.

## Rules that must always hold
1. A log that's merely slow to flush is never accused of a wrong value.
2. Only records from the same cycle are compared.
3. Each cycle gets one verdict.
4. A computer is blamed only when the other two agree and it differs from both.
5. Every disagreement is saved with the cycles around it, and names the odd one out if there is one.
6. A computer that drops out or reboots doesn't stop the other two from being compared, and it's
   compared again when it rejoins.

## Other rules
- A tolerance is absolute, includes its limit, and is exact for the decimals as they're written.
  What isn't a number, such as `nan`, only matches the same text.
- A field that only some of the records have is a difference.
- A record that has `boot`, and matches one of its log's last 1,000 records (repeats aside) letter
  for letter, is a repeat. Spaces around the line don't count. It's left out as out of sequence, and
  changes nothing else: it's no restart, reboot, confirmed jump or sign of life.
- Any other fall of a count is a restart. The computer rejoins when its count jumps to beyond where
  it stopped, by at least a cycle for each record that it has logged since. If its own count has
  passed that point, the jump also has to make up all that it fell.
- A record that jumps ahead waits for the next one. If the count then goes on as before, the number
  was corrupt and the record is left out. Two such records in a row are believed, and the way back
  then looks like a restart.
- If no record follows it for `--patience`, it's compared once another log gets to its cycle. Should
  its number then prove corrupt, that verdict stands, but the computer stays in step.
- If a log gives a cycle twice in a row, the first record counts. But in `100, 102, 102` the first
  is taken for a misnumbered 101, unless the second is a repeat.
- A log that stops short is said to end, unless it ends off the bench's count. Then its computer is
  said to have dropped out.
- A record that comes after its cycle's verdict is counted as late, and is never compared.
- A log is waited for however far behind it is, so long as it keeps giving records that aren't late.
- While one log is silent, verdicts come `--patience` late, so that it's compared as soon as it's
  back. While two are, verdicts wait until one is back or the watcher is stopped.
- A log has caught up once it has gone for `--patience` without lagging.
- A computer's line of the summary ends with `lags N` and `silences N`, which are how often each was
  printed. A zero is omitted, and neither changes the exit code.
- Logs are read from the top. Files that were rotated before the watcher started aren't read.
- One byte-order mark is skipped at the very start of any file.
- After a rename, the old file is read until a newer one holds more than comments and blank lines.
- A line that's split by a rotation is left out. Lines that were emptied away before they were read,
  or that were in a file that came and went unseen, show as absent cycles.
- If a log is emptied, cut back or replaced, and comes back the same from its top but for at most
  its last 1,000 lines, reading carries on from the first line that differs. The cut or rotation is
  reported, but the lines that were already read aren't reported or counted again.
- A log that differs any earlier is read from the top. If its first 2,000 lines are the same, that
  may only show a little later: one line later for each 2,000 that were the same.
- An unfinished line that goes from a log is reported once another line takes its place, or the run
  ends. It isn't reported if it comes back, or if it began like the line that was already read there.
- A failed read is reported once, until a read works again. The log counts as one that isn't
  growing, and is tried again from the same place, even if it has been rotated since.
- If a read fails after Ctrl-C or under `--once`, the rest is judged without that log and summed up,
  and the exit code is 2. If the last record that was read had jumped ahead, it isn't believed.
- A log is read at most 8 MB ahead of the slowest, and the rest waits on the disk.
- A line may be of any length, and takes some three times that in memory until it ends.
- Disagreements with fewer than `--context` cycles between them share an incident, and each kind of
  verdict is printed once for it.
- Lines that are left out are reported the 1st time, the 10th, the 100th and so on.
- If standard output is closed, the watcher finishes as it does at Ctrl-C. A second signal, or one
  during `--once`, stops it before the end of the logs, with exit code 2.
