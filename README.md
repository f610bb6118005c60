# onevote

Watches the logs of three redundant flight computers on a test bench. It lines their records up by
control cycle, compares them field by field, and says which computer disagrees, lags or has
restarted. It runs on Linux.

Build it with `stet release -o out/onevote`, and try it on the sample logs:

    out/onevote example/a.log example/b.log example/c.log --out tmp/results --tolerance pitch=0.005 --once

    cycle 103: B is the odd one out (valve), see incident-00000103.txt
    C rebooted (boot 2)
    C restarted its count at 0
    C is off the bench's count, so its records are left out
    C dropped out at cycle 107
    incident-00000103.txt has 1 disagreement, up to cycle 103
    C rejoined at cycle 110, having missed 3
    cycles: 12 (agreed 11, odd one out 1, disputed 0, unchecked 0)
    A: nothing to report
    B: odd one out 1
    C: absent 3, reboots 1, count restarts 1, records off the bench's count 2

Without `--once` it follows the logs as they grow, and as they're renamed, removed or emptied. It
waits for one that doesn't exist yet. Ctrl-C or SIGTERM makes it judge what's left and sum up.

| Option | |
|-|-|
| `--out FOLDER` | where the results go. It has to be new or empty |
| `--tolerance FIELD=AMOUNT` | how far apart a measured field's values may be. Other fields have to match letter for letter |
| `--ignore FIELD` | a field that isn't compared, such as a timestamp |
| `--context 5` | how many cycles to save on each side of a disagreement |
| `--lag 1s` | report a log that keeps a cycle waiting this long |
| `--patience 5s` | go on without a log that's silent this long. Set it above your slowest flush |

## The logs
A record is one line: `@`, the bench's cycle number, and fields with spaces between them.

    @1042 boot=3 mode=ASCENT pitch=1.25

Names and values can't hold a space, `=`, `@` or `#`. The field `boot` is optional and isn't
compared, and a change in it is a reboot. Blank lines and lines that begin with `#` are skipped.

## The results
events.txt has what was printed. Each incident-N.txt has all three computers' lines for the cycles
around a disagreement, and the values that differ. verdicts.txt has a line for each cycle:

| Line | Meaning |
|-|-|
| `100 agreed` | All three agree. With `absent=C`, the other two do |
| `103 odd=B fields=valve` | The other two agree, and B differs from both |
| `104 disputed fields=pitch` | Some differ, but there's no odd one out, or only two records |
| `105 unchecked absent=B,C` | There weren't two records. Cycles that nobody logged share a line, as `106-120` |

It exits with 0 if all three agreed on every cycle, 1 if there was a disagreement, 2 for an error,
and 3 if nothing disagreed but some cycle lacked a record or some line was left out.

## What's proved, and what's tested
Proved, for all records and any order of arrival:
- Records are only compared if they have the same cycle number.
- Cycles come up for a verdict in order, and none comes up twice. Lining records up loses none
  that came in time.
- A cycle waits for every log that hasn't reached it, unless that log is excused. A log is only
  found silent once both the cycle's wait and its own silence have lasted `--patience`. Measuring those
  times, and excusing only a silent or finished log, are only tested.
- A computer is blamed exactly when the other two agree and it differs from both. So it's never
  blamed in a cycle that any log lacks, and any difference gets `odd` or `disputed`. The arithmetic
  of "within the tolerance" is only tested.
- The rule for rejoining never takes a restarted count for the bench's unless it jumps ahead, to
  beyond where the computer stopped. Keeping track of the count is only tested.

Everything else is only tested: reading lines, holding back unfinished ones, rotation, the notices,
and what's written to the results. The tests compare whole benches with a model while logs flush at
random times, and cut the power as results are saved. test/live.py runs the built program beside
three real writers.

Three logs of a million cycles each, 410 MB in all, took 3 seconds and 13 MB of memory.

NOTES.md has the open questions, and the finer rules.
