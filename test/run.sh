#!/bin/sh
# Runs the built program, $PROGRAM, on finished logs. It starts in an empty folder.
set -eu

expect_exit() {
  expected=$1
  shift
  code=0
  "$@" > printed 2> errors || code=$?
  [ "$code" = "$expected" ] || { echo "$*: exit code $code, not $expected: $(cat errors)"; exit 1; }
}

printf '@1 x=1.0\n@2 x=2.0\n' > a.log
printf '@1 x=1.1\n@2 x=2.0\n' > b.log
printf '@1 x=1.0\n@2 x=9.0\n' > c.log
expect_exit 1 "$PROGRAM" --once a.log b.log c.log --out first --tolerance x=0.1
printf '1 agreed\n2 odd=C fields=x\n' | diff - first/verdicts.txt

# Output that can't be written is an error, though the results are still saved.
code=0
"$PROGRAM" --once a.log b.log c.log --out unprinted -t x=0.1 > /dev/full 2> errors || code=$?
[ "$code" = 2 ] || { echo "exit code $code when the output was full"; exit 1; }
diff first/verdicts.txt unprinted/verdicts.txt

# A second name for a log isn't a second computer, and a pipe is refused without waiting on it.
ln a.log link.log
expect_exit 2 "$PROGRAM" --once a.log link.log c.log --out second
mkfifo pipe
expect_exit 2 "$PROGRAM" --once a.log pipe c.log --out second
