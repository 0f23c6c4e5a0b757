#!/bin/sh
# Tests how the built program, $PROGRAM, starts, follows and stops a command.
set -eu

# Runs a command, saves what it prints in the files out and err, and checks its exit code.
expect_exit() {
  expected_code=$1
  shift
  code=0
  timeout 60 "$@" > out 2> err || code=$?
  if [ "$code" != "$expected_code" ]; then
    echo "$*: expected exit code $expected_code, but got $code: $(cat out err)"
    exit 1
  fi
}

expect_text() {
  grep -qF -- "$2" "$1" || { echo "expected '$2' in $1, but got: $(cat "$1")"; exit 1; }
}

expect_gone() {
  if kill -0 "$(cat "$1")" 2> /dev/null; then echo "the process in $1 is still there"; exit 1; fi
}

expect_exit 0 "$PROGRAM" --limit 1G sleep 0.5
expect_text out FITS
expect_exit 1 "$PROGRAM" --limit 4K sleep 0.5
expect_exit 4 "$PROGRAM" --limit 1G sh -c 'sleep 0.2; exit 7'
expect_text out 'exit code 7'
expect_exit 4 "$PROGRAM" --limit 1G sh -c 'sleep 0.2; kill -KILL $$'
expect_exit 4 "$PROGRAM" --limit 1G --interval 3s sleep 0.1
expect_text out 'too few'
expect_exit 2 "$PROGRAM" --limit 1G ./missing
expect_text err "wasn't found"

# A file with no #! line isn't handed to a shell.
echo 'touch ran' > plain
chmod +x plain
expect_exit 2 "$PROGRAM" --limit 1G ./plain
expect_text err '#!'
if test -s out || test -e ran; then echo "a file with no #! line was run"; exit 1; fi

# A report that can't be written is an error.
expect_exit 2 sh -c 'exec "$PROGRAM" --limit 1G sleep 0.2 > /dev/full'
expect_text err 'the report was lost'

# The command gets its arguments and the input, and its output stays out of the report.
echo input | expect_exit 0 "$PROGRAM" --limit 1G sh -c 'cat; echo "$@"; sleep 0.5' sh --limit '' a
expect_text err input
expect_text err '--limit  a'
if grep -q input out; then echo "the command's output is in the report"; exit 1; fi

# A daemon is waited for, and is stopped when the time is up, even if it ignores SIGTERM.
expect_exit 0 "$PROGRAM" --limit 1G sh -c 'setsid sh -c "sleep 0.5; touch finished" &'
test -e finished
cat > stubborn <<'SCRIPT'
trap '' TERM
echo $$ > daemon
exec sleep 100
SCRIPT
expect_exit 0 "$PROGRAM" --limit 1G --for 1s sh -c 'setsid sh stubborn &'
expect_gone daemon

# A signal ends the run with a report, and stops the family.
stops_tool='echo $$ > child; sleep 0.5; kill -$0 $PPID; exec sleep 100'
expect_exit 0 "$PROGRAM" --limit 1G sh -c "$stops_tool" INT
expect_gone child
expect_exit 4 "$PROGRAM" --limit 1G sh -c "$stops_tool" TERM
expect_gone child

# That doesn't excuse a command that had failed since the last sample.
expect_exit 4 "$PROGRAM" --limit 1G --interval 2s sh -c '(sleep 3.5; kill -INT $PPID) & sleep 2.5; exit 7'
expect_text out 'exit code 7'

# A child that the program inherits from a shell is neither waited for nor stopped.
for command in 'sleep 0.5' '--for 0.5s sleep 100'; do
  expect_exit 0 sh -c "sleep 100 & echo \$! > stranger; exec \"\$PROGRAM\" --limit 1G $command"
  grep -q 'State:.*sleeping' "/proc/$(cat stranger)/status"
  kill "$(cat stranger)"
done

# Nor is a child that such a stranger starts later, and leaves to the program.
cat > leaves-child <<'SCRIPT'
until test -e started; do sleep 0.1; done
sleep 100 &
echo $! > stranger
sleep 1
touch left
SCRIPT
cat > stops-tool <<'SCRIPT'
touch started
until test -e left; do sleep 0.1; done
sleep 0.5
kill -INT $PPID
exec sleep 100
SCRIPT
expect_exit 0 sh -c 'sh leaves-child & exec "$PROGRAM" --limit 1G sh stops-tool'
grep -q 'State:.*sleeping' "/proc/$(cat stranger)/status"
kill "$(cat stranger)"
