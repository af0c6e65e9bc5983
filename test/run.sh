#!/bin/sh
# Tests the output and exit codes of the built program, $PROGRAM. It runs in an empty folder.
set -eu

# Runs a command, saves what it prints in the files out and err, and checks its exit code.
expect_exit() {
  expected_code=$1
  shift
  code=0
  "$@" > out 2> err || code=$?
  if [ "$code" != "$expected_code" ]; then
    echo "$*: expected exit code $expected_code, but got $code: $(cat err)"
    exit 1
  fi
}

expect_text() {
  grep -qF -- "$2" "$1" || { echo "expected '$2' in $1, but got: $(cat "$1")"; exit 1; }
}

cat > double.grid <<END
grid 1 1
input a west 0
output b east 0
cell 0 0: mul west 2
END
printf '1\nx\n3\n' > in
printf '2\nx\n6\n' > expected
expect_exit 0 "$PROGRAM" run double.grid in
diff expected out

# One grid's results are another's samples.
printf '4@2\nx@3\n12@4\n' > expected
"$PROGRAM" run double.grid in --ticks | expect_exit 0 "$PROGRAM" run double.grid --ticks
diff expected out

# Neither the results nor the report can be lost to a full disk unnoticed.
expect_exit 2 sh -c '"$PROGRAM" run double.grid in > /dev/full'
expect_exit 2 sh -c '"$PROGRAM" run double.grid in 2> /dev/full'

expect_exit 2 "$PROGRAM" run missing
expect_text err 'no such file or folder'

expect_exit 0 "$PROGRAM" --help
expect_text out usage

# No help can be lost unnoticed, for any command that's listed, however it's asked for.
commands=$(sed -n 's/^  \([a-z][a-z-]*\) .*/\1/p' out)
[ -n "$commands" ]
for command in '' $commands; do
  for request in "$command --help" "$command -h" "help $command"; do
    expect_exit 0 "$PROGRAM" $request
    expect_text out "usage: grid $command"
    expect_exit 2 sh -c '"$PROGRAM" "$@" > /dev/full' sh $request
    expect_text err 'standard output'
  done
done
