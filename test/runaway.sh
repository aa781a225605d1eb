#!/bin/sh
# Gives the built program, $PROGRAM, short files whose calculations would use up all memory.
set -eu

# Prints records R0 to RN, each of which has twice the steps of the one before.
chain() {
  echo 'record R0<T, U> { a: T, b: U, c: u8 }'
  for i in $(seq "$1"); do
    echo "record R$i<T, U> { x: R$((i - 1))<R$((i - 1))<T, U>, U> }"
  done
}

# Repeats a format for i from 1 to a count.
repeat() {
  awk -v count="$1" -v format="$2" 'BEGIN { for (i = 1; i <= count; i++) printf format, i, i }'
}

# Checks that a command prints only a message, which begins with this pattern. It takes about 2 s.
expect_too_long() {
  start=$1
  shift
  code=0
  timeout 30 "$PROGRAM" "$@" > out 2> err || code=$?
  if [ "$code" != 1 ] || [ -s out ] || ! grep -q "^offsets: $start .*too long" err; then
    echo "$*: exit code $code: $(cat err)"
    exit 1
  fi
}

chain 40 > forty
expect_too_long 'line [0-9]*, column 8: R[0-9]*' eval forty R0 1:1 1:1

{ chain 14; echo "record Deep<T, U> { x: $(repeat 900 'R14<')T$(repeat 900 ', U>') }"; } > deep
expect_too_long 'line 16, column 8: Deep' derive deep

# A shorter chain is still answered.
chain 12 > twelve
"$PROGRAM" eval twelve R12 6:2 4:4 > layout
printf 'record R12<T, U>\n  align = 4\n  .x = 0\n  size = 32776\n' | cmp - layout
