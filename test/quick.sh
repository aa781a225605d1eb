#!/bin/sh
# Gives the built program, $PROGRAM, generated files that it has to answer within a few seconds.
set -eu

# No run needs more than a second or two of the processor's time.
ulimit -t 10

# Repeats a format for i from 0 to one less than a count.
repeat() {
  awk -v count="$1" -v format="$2" 'BEGIN { for (i = 0; i < count; i++) printf format, i, i }'
}

# Prints records R0 to RN, each of which has twice the steps of the one before.
chain() {
  echo 'record R0<T, U> { a: T, b: U, c: u8 }'
  for i in $(seq "$1"); do
    echo "record R$i<T, U> { x: R$((i - 1))<R$((i - 1))<T, U>, U> }"
  done
}

# Checks a command's exit code, and that the last lines that it prints are these, joined by "|".
expect_ending() {
  expected_code=$1
  printf '%s\n' "$2" | tr '|' '\n' > expected
  shift 2
  code=0
  "$PROGRAM" "$@" > out 2>&1 || code=$?
  if [ "$code" != "$expected_code" ] || ! tail -n "$(grep -c '' expected)" out | cmp -s - expected
  then
    echo "$1 $2: exit code $code: $(tail -n 5 out | cut -c -200)"
    exit 1
  fi
}

# An enum whose variants all hold another large enum.
for argument in T u32; do
  {
    echo "enum Op<T> { $(repeat 20000 'V%d([u8; %d], T),') }"
    echo "enum Message<T> { $(repeat 20000 "V%d(Op<$argument>),") }"
    echo 'record Top<T> { id: u8, message: Message<T> }'
    echo 'record Last { a: Top<u32> }'
  } > enums
  expect_ending 0 '  size = 20016  // constant' derive enums
  expect_ending 0 'record Top<T>|  align = 4|  .id = 0|  .message = 4|  size = 20016' \
    eval enums Top 4:4
done

# A record whose fields all have a long calculation.
{
  chain 15
  echo "record S { $(repeat 2000 'a%d: R15<u8, u16>,') }"
  echo 'record Top { s: S, last: u8 }'
} > fields
expect_ending 0 'record Top|  align = 2|  .s = 0|  .last = 262148000|  size = 262148002' \
  eval fields Top

# Records that are written in place, in one that has many parameters.
{
  echo 'record Small { a: u8 }'
  echo "record R<$(repeat 10000 'T%d,')> { $(repeat 10000 'a%d: { x: u8 },') }"
} > in_place
expect_ending 0 'record Small|  align = 1|  .a = 0|  size = 1' eval in_place Small

# A record that's too long, and has many parameters that it doesn't use.
{
  chain 14
  echo "record Deep<$(repeat 20000 'P%d,') T, U> { x: $(repeat 80 'R14<')T$(repeat 80 ', U>') }"
} > unused
too_long='makes the calculations too long: a file may take at most 2,000,000 steps'
expect_ending 1 "offsets: line 16, column 8: Deep $too_long" derive unused

# An enum with many parameters, whose variants all share one of them.
{
  echo 'enum Result<A, B> { Ok(A), Err(B) }'
  echo "enum Many<$(repeat 20000 'T%d,')> { $(repeat 20000 'V%d(Result<T%d, T0>),') }"
  echo "record Last { a: Many<$(repeat 20000 'u32,')> }"
} > parameters
expect_ending 0 '  size = 12  // constant' derive parameters
