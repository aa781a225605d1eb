#!/bin/sh
# Gives the built program, $PROGRAM, short files whose calculations would use up all memory.
set -eu

# Prints records R0 to RN, each of which has twice the steps of the one before.
chain() {
  echo 'record R0<T, U> { a: T, b: U, c: u8 }'
  for i in $(seq "$1"); do
    echo "record R$i<T, U> { x: R$((i - 1))<R$((i - 1))<T, U>, U> }"
  done
}

# Repeats a format for i from 1 to a count.
repeat() {
  awk -v count="$1" -v format="$2" 'BEGIN { for (i = 1; i <= count; i++) printf format, i, i }'
}

# Checks that a command prints only a message, which begins with this pattern. It takes about 1 s.
expect_too_long() {
  start=$1
  shift
  code=0
  timeout 30 "$PROGRAM" "$@" > out 2> err || code=$?
  if [ "$code" != 1 ] || [ -s out ] || ! grep -q "^offsets: $start .*too long" err; then
    echo "$*: exit code $code: $(cat err)"
    exit 1
  fi
}

chain 40 > forty
expect_too_long 'line [0-9]*, column 8: R[0-9]*' eval forty R0 1:1 1:1

nest="$(repeat 900 'R14<')T$(repeat 900 ', U>')"
{ chain 14; echo "record Deep<T, U> { x: $nest }"; } > deep
expect_too_long 'line 16, column 8: Deep' derive deep

# The steps may be spread over records or fields, be in a record that's written in place, be of no
# use to any result, or come from arrays alone.
{ chain 14; repeat 2000 'record S%d<T, U> { x: R14<T, U> }\n'; } > records
expect_too_long 'line [0-9]*, column 8: S[0-9]*' derive records

fields=$(repeat 2000 'x%d: R14<[T; %d], U>, ')
{ chain 14; echo "record S<T, U> { $fields }"; } > fields
expect_too_long 'line 16, column 8: S' derive fields

{ chain 14; echo "record S<T, U> { a: { $fields } }"; } > in_place
expect_too_long 'line 16, column 21: S.a' derive in_place

{ chain 14; echo 'record Tag<T> {}'; echo "record S<T, U> { x: Tag<$nest> }"; } > unused
expect_too_long 'line 17, column 8: S' derive unused

echo "record S<T> { $(repeat 50000 'x%d: [[T; %d]; 9223372036854775807], ') }" > arrays
expect_too_long 'line 1, column 8: S' derive arrays

# Unions and enums have the same limit.
for start in 'enum R0<T, U> { A(T), B(U) }' 'union R0<T, U> { a: U, b: { a: T, b: u8 } }'; do
  { echo "$start"; chain 40 | tail -n +2 | sed 's/^record/union/'; } > shared
  expect_too_long 'line [0-9]*, column 7: R[0-9]*' derive shared
done

{ chain 14; echo "enum S<T, U> { $(repeat 2000 'V%d(R14<[T; %d], U>), ') }"; } > variants
expect_too_long 'line 16, column 6: S' derive variants

# Here each maximum is a part of the next, and is also used by itself. They can't all be taken apart.
bounds='where align(T) == 1, align(U) == 1'
{
  echo "union R0<T, U> $bounds { a: T, b: { a: T, $(repeat 20 'a%d: U, b%d: u8, ') } }"
  chain 40 | tail -n +2 | sed "s/{/$bounds {/"
} > maximums
expect_too_long 'line [0-9]*, column 8: R[0-9]*' derive maximums

# A shorter chain is still answered.
chain 12 > twelve
"$PROGRAM" eval twelve R12 6:2 4:4 > layout
printf 'record R12<T, U>\n  align = 4\n  .x = 0\n  size = 32776\n' | cmp - layout

# README.md's limit is exact. Dn takes 2^n steps, and each En makes up one bit of the remainder.
left=$((2000000 - 1))
{
  echo 'record D0<T> { a: [T; 2] }'
  for i in $(seq 19); do
    echo "record D$i<T> { a: D$((i - 1))<D$((i - 1))<T>> }"
    left=$((left - (1 << i)))
  done
  for i in $(seq 0 19); do
    [ $((left >> i & 1)) = 0 ] || echo "record E$i<T> { a: D$i<T> }"
  done
} > full
"$PROGRAM" derive full > formulas
count=$(tr -cd + < formulas | wc -c)
[ "$count" -eq 2000000 ] || { echo "full: $count steps"; exit 1; }

{ cat full; echo 'record Last<T> { a: T, b: T }'; } > over
expect_too_long "line $(grep -c '' over), column 8: Last" derive over

# It's still the first mistake if a later declaration can't be read.
{ cat over; echo 'record Later { a: nope }'; } > later
expect_too_long "line $(grep -c '' over), column 8: Last" derive later
