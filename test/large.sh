#!/bin/sh
# Runs large inputs of each shape through the built program, $PROGRAM.
set -eu

# Derives the file's formulas, and checks the size of its record R when T is 8 bytes, aligned to 4.
expect_size() {
  "$PROGRAM" derive "$1" > formulas
  "$PROGRAM" eval "$1" R ${3:-8:4} > layout
  [ "$(tail -n 1 layout)" = "  size = $2" ] || { echo "$1: $(tail -n 1 layout), not $2"; exit 1; }
}

# Repeats a format for i from 1 to a count, with i and then i - 1 for its numbers.
repeat() {
  awk -v count="$1" -v format="$2" 'BEGIN { for (i = 1; i <= count; i++) printf format, i, i - 1 }'
}

# A million fields.
{ echo 'record R<T> {'; repeat 500000 'a%d: u16, b%d: T,\n'; echo '}'; } > wide
expect_size wide 6000000

# A hundred thousand records, each inside the next.
{
  echo 'record R0<T> { a: T }'
  repeat 100000 'record R%d<T> { a: R%d<T> }\n'
  echo 'record R<T> { a: R100000<T>, b: u8 }'
} > chain
expect_size chain 12

# Five thousand parameters.
{ echo "record R<$(repeat 5000 'T%d, ')> {"; repeat 5000 'a%d: T%d,\n' | sed 's/T0,/T5000,/'; echo '}'; } > generic
expect_size generic 40000 "$(repeat 5000 '8:4 ')"

# Alignments that overlap at every field, and are then outgrown by a constant.
{
  echo 'record Pair<A, B> { a: A, b: B }'
  echo "record R<T0, $(repeat 3000 'T%d, ')> { first: u16,"
  repeat 3000 'a%d: Pair<T0, T%d>,\n'
  echo 'last: u128 }'
} > overlapping
expect_size overlapping 48032 "$(repeat 3001 '8:4 ')"

# A nested record with a long chain of roundings that later ones make up for.
{
  echo 'record Long<T> {'
  repeat 100000 'a%d: u16, b%d: T,\n'
  echo '} record R<T> { a: Long<T>, b: u64 }'
} > absorbed
expect_size absorbed 1200008

# The deepest type that's allowed.
{ echo "record R<T> { a: $(repeat 999 '{ a: u8, b: ') T $(repeat 999 '}') }"; } > deep
expect_size deep 4004

# A sum of a hundred thousand different terms, with no rounding between them.
{
  echo 'record Pair<A, B> { a: A, b: B } record R<T> {'
  repeat 100000 'a%d: Pair<[u8; %d], T>,\n'
  echo '}'
} > terms
expect_size terms 5000900000

# Enums with as many variants as a u16 can number, and one more.
{ echo 'enum R<T> {'; repeat 65536 'V%d_%d,\n'; echo '}'; } > plain
expect_size plain 2
{ echo 'enum R<T> {'; repeat 65537 'V%d_%d,\n'; echo '}'; } > plain
expect_size plain 4

# Sixty thousand variants whose sizes all have to be compared.
{ echo 'enum R<T> {'; repeat 60000 'V%d([u8; %d], T),\n'; echo '}'; } > variants
expect_size variants 60012

# The same in a union that's used by others, with arguments that repeat one of its parts.
{
  echo 'union Long<S, T, U> { first: S,'
  repeat 60000 'a%d: [T; %d],\n'
  echo 'last: U } union R<T> { a: Long<T, T, T>, b: Long<u8, T, u64>, c: T }'
} > members
expect_size members 479992

# Five thousand parameters with a hundred limits each, and then their alignments.
{
  echo "record R<$(repeat 5000 'T%d, ')> where"
  for limit in $(seq 404 -4 8); do repeat 5000 "size(T%d) <= $limit,\n"; done
  repeat 5000 'align(T%d) <= 4,\n'
  echo 'unpadded(T1) { a: T1, b: T5000 }'
} > limits
expect_size limits 16 "$(repeat 5000 '8:4 ')"

# An argument of two hundred thousand fields, which only just meets a limit.
{
  echo 'record Slot<T> where align(T) <= 4, size(T) <= 1200000 { a: T } record Long<T> {'
  repeat 100000 'a%d: u16, b%d: T,\n'
  echo '} record R<T> where align(T) <= 4, size(T) <= 8 { a: Slot<Long<T>> }'
} > snug
expect_size snug 1200000
