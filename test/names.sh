#!/bin/sh
# Gives the built program, $PROGRAM, a very long name and many fields. Its time should go by the
# length of the input, and not by the product of the two.
set -eu

long=$(head -c 8000000 /dev/zero | tr '\0' x)
awk 'BEGIN { for (i = 1; i <= 200000; i++) printf "a%d: u8,\n", i }' > fields

# Derives the formulas for the fields between two pieces of text. It takes about a second.
expect_quick() {
  { echo "$2"; cat fields; echo "$3"; } > input
  timeout 30 "$PROGRAM" derive input > formulas || { echo "$1: exit code $?"; exit 1; }
  grep -qx '  .a200000 = 199999  // constant' formulas || { echo "$1: wrong offset"; exit 1; }
}

expect_quick "a record's name" "record $long {" "}"
expect_quick "the name of a record in place" "record R { $long: {" "} }"
expect_quick "a field's name" "record R { $long: [u8; 0]," "}"
expect_quick "a parameter's name" "record R<$long> {" "}"
expect_quick "a type's name" "type $long: size 0, align 1 record R { b: $long," "}"

# Nor should it go by an enum's name times its variants, or by a variant's name times its fields
# when they aren't printed.
{ echo "enum $long {"; sed 's/: u8/(u8)/' fields; echo "} enum E { $long {"; cat fields; } > input
echo '} } record R { a: E }' >> input
timeout 30 "$PROGRAM" eval input R > layout || { echo "enums: exit code $?"; exit 1; }
grep -qx '  size = 200001' layout || { echo "enums: wrong size"; exit 1; }
