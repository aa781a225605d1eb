#!/usr/bin/env python3
"""Checks that a large file of each shape gets the right answer, and doesn't use up the stack.
Nothing here is timed. That's for speed_deadlines.py and speed_growth.py."""
from harness import PAIR, expect, repeat


def expect_size(name, text, size, parameters=1):
    """Derives the file's formulas, and checks the size of its record R when each parameter is 8
    bytes, aligned to 4."""
    expect(name, "derive types", text)
    expect(name, "eval types R" + " 8:4" * parameters, ending=f"  size = {size}\n")


def check_long_records():
    wide = f"record R<T> {{ {repeat(500_000, 'a#: u16, b#: T,')} }}"
    expect_size("a million fields", wide, 6_000_000)

    terms = PAIR + f"record R<T> {{ {repeat(100_000, 'a#: Pair<[u8; #], T>,')} }}"
    expect_size("a sum of different terms, with no rounding between them", terms, 5_000_900_000)

    long = f"record Long<T> {{ {repeat(100_000, 'a#: u16, b#: T,')} }}\n"
    absorbed = long + "record R<T> { a: Long<T>, b: u64 }"
    expect_size("a chain of roundings that later ones make up for", absorbed, 1_200_008)

    slot = "record Slot<T> where align(T) <= 4, size(T) <= 1200000 { a: T }\n"
    snug = slot + long + "record R<T> where align(T) <= 4, size(T) <= 8 { a: Slot<Long<T>> }"
    expect_size("a long argument that only just meets a limit", snug, 1_200_000)


def check_nesting():
    nested = "record R0<T> { a: T }\n"
    nested += "".join(f"record R{i + 1}<T> {{ a: R{i}<T> }}\n" for i in range(100_000))
    nested += "record R<T> { a: R100000<T>, b: u8 }"
    expect_size("many records, each inside the next", nested, 12)

    deep = "record R<T> { a: " + "{ a: u8, b: " * 999 + "T" + " }" * 999 + " }"
    expect_size("the deepest type that's allowed", deep, 4004)

    # A sum of 131,072 doublings of one size, from the largest down, and then that size once more.
    bounds = "where align(X) == 1, align(T) == 1"
    sums = "record Twice0<T> where align(T) == 1 { a: [T; 2] }\n"
    sums += f"record Sum0<X, T> {bounds} {{ a: X, b: T }}\n"
    for i in range(17):
        sums += f"record Twice{i + 1}<T> where align(T) == 1 {{ a: Twice{i}<Twice{i}<T>> }}\n"
        sums += f"record Sum{i + 1}<X, T> {bounds} {{ a: Sum{i}<Sum{i}<X, Twice{i}<T>>, T> }}\n"
    sums += f"record R<X, T> {bounds} {{ a: Sum17<X, T>, b: T }}"
    expect("a very long sum", "eval types R 8:1 0:1", sums, ending="  size = 8\n")


def check_many_parameters():
    heading = f"record R<{repeat(5000, 'T#, ')}>"
    generic = f"{heading} {{ last: T4999, {repeat(4999, 'a#: T#,')} }}"
    expect_size("a field for each parameter", generic, 40_000, parameters=5000)

    limits = "".join(repeat(5000, f"size(T#) <= {limit},") for limit in range(404, 4, -4))
    alignments = repeat(5000, "align(T#) <= 4,")
    limited = f"{heading} where {limits} {alignments} unpadded(T0) {{ a: T0, b: T4999 }}"
    expect_size("a hundred limits on each size", limited, 16, parameters=5000)

    # The alignments overlap at every field, and are then outgrown by a constant.
    fields = f"first: u16, {repeat(3000, 'a#: Pair<T0, T#>,')} last: u128"
    overlapping = PAIR + f"record R<{repeat(3001, 'T#, ')}> {{ {fields} }}"
    expect_size("overlapping alignments", overlapping, 48_032, parameters=3001)


def check_unions_and_enums():
    expect_size("all the variants that fit a u16", f"enum R<T> {{ {repeat(65536, 'V#,')} }}", 2)
    expect_size("one variant more", f"enum R<T> {{ {repeat(65537, 'V#,')} }}", 4)

    variants = f"enum R<T> {{ {repeat(60_000, 'V#([u8; #], T),')} }}"
    expect_size("variants whose sizes all have to be compared", variants, 60_012)

    members = f"union Long<S, T, U> {{ first: S, {repeat(60_000, 'a#: [T; #],')} last: U }}\n"
    members += "union R<T> { a: Long<T, T, T>, b: Long<u8, T, u64>, c: T }"
    expect_size("a long union, with arguments that repeat one of its parts", members, 479_992)


check_long_records()
check_nesting()
check_many_parameters()
check_unions_and_enums()
