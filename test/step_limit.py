#!/usr/bin/env python3
"""Checks the limit on steps, with short files whose calculations would use up all memory."""
from harness import chain, check, expect, repeat


def expect_too_long(name, text, place, command="derive types"):
    """`place` is a pattern for the position and the record that the message names. Each refusal
    takes about a second."""
    message = f"offsets: {place} .*too long.*\n"
    expect(name, command, text, code=1, message=message, clock_limit=30)


def check_nesting():
    expect_too_long("a long chain", chain(40), r"line \d+, column 8: R\d+", "eval types R0 1:1 1:1")

    nest = "R14<" * 900 + "T" + ", U>" * 900
    deep = chain(14) + f"record Deep<T, U> {{ x: {nest} }}"
    expect_too_long("one deep type", deep, "line 16, column 8: Deep")

    unused = chain(14) + f"record Tag<T> {{}}\nrecord S<T, U> {{ x: Tag<{nest}> }}"
    expect_too_long("steps that no result uses", unused, "line 17, column 8: S")

    layout = expect("a shorter chain", "eval types R12 6:2 4:4", chain(12))
    expected = "record R12<T, U>\n  align = 4\n  .x = 0\n  size = 32776\n"
    check("a shorter chain", layout == expected, layout)


def check_spread_steps():
    """The steps may be spread over records or fields, be in a record that's written in place, or
    come from arrays alone."""
    records = chain(14) + repeat(2000, "record S#<T, U> { x: R14<T, U> }\n")
    expect_too_long("many records", records, r"line \d+, column 8: S\d+")

    fields = repeat(2000, "x#: R14<[T; #], U>, ", start=1)
    wide = chain(14) + f"record S<T, U> {{ {fields} }}"
    expect_too_long("many fields", wide, "line 16, column 8: S")

    in_place = chain(14) + f"record S<T, U> {{ a: {{ {fields} }} }}"
    expect_too_long("a record in place", in_place, r"line 16, column 21: S\.a")

    arrays = repeat(50000, "x#: [[T; #]; 9223372036854775807], ", start=1)
    expect_too_long("arrays", f"record S<T> {{ {arrays} }}", "line 1, column 8: S")


def check_unions_and_enums():
    for first in ["enum R0<T, U> { A(T), B(U) }", "union R0<T, U> { a: U, b: { a: T, b: u8 } }"]:
        expect_too_long(first, chain(40, first, form="union"), r"line \d+, column 7: R\d+")

    variants = repeat(2000, "V#(R14<[T; #], U>), ", start=1)
    enum = chain(14) + f"enum S<T, U> {{ {variants} }}"
    expect_too_long("many variants", enum, "line 16, column 6: S")

    # Each maximum is a part of the next, and is also used by itself. They can't all be taken apart.
    bounds = "where align(T) == 1, align(U) == 1"
    first = f"union R0<T, U> {bounds} {{ a: T, b: {{ a: T, {repeat(20, 'a#: U, b#: u8, ')} }} }}"
    maximums = chain(40, first, bounds=bounds)
    expect_too_long("nested maximums", maximums, r"line \d+, column 8: R\d+")


def check_exact_limit():
    """README.md's limit is exact. Dn takes 2^n steps, and each En makes up one bit of the rest."""
    limit = 2_000_000
    rest = limit - sum(1 << i for i in range(20))
    full = "record D0<T> { a: [T; 2] }\n"
    full += "".join(f"record D{i}<T> {{ a: D{i - 1}<D{i - 1}<T>> }}\n" for i in range(1, 20))
    full += "".join(f"record E{i}<T> {{ a: D{i}<T> }}\n" for i in range(20) if rest >> i & 1)
    steps = expect("a full file", "derive types", full).count("+")
    check("a full file", steps == limit, f"{steps} steps")

    over = full + "record Last<T> { a: T, b: T }\n"
    place = f"line {len(over.splitlines())}, column 8: Last"
    expect_too_long("one step more", over, place)
    expect_too_long("one step more, before a mistake", over + "record Later { a: nope }\n", place)


check_nesting()
check_spread_steps()
check_unions_and_enums()
check_exact_limit()
