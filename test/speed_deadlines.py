#!/usr/bin/env python3
"""Checks that particular files get the right answer within a fixed time. Add a file here if it was
once slow. To check that a whole kind of file stays quick, add to speed_growth.py."""
import functools

from harness import chain, expect, repeat

# None of these needs more than a second or two of the processor's time.
expect_quickly = functools.partial(expect, cpu_limit=10, clock_limit=30)


def check_repeated_uses():
    for argument in ["T", "u32"]:
        name = f"an enum whose variants all hold another large enum, of {argument}"
        enums = f"""
            enum Op<T> {{ {repeat(20000, "V#([u8; #], T),")} }}
            enum Message<T> {{ {repeat(20000, f"V#(Op<{argument}>),")} }}
            record Top<T> {{ id: u8, message: Message<T> }}
            record Last {{ a: Top<u32> }}
            """
        expect_quickly(name, "derive types", enums, ending="  size = 20016  // constant\n")

        top = "record Top<T>\n  align = 4\n  .id = 0\n  .message = 4\n  size = 20016\n"
        expect_quickly(name, "eval types Top 4:4", enums, ending=top)

    fields = chain(15) + f"record S {{ {repeat(2000, 'a#: R15<u8, u16>,')} }}\n"
    fields += "record Top { s: S, last: u8 }"
    top = "record Top\n  align = 2\n  .s = 0\n  .last = 262148000\n  size = 262148002\n"
    expect_quickly("fields that all have a long calculation", "eval types Top", fields, ending=top)


def check_many_parameters():
    in_place = "record Small { a: u8 }\n"
    in_place += f"record R<{repeat(10000, 'T#,')}> {{ {repeat(10000, 'a#: { x: u8 },')} }}"
    small = "record Small\n  align = 1\n  .a = 0\n  size = 1\n"
    expect_quickly("many records in place", "eval types Small", in_place, ending=small)

    nest = "R14<" * 80 + "T" + ", U>" * 80
    expect_quickly(
        "a record that's too long, and doesn't use its parameters",
        "derive types",
        chain(14) + f"record Deep<{repeat(20000, 'P#,')} T, U> {{ x: {nest} }}",
        code=1,
        message="offsets: line 16, column 8: Deep makes the calculations too long: "
        "a file may take at most 2,000,000 steps\n",
    )

    shared = f"""
        enum Result<A, B> {{ Ok(A), Err(B) }}
        enum Many<{repeat(20000, "T#,")}> {{ {repeat(20000, "V#(Result<T#, T0>),")} }}
        record Last {{ a: Many<{"u32," * 20000}> }}
        """
    size = "  size = 12  // constant\n"
    expect_quickly("variants that all share one parameter", "derive types", shared, ending=size)


def check_long_names():
    """The time goes by the length of the input, and not by a name's length times the fields."""
    long = "x" * 8_000_000
    fields = repeat(200_000, "a#: u8,\n")
    texts = {
        "a record's name": f"record {long} {{ @ }}",
        "the name of a record in place": f"record R {{ {long}: {{ @ }} }}",
        "a field's name": f"record R {{ {long}: [u8; 0], @ }}",
        "a parameter's name": f"record R<{long}> {{ @ }}",
        "a type's name": f"type {long}: size 0, align 1 record R {{ b: {long}, @ }}",
    }
    last_field = "\n  .a199999 = 199999  // constant\n"
    for name, text in texts.items():
        expect_quickly(name, "derive types", text.replace("@", fields), has=last_field)

    # Nor does it go by an enum's name times its variants, or by a variant's name times its fields
    # when they aren't printed.
    enums = f"enum {long} {{ {repeat(200_000, 'a#(u8),')} }} enum E {{ {long} {{ {fields} }} }}"
    enums += " record R { a: E }"
    expect_quickly("the names in enums", "eval types R", enums, ending="  size = 200001\n")


check_repeated_uses()
check_many_parameters()
check_long_names()
