#!/usr/bin/env python3
"""Checks that the time doesn't go by the product of two things in a file. Each file is compared
with smaller ones, so the speed of the machine doesn't matter. Add a whole kind of file here. One
particular file, with its answer, belongs in speed_deadlines.py."""
import itertools
import math
import sys

from harness import PAIR, repeat, run


def seconds(text, limit=60):
    """Returns the processor's time for a file, which is all worked out but isn't listed."""
    outcome = run("eval types Small", text + "\nrecord Small { a: u8 }", cpu_limit=limit)
    return outcome.cpu_seconds if outcome.code == 0 else math.inf


failures = []


def compare_times(name, text, smaller, times=4):
    """The file may take a few times as long as the smaller ones do between them."""
    allowed = times * sum(seconds(other) for other in smaller) + 0.5
    if not seconds(text, math.ceil(allowed)) <= allowed < math.inf:
        failures.append(f"{name}: no answer within {allowed:.1f} s")


def declare(form, heading, count, kind):
    """Returns a record, a union or an enum with this many members of a type."""
    member = f"V#({kind})," if form == "enum" else f"a#: {kind},"
    return f"{form} {heading} {{ {repeat(count, member)} }}\n"


FORMS = ["record", "union", "enum"]


def check_repeated_uses():
    """A long calculation costs its length once, however often it's used with the same arguments."""
    places = itertools.cycle(["@", "[@; 2]", "Pair<u8, @>", "Long<@>"])
    for inner in FORMS:
        long = PAIR + declare(inner, "Long<T>", 5000, "Pair<[u8; #], T>")
        for outer, argument in itertools.product(FORMS, ["T", "u32", "Pair<T, [u16; 3]>"]):
            kind = next(places).replace("@", f"Long<{argument}>")
            compare_times(
                f"{outer} of {inner} {kind}",
                long + declare(outer, "R<T>", 5000, kind),
                [long + declare(outer, "R<T>", 1, kind), declare(outer, "R<T>", 5000, "T")],
            )

        # Arguments that are all known are the same in every record.
        for spread in ["record R# { a: Long<u32> }", "enum R#<T> { A(T, { a: Long<[u8; 3]> }) }"]:
            compare_times(
                f"{inner} in each {spread}",
                long + repeat(5000, spread),
                [long, "record Long<T> { a: T }" + repeat(5000, spread)],
            )


def check_records_in_place():
    """A record that's written in place costs the same, however long the heading around it is."""
    name = "x" * 200_000
    many = repeat(3000, "P#, ")
    starts = {
        "parameters": f"record R<{many}T> {{ @ }}",
        "bounds": f"union R<{many}T> where {repeat(3000, 'align(P#) <= 8, ')}unpadded(T) {{ @ }}",
        "an enum's parameters": f"enum R<{many}T> {{ V {{ @ }} }}",
        "a parameter's name": f"record R<{name}, T> {{ @ }}",
        "a record's name": f"record {name}<T> {{ @ }}",
        "a variant's name": f"enum R<T> {{ {name} {{ @ }} }}",
        "a field's name": f"record R<T> {{ {name}: {{ @ }} }}",
    }
    fields = repeat(3000, "a#: { x: u8 }, b#: [union { x: T, y: { z: T } }; 2], c#: {},")
    for what, start in starts.items():
        compare_times(
            f"records in place, with {what}",
            start.replace("@", fields),
            [start.replace("@", ""), f"record R<T> {{ {fields} }}"],
        )


def check_other_parameters():
    """A step costs nothing for the parameters that it doesn't depend on."""
    many = repeat(20000, "P#, ")
    headings = {
        "before": f"R<{many}T, U>",
        "between": f"R<T, {many}U>",
        "after": f"R<T, U, {many}>",
        "with bounds": f"R<{many}T, U> where {repeat(20000, 'align(P#) == 1, ')}align(U) >= 2",
    }
    for form, (where, heading) in itertools.product(FORMS, headings.items()):
        kind = "Pair<[T; #], Pair<u16, U>>"
        compare_times(
            f"{form} with other parameters {where}",
            PAIR + declare(form, heading, 10000, kind),
            [declare(form, heading, 0, ""), PAIR + declare(form, "R<T, U>", 10000, kind)],
        )


def check_wide_alignments():
    """A member doesn't pay for each parameter that the alignment so far is the maximum of."""
    names = repeat(20000, "T#, ")
    headings = {
        "no bounds": f"R<{names}>",
        "bounds": f"R<{names}> where {repeat(20000, 'align(T#) <= 16, ')}align(T0) >= 4",
    }
    kinds = ["T#", "Pair<T#, T0>", "Pair<T19999, T#>", "Pair<u32, T#>"]
    for form, (which, heading), kind in itertools.product(FORMS, headings.items(), kinds):
        compare_times(
            f"{form} of {kind}, with {which}",
            PAIR + declare(form, heading, 20000, kind),
            [PAIR + declare(form, heading, 20000, kind.replace("T#", "[T1; #]"))],
            times=10,  # Each maximum still has a bit for each of its parameters.
        )


check_repeated_uses()
check_records_in_place()
check_other_parameters()
check_wide_alignments()
sys.exit("\n".join(failures) or None)
