#!/usr/bin/env python3
"""Compares the printed formulas with a C compiler's layout of the same random declarations."""
import os
import random
import re
import shutil
import subprocess
import sys

if not shutil.which("cc"):
    with open(os.environ["SKIP_FILE"], "w") as skip:
        skip.write("there's no C compiler")
    sys.exit(0)

rng = random.Random(1)
SCALARS = {
    **{f"u{bits}": f"uint{bits}_t" for bits in (8, 16, 32, 64)},
    **{f"i{bits}": f"int{bits}_t" for bits in (8, 16, 32, 64)},
    "u128": "unsigned __int128",
    "i128": "__int128",
    "f32": "float",
    "f64": "double",
    "bool": "_Bool",
    "ptr": "void *",
}


def random_type(earlier, depth):
    """Returns a name, ("array", element, count) or ("record", number, first, second)."""
    choice = rng.randrange(6 if depth else 4)
    if choice == 4:
        return ("array", random_type(earlier, depth - 1), rng.randrange(5))
    if choice == 5 and earlier:
        arguments = [random_type(earlier, depth - 1) for _ in "AB"]
        return ("record", rng.randrange(min(earlier, 16)), *arguments)
    return rng.choice(["A", "B"] if choice < 2 else list(SCALARS))


def spell(kind):
    if kind[0] == "array":
        return f"[{spell(kind[1])}; {kind[2]}]"
    if kind[0] == "record":
        return f"R{kind[1]}<{spell(kind[2])}, {spell(kind[3])}>"
    return kind


def random_declaration(earlier):
    """Returns a keyword, a tag, and the fields of each variant. Only an enum has several."""
    keyword = rng.choice(["record", "record", "union", "enum"])
    count = rng.randrange(4) if keyword == "enum" else 1
    variants = [[random_type(earlier, 2) for _ in range(rng.randrange(6))] for _ in range(count)]
    return keyword, rng.choice(["u8", "u16", "u32", "u64"]), variants


def declare(n, keyword, tag, variants):
    bodies = [", ".join(f"f{i}: {spell(kind)}" for i, kind in enumerate(own)) for own in variants]
    if keyword != "enum":
        return f"{keyword} R{n}<A, B> {{ {bodies[0]} }}\n"
    spelled = (f"v{v} {{ {body} }}" for v, body in enumerate(bodies))
    return f"enum R{n}<A, B>: {tag} {{ {', '.join(spelled)} }}\n"


records = [random_declaration(n) for n in range(200)]
records += [("record", None, [["u8", scalar, "u8"]]) for scalar in SCALARS]
typedefs = {}


def typedef(before, after=""):
    return typedefs.setdefault((before, after), f"t{len(typedefs)}")


def c_type(kind, names):
    if kind[0] == "array":
        return typedef(c_type(kind[1], names), f"[{kind[2]}]")
    if kind[0] == "record":
        inner = dict(SCALARS, A=c_type(kind[2], names), B=c_type(kind[3], names))
        keyword, tag, variants = records[kind[1]]
        bodies = [" ".join(f"{c_type(field, inner)} f{i};" for i, field in enumerate(own)) for own in variants]
        if keyword == "enum":
            structs = (f"struct {{ {SCALARS[tag]} tag; {body} }} v{v};" for v, body in enumerate(bodies))
            return typedef(f"union {{ {' '.join(structs)} }}")
        return typedef(f"{'union' if keyword == 'union' else 'struct'} {{ {bodies[0]} }}")
    return names[kind]


def follow(listing, shapes):
    """Runs a calculation as Python, and returns its alignment, its offsets and its size."""
    known = {"round": lambda n, step: -(-n // step) * step}
    for name, (size, align) in shapes.items():
        known.update({f"size_{name}": size, f"align_{name}": align})
    results = []
    for line in listing.splitlines()[1:]:
        line = re.sub(r"(size|align)\((\w)\)", r"\1_\2", line.split("//")[0]).replace(".", "")
        name, formula = line.strip().split(" = ")
        known[name] = eval(formula, known)
        if not name.startswith("t"):
            results.append(known[name])
    return results


declarations = "".join(declare(n, *record) for n, record in enumerate(records))
output = subprocess.check_output([os.environ["PROGRAM"], "derive"], input=declarations, text=True)
listings = output.split("\n\n")
assert len(listings) == len(records)

assertions = []
for n, listing in enumerate(listings):
    for _ in range(20):
        aligns = {name: 1 << rng.randrange(7) for name in "AB"}
        shapes = {name: (align * rng.randrange(5), align) for name, align in aligns.items()}
        names = {
            name: typedef(f"struct {{ _Alignas({align}) char bytes[{size}]; }}")
            for name, (size, align) in shapes.items()
        }
        struct = c_type(("record", n, "A", "B"), names)
        keyword, _, variants = records[n]
        offsets = [
            f"offsetof({struct}, {f'v{v}.' if keyword == 'enum' else ''}f{i})"
            for v, own in enumerate(variants)
            for i in range(len(own))
        ]
        questions = [f"_Alignof({struct})", *offsets, f"sizeof({struct})"]
        answers = follow(listing, shapes)
        assert len(answers) == len(questions)
        for question, answer in zip(questions, answers):
            assertions.append(f'_Static_assert({question} == {answer}, "R{n} with {shapes}");')

with open("check.c", "w") as source:
    print("#include <stddef.h>\n#include <stdint.h>", file=source)
    for (before, after), name in typedefs.items():
        print(f"typedef {before} {name}{after};", file=source)
    print("\n".join(assertions), file=source)

# Empty structs and arrays are an extension that GCC and Clang both have.
subprocess.run(["cc", "-std=gnu11", "-fsyntax-only", "check.c"], check=True)
