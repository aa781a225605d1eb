#!/usr/bin/env python3
"""Checks that the built program reads real files, and gives its output and exit code."""
from harness import expect

expect(
    "a file",
    "derive types",
    "record Pair<A, B> { first: A, second: B }\n",
    has=".second = round(size(A), align(B))",
)
expect("a missing file", "derive missing", code=2, message=r".*no such file or folder\n")
expect("help", "--help", has="usage")
