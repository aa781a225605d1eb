"""What the scripts share: ways to generate a file, and one way to run the built program, $PROGRAM.
Each script starts in an empty folder. This file has no #!, so it isn't run as one."""
import dataclasses
import os
import re
import resource
import subprocess
import sys

PAIR = "record Pair<A, B> { a: A, b: B }\n"


def repeat(count, pattern, start=0):
    """Returns `count` copies of the pattern. Each # is the number of its copy, from `start` up."""
    return "".join(pattern.replace("#", str(i)) for i in range(start, start + count))


def chain(last, first="record R0<T, U> { a: T, b: U, c: u8 }", form="record", bounds=""):
    """Returns R0 to R{last}, a line for each. Each has twice the steps of the one before."""
    return f"{first}\n" + "".join(
        f"{form} R{i}<T, U> {bounds} {{ x: R{i - 1}<R{i - 1}<T, U>, U> }}\n"
        for i in range(1, last + 1)
    )


@dataclasses.dataclass
class Outcome:
    code: int  # negative if a signal ended the program, as it does at a limit on time
    out: str
    err: str
    cpu_seconds: float


def run(command, text=None, cpu_limit=None, clock_limit=None):
    """Runs a command such as "eval types R 8:4", with the text in the file `types`. The limits are
    in seconds, of the processor's time and of the clock's."""
    if text is not None:
        with open("types", "w") as file:
            file.write(text)

    def set_limits():
        if cpu_limit:
            resource.setrlimit(resource.RLIMIT_CPU, (cpu_limit, cpu_limit))

    before = children_cpu_seconds()
    done = subprocess.run(
        [os.environ["PROGRAM"], *command.split()],
        capture_output=True,
        text=True,
        preexec_fn=set_limits,
        timeout=clock_limit,
    )
    return Outcome(done.returncode, done.stdout, done.stderr, children_cpu_seconds() - before)


def children_cpu_seconds():
    usage = resource.getrusage(resource.RUSAGE_CHILDREN)
    return usage.ru_utime + usage.ru_stime


def expect(name, command, text=None, *, code=0, has="", ending="", message="", **limits):
    """Runs a command, and returns its output. That has to contain `has`, and `ending` has to be its
    last lines. All of standard error has to match the pattern `message`, and a command that fails
    may print nothing else."""
    outcome = run(command, text, **limits)
    check(name, outcome.code == code, f"exit code {outcome.code}: {outcome.err[:200]}")
    check(name, re.fullmatch(message, outcome.err), f"the message is {outcome.err[:200]!r}")

    is_right = has in outcome.out and f"\n{outcome.out}".endswith(f"\n{ending}")
    check(name, is_right, f"the output ends with {outcome.out[-200:]!r}")
    check(name, code == 0 or not outcome.out, "it failed, but printed some output")
    return outcome.out


def check(name, condition, problem):
    """Ends the script unless the condition holds."""
    if not condition:
        sys.exit(f"{name}: {problem}")
