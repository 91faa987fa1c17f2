#!/usr/bin/env python3
"""Checks that there's no division in `write`, `width` or `stamp`, or in anything that they call.

It follows the calls in the machine code of probe/main.stet, and looks at each instruction and at
the source line that it came from. That's because this compiler turns `/ 10` into a multiplication,
which a build for another target might not. It reads the optimized build, which a press runs, and a
development build, which keeps what the optimizer could drop from just this caller.
"""

import linecache
import os
import platform
import re
import shutil
import subprocess
import sys
import tempfile

# Calls that aren't followed: those that end the program, which a write is proved not to need, and
# a development build's record of failures and loops.
RUNTIME = re.compile(r"runtime\.(panic|stack_overflow)|rt\.(stop_|raise_failure#|count_passes#)")

DIVIDING_INSTRUCTION = re.compile(r"(i?div[bwlq]?|v?div[sp][sdh])\s")
DIVIDING_SOURCE = re.compile(r"\s[/%]=?\s|[._](div|mod)[_(]")


def read_functions(program):
    """Returns each function's instructions and source lines, by its name."""
    listing = subprocess.check_output(["objdump", "-dl", "--no-show-raw-insn", program], text=True)
    functions = {}
    for line in listing.splitlines():
        if header := re.fullmatch(r"[0-9a-f]+ <(.+)>:", line):
            instructions, source_lines = functions.setdefault(header[1], ([], set()))
        elif source := re.match(r"(\./\S+\.stet):(\d+)", line):
            source_lines.add((source[1], int(source[2])))
        elif "\t" in line:
            instructions.append(line.split("\t", 1)[1])
    return functions


def reached_from(functions, start):
    """Lists each processor's copy of `start`, and all the functions that those can reach."""
    reached = [name for name in functions if name.startswith(f"main.{start}#")]
    if not reached:
        sys.exit(f"the probe has no function named {start}")

    for name in reached:
        for instruction in functions[name][0]:
            if re.match(r"callq?\s+\*", instruction):
                sys.exit(f"{name} calls through a pointer, which could hide a division")
            jump = re.fullmatch(r"(?:call|j)\w*\s+\w+ <(.+?)(?:\+0x\w+)?>", instruction)
            if jump and jump[1] not in reached and not RUNTIME.match(jump[1]):
                reached.append(jump[1])
    return reached


def find_divisions(functions, start):
    """Returns the instructions and the source lines that divide in a call of `start`."""
    in_machine_code, in_source = set(), set()
    for name in reached_from(functions, start):
        instructions, source_lines = functions[name]
        in_machine_code |= {f"{name}: {i}" for i in instructions if DIVIDING_INSTRUCTION.match(i)}
        for file, number in source_lines:
            # This is empty for std's files, which aren't in the project.
            code = linecache.getline(file, number).split("//")[0]
            if DIVIDING_SOURCE.search(code):
                in_source.add(f"{file}:{number}: {code.strip()}")
    return sorted(in_machine_code), sorted(in_source)


def main():
    if platform.machine() != "x86_64" or not shutil.which("objdump"):
        with open(os.environ.get("SKIP_FILE", "/dev/stderr"), "w") as reason:
            reason.write("this needs x86-64 and objdump\n")
        return

    for build, flags in [("optimized", []), ("development", ["--dev"])]:
        with tempfile.TemporaryDirectory() as folder:
            program = os.path.join(folder, "probe")
            subprocess.check_call(["stet", "build", *flags, "probe/main.stet", "-o", program])
            functions = read_functions(program)

        if not all(find_divisions(functions, "make_format")):
            sys.exit(f"the division in make_format wasn't found in the {build} build")
        for start in ["write_serial", "measure_serial", "stamp_sheet"]:
            in_machine_code, in_source = find_divisions(functions, start)
            if found := in_source + in_machine_code:
                sys.exit("\n  ".join([f"{start} divides in the {build} build:", *found]))


main()
