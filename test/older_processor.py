#!/usr/bin/env python3
"""Runs the checks of optimized.sh as an x86-64 processor without AVX2 would.

A build has a second copy of its code for those, and picks one when it starts. So this changes a
temporary build to find none of the newer features in the processor.
"""

import os
import platform
import re
import shutil
import subprocess
import sys
import tempfile

# The runtime's function that asks what the processor has, and the older copy of the shuffles.
FIND_FEATURES = r"find_level"
OLDER_SHUFFLES = r"shuffled\.Pattern\.write#\w+_v2"

RETURN_ZERO = bytes.fromhex("31c0 c3")  # xor eax, eax; ret
EXIT_WITH_42 = bytes.fromhex("bf2a000000 b8e7000000 0f05")  # exit_group(42)


def overwrite(program, name, code):
    """Puts `code` at the start of the function whose name matches."""
    listing = subprocess.check_output(["objdump", "-dF", program], text=True)
    header = re.search(rf"^\w+ <{name}> \(File Offset: (\w+)\):$", listing, re.MULTILINE)
    if not header:
        sys.exit(f"the build has no function that matches {name}")

    with open(program, "r+b") as file:
        file.seek(int(header[1], 16))
        file.write(code)


def main():
    if sys.platform != "linux" or platform.machine() != "x86_64" or not shutil.which("objdump"):
        with open(os.environ.get("SKIP_FILE", "/dev/stderr"), "w") as reason:
            reason.write("this needs Linux on x86-64, and objdump\n")
        return

    for name in ["long_roll", "reprints", "long_job"]:
        with tempfile.TemporaryDirectory() as folder:
            program = os.path.join(folder, name)
            subprocess.check_call(["stet", "build", f"test/{name}.stet", "-o", program])
            overwrite(program, FIND_FEATURES, RETURN_ZERO)
            subprocess.check_call([program])

            # That only counts if it ran the older copy, so it has to reach an exit put there.
            overwrite(program, OLDER_SHUFFLES, EXIT_WITH_42)
            if subprocess.call([program]) != 42:
                sys.exit(f"{name} didn't run the copy for older processors")


main()
