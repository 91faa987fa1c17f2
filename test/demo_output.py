#!/usr/bin/env python3
"""Checks that the built demo stops when its output is lost or closed, and waits for a slow reader."""

import os
import resource
import signal
import subprocess
import sys
import tempfile
import time

ENDLESS = ["--first", "1", "--count", "10000000000"]
COULD_NOT_WRITE = "The program couldn't write its standard output.\n"


def expect(command, found, expected):
    if found != expected:
        sys.exit(f"{' '.join(command[1:])} gave {found}, and not {expected}")


def limit_time():
    # It has a second of the processor's time, so a busy machine can't fail it.
    resource.setrlimit(resource.RLIMIT_CPU, (1, 1))


def expect_loss(command, output, room=None):
    def set_limits():
        limit_time()
        if room is not None:
            resource.setrlimit(resource.RLIMIT_FSIZE, (room, room))

    ended = subprocess.run(
        command, stdout=output, stderr=subprocess.PIPE, text=True, preexec_fn=set_limits, timeout=20
    )
    expect(command, (ended.returncode, ended.stderr), (101, COULD_NOT_WRITE))


def expect_quiet_stop_after_one_line(command):
    with subprocess.Popen(
        command, stdout=subprocess.PIPE, stderr=subprocess.PIPE, preexec_fn=limit_time
    ) as running:
        running.stdout.readline()
        running.stdout.close()
        said = running.stderr.read()

    # A shell reports this as 141.
    expect(command, (running.returncode, said), (-signal.SIGPIPE, b""))


def expect_lines_after_pause(command, lines):
    with subprocess.Popen(command, stdout=subprocess.PIPE) as running:
        time.sleep(3)
        printed = running.stdout.read()

    expect(command, (running.returncode, printed.count(b"\n")), (0, lines))


def main():
    if not os.path.exists("/dev/full"):
        with open(os.environ.get("SKIP_FILE", "/dev/stderr"), "w") as reason:
            reason.write("this needs /dev/full\n")
        return

    with tempfile.TemporaryDirectory() as folder, open("/dev/full", "wb") as full:
        demo = os.path.join(folder, "demo")
        subprocess.check_call(["stet", "build", "demo/main.stet", "-o", demo])
        for sheets in [[], ["--up", "8"], ["--up", "64", "--book", "25", "--void", "VOID"]]:
            expect_loss([demo, *sheets], full)
            expect_loss([demo, *ENDLESS, *sheets], full)

            # This one runs out of room partway through.
            with tempfile.TemporaryFile() as file:
                expect_loss([demo, *ENDLESS, *sheets], file, room=1_000_000)

            expect_quiet_stop_after_one_line([demo, *ENDLESS, *sheets])

        roll = [demo, "--first", "1", "--count", "100000"]
        expect_lines_after_pause(roll, 500_000)
        expect_lines_after_pause([*roll, "--up", "8"], 500_000 + 12_499)


main()
