#!/usr/bin/env python3
"""Gets through a long dead stretch with a map, on real threads, and measures what that costs."""
import os
import pathlib
import subprocess

GIB = 1 << 30
LENGTH = 4 * GIB
map_file = pathlib.Path("map")


def start(length, options, recorded_as=None):
    """All of the source is unreadable. An earlier run may have recorded it as good or bad."""
    for name in ["in", "out"]:
        with open(name, "wb") as file:
            file.truncate(length)
    map_file.write_text(f"length {length}\n" + (f"0..{length} {recorded_as}" if recorded_as else ""))
    command = [os.environ["PROGRAM"], "in", "out", "--bad", f"0..{length}", *options.split()]
    return subprocess.Popen(command, stdout=subprocess.DEVNULL)


def cost(options, recorded_as=None):
    """Returns the seconds in the program's own code, and the peak memory in MiB."""
    _, status, usage = os.wait4(start(LENGTH, options, recorded_as).pid, 0)
    assert os.waitstatus_to_exitcode(status) == 1
    return usage.ru_utime, usage.ru_maxrss / 1024


def costs_about_the_same():
    plain_seconds, plain_mib = cost("")
    seconds, mib = cost("--map map")
    assert map_file.read_text().endswith(f"\n0..{LENGTH} bad\n")
    assert mib < plain_mib + 16 and seconds < 2 * plain_seconds + 1, (mib, seconds, plain_seconds)


costs_about_the_same()
