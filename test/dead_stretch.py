#!/usr/bin/env python3
"""Gets through a long dead stretch with a map, on real threads, and measures what that costs."""
import os
import pathlib
import subprocess
import time

GIB, TIB = 1 << 30, 1 << 40
LENGTH = 2 * GIB
PASSES = [("", None), ("--retry", "bad"), ("--reread 0..1T", "bad"), ("--reread 0..1T", "good")]
map_file = pathlib.Path("map")


def start(length, options, recorded_as=None):
    """All of the source is unreadable. An earlier run may have recorded it as good or bad."""
    for name in ["in", "out"]:
        with open(name, "wb") as file:
            file.truncate(length)
    ranges = f"0..{length} {recorded_as}\n" if recorded_as else ""
    map_file.write_text(f"length {length}\n{ranges}")
    command = [os.environ["PROGRAM"], "in", "out", "--bad", f"0..{length}", *options.split()]
    return subprocess.Popen(command, stdout=subprocess.DEVNULL)


def cost(options, recorded_as=None):
    """Returns the seconds in the program's own code, and the peak memory in MiB."""
    _, status, usage = os.wait4(start(LENGTH, options, recorded_as).pid, 0)
    assert os.waitstatus_to_exitcode(status) == 1
    return usage.ru_utime, usage.ru_maxrss / 1024


def costs_about_the_same():
    for sizes in ["", "--source-block 512", "--source-block 4M", "--dest-latency 1us"]:
        plain = cost(sizes)
        for options, recorded_as in PASSES:
            seconds, mib = cost(f"--map map {sizes} {options}", recorded_as)
            case = (sizes, options, recorded_as, seconds, mib, plain)
            assert seconds < 2 * plain[0] + 1 and mib < plain[1] + 16, case
            kind = "good" if recorded_as == "good" else "bad"
            assert map_file.read_text().splitlines()[2:] == [f"0..{LENGTH} {kind}"], case


def saves_keep_up():
    """Large sectors are given up far faster than the destination could be read back."""
    for sizes, (options, recorded_as) in [("--source-sector 256K", PASSES[0]), ("", PASSES[1])]:
        with start(8 * TIB, f"--map map {sizes} {options}", recorded_as) as process:
            saves, deadline = set(), time.monotonic() + 10
            while len(saves) < 7 and time.monotonic() < deadline:
                saves.add(map_file.stat().st_mtime_ns)
                time.sleep(0.02)
            process.kill()
        assert len(saves) == 7, (sizes, options, saves)


costs_about_the_same()
saves_keep_up()
