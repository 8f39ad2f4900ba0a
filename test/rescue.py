#!/usr/bin/env python3
"""Tries rescues with a map on real files, with real holes, real kills and real time."""
import os
import pathlib
import subprocess

KIB, MIB = 1 << 10, 1 << 20
source, dest, map_file = map(pathlib.Path, ["in", "out", "map"])


def command(options):
    return [os.environ["PROGRAM"], "in", "out", "--map", "map", *options.split()]


def rescue(options="", exit_code=0):
    done = subprocess.run(command(options), capture_output=True, text=True, timeout=300)
    assert done.returncode == exit_code, done
    return done.stdout


def start_with(contents):
    source.write_bytes(contents)
    dest.unlink(missing_ok=True)
    map_file.unlink(missing_ok=True)


def disk_kib():
    return dest.stat().st_blocks // 2


def old_holes_stay():
    """The first pass leaves 4K holes, and the second writes 1M blocks that have those in them."""
    contents = (b"x" * 8 * KIB + bytes(1016 * KIB)) * 8
    spots = " ".join(f"--bad {n}M..{n * MIB + 1}" for n in range(8))
    for options, is_sparse in [("", True), ("--no-holes", False)]:
        start_with(contents)
        rescue(f"--dest-block 4K {spots} --bad 100K..900K", exit_code=1)
        report = rescue(f"--dest-block 1M --retry --bad 100K..800K {options}", exit_code=1)
        assert "8 writes, 0 holes" in report and dest.read_bytes() == contents, report
        assert disk_kib() < 512 if is_sparse else disk_kib() >= 8 * KIB


old_holes_stay()
