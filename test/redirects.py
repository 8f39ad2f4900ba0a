#!/usr/bin/env python3
"""Sends standard output to each file, in each way, and under each kind of name.

The report may only go to a file of its own. Otherwise the copy is refused, and nothing changes.
"""
import itertools
import os
import pathlib
import subprocess

BEFORE = {"in": b"the source " * 100, "out": b"an old copy", "log": b""}


def contents():
    return {name: pathlib.Path(name).read_bytes() for name in BEFORE}


def reset():
    for name, data in BEFORE.items():
        pathlib.Path(name).write_bytes(data)


def check(source, dest, output, mode, is_refused):
    reset()
    with open(output, mode) as stdout:
        command = [os.environ["PROGRAM"], source, dest]
        done = subprocess.run(command, stdout=stdout, stderr=subprocess.PIPE, timeout=60)

    case, after = (output, mode, done), contents()
    if is_refused:
        assert done.returncode == 2 and after == BEFORE, case
    else:
        assert done.returncode == 0 and after["in"] == after["out"] == BEFORE["in"], case
        assert after["log"].startswith(b"copied 1,100 bytes"), case


reset()
names = {name: [name, f"hard-{name}", f"soft-{name}"] for name in BEFORE}
for name, hard, soft in names.values():
    os.link(name, hard)
    os.symlink(name, soft)
os.symlink("/dev/stdout", "soft-stdout")

for mode in ["ab", "r+b"]:  # These are >> and 1<>. With >, the shell would empty the file.
    for source, dest, target in itertools.product(names["in"], names["out"], names):
        for output in names[target]:
            check(source, dest, output, mode, is_refused=target != "log")

    for stdout_name in ["/dev/stdout", "/dev/fd/1", "soft-stdout"]:
        check("in", stdout_name, "out", mode, is_refused=True)
        check(stdout_name, "out", "in", mode, is_refused=True)
