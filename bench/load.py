#!/usr/bin/env python3
"""Times builds of overcopy, in turn, on the load that it was tuned for.

usage: load.py FOLDER PROGRAM... [--runs N] [--only CASE...]

The images are made in FOLDER, which needs 8 GiB, and are left there for the next run.
"""
import argparse
import os
import random
import statistics
import subprocess
import time

KIB, MIB, GIB = 1 << 10, 1 << 20, 1 << 30
IMAGE_SIZE = 4 * GIB


def make_mixed(file, length):
    rng = random.Random(7)
    while file.tell() < length:
        size = min(rng.randint(4 * KIB, 8 * MIB), length - file.tell())
        file.write(rng.randbytes(size) if rng.random() < 0.6 else bytes(size))


def make_sparse(file, length):
    rng = random.Random(8)
    file.truncate(length)
    for _ in range(64):
        file.seek(rng.randrange(length - MIB))
        file.write(rng.randbytes(rng.randint(4 * KIB, MIB)))


def bad_spots():
    rng = random.Random(9)
    starts = [rng.randrange(IMAGE_SIZE) for _ in range(2000)]
    return " ".join(f"--bad {start}..{start + rng.randint(1, 8 * KIB)}" for start in starts)


IMAGES = {
    "mixed": (make_mixed, IMAGE_SIZE),
    "part": (make_mixed, 512 * MIB),
    "tiny": (make_mixed, 1000),
    "sparse": (make_sparse, 32 * GIB),
}
CASES = {
    "defaults": ("mixed", ""),
    "4K-4K": ("mixed", "--source-block 4K --dest-block 4K"),
    "512-4K": ("mixed", "--source-block 512 --dest-block 4K"),
    "1M-4K": ("mixed", "--source-block 1M --dest-block 4K"),
    "bad": ("mixed", f"--source-sector 2352 --dest-sector 4K --dest-block 128K {bad_spots()}"),
    "200M": ("part", "--source-rate 200M --dest-rate 200M"),
    "tiny": ("tiny", ""),
    "zeros": ("sparse", ""),
}


def prepare(image):
    """Each image that fits starts in the system's cache, and the other starts outside it."""
    make, length = IMAGES[image]
    if not os.path.exists(image):
        with open(image, "wb") as file:
            make(file, length)
    if length <= IMAGE_SIZE:
        subprocess.run(["cat", image], stdout=subprocess.DEVNULL, check=True)
    else:
        with open(image, "rb") as file:
            os.posix_fadvise(file.fileno(), 0, 0, os.POSIX_FADV_DONTNEED)
    os.sync()


def measure(program, image, options):
    """Returns the seconds, and the peak memory in KiB, which GNU time measures."""
    prepare(image)
    command = ["time", "-f", "%M", program, image, "copy", *options.split()]
    start = time.perf_counter()
    done = subprocess.run(command, capture_output=True, text=True)
    seconds = time.perf_counter() - start
    assert done.returncode in (0, 1), done.stderr
    os.remove("copy")
    return seconds, int(done.stderr.split()[-1])


parser = argparse.ArgumentParser()
parser.add_argument("folder")
parser.add_argument("programs", nargs="+", type=os.path.abspath)
parser.add_argument("--runs", type=int, default=3)
parser.add_argument("--only", nargs="+", choices=CASES, default=CASES)
arguments = parser.parse_args()
os.chdir(arguments.folder)
for case in arguments.only:
    programs = arguments.programs
    rounds = [[measure(each, *CASES[case]) for each in programs] for _ in range(arguments.runs)]
    medians = [map(statistics.median, zip(*results)) for results in zip(*rounds)]
    columns = [f"{seconds:8.3f} s {kib / KIB:5.1f} MiB" for seconds, kib in medians]
    print(f"{case:8}", *columns, flush=True)
