#!/usr/bin/env python3
"""Tries the built program on real threads and real time, and past 4 GiB."""
import os
import random
import re
import resource
import subprocess

MIB = 1 << 20


def copy(options, exit_code=0):
    command = [os.environ["PROGRAM"], "in", "out", *options.split()]
    done = subprocess.run(command, capture_output=True, text=True, timeout=300)
    assert done.returncode == exit_code, done
    return done.stdout


def save_source(contents):
    with open("in", "wb") as file:
        file.write(contents)


def read_copy():
    with open("out", "rb") as file:
        return file.read()


def large_sparse_source():
    """This runs first, while the script's own memory is too small to hide the program's."""
    length = 4100 * MIB + 123
    marks = [0, 2048 * MIB - 2, 4096 * MIB - 2, 4099 * MIB]
    with open("in", "wb") as file:
        file.truncate(length)
        for at in marks:
            os.pwrite(file.fileno(), b"mark", at)

    report = copy("--bad 4098M..4196353K", exit_code=1)
    assert report.endswith(f"  {4098 * MIB}..{4098 * MIB + 1024}\n"), report
    assert resource.getrusage(resource.RUSAGE_CHILDREN).ru_maxrss < 64 * 1024  # KiB
    assert os.stat("out").st_blocks * 512 < 4 * MIB
    subprocess.run(["cmp", "in", "out"], check=True)


def damaged_source():
    """Hundreds of thousands of handoffs, with block sizes that have little in common."""
    rng = random.Random(1)
    contents = bytearray()
    while len(contents) < 20 * MIB:
        size = rng.randrange(1, 200_000)
        contents += rng.choice([rng.randbytes, bytes])(size)
    save_source(contents)
    starts = [rng.randrange(len(contents)) for _ in range(500)]
    spots = [(start, start + rng.randrange(1, 20_000)) for start in starts]
    bad_options = " ".join(f"--bad {start}..{end}" for start, end in spots)

    for sector, options in [
        (2352, "--dest-sector 4K --dest-block 1M"),
        (512, "--source-block 1M --dest-sector 520 --dest-block 1560"),
        (64, "--source-block 128 --dest-block 4K --ring 1"),
        (64, "--source-block 192 --dest-sector 100 --dest-block 100 --ring 1K --no-holes"),
    ]:
        is_bad = bytearray(len(contents))
        expected = bytearray(contents)
        for start, end in spots:
            start, end = start - start % sector, min(end + -end % sector, len(contents))
            is_bad[start:end] = b"\1" * (end - start)
            expected[start:end] = bytes(end - start)

        report = copy(f"--source-sector {sector} {options} {bad_options}", exit_code=1)
        listed = [(int(start), int(end)) for start, end in re.findall(r"(\d+)\.\.(\d+)", report)]
        assert listed == [run.span() for run in re.finditer(b"\1+", is_bad)], options
        assert read_copy() == expected, options


def damaged_sparse_source():
    """The reading threads take long spans, give parts back, and meet bad spots in any order."""
    rng = random.Random(3)
    length, sector, block = 1024 * MIB, 512, 4096
    marks = {rng.randrange(length) for _ in range(40)}
    bad_sectors = {rng.randrange(length // sector // 2) * 2 for _ in range(3000)}
    with open("in", "wb") as file:
        file.truncate(length)
        for at in marks:
            os.pwrite(file.fileno(), b"x", at)

    assert not any(at // sector in bad_sectors for at in marks)
    spots = [(n * sector, (n + 1) * sector) for n in sorted(bad_sectors)]
    bad_options = " ".join(f"--bad {start}..{end}" for start, end in spots)
    report = copy(f"--source-block 4K --dest-block 4K {bad_options}", exit_code=1)
    listed = [(int(start), int(end)) for start, end in re.findall(r"(\d+)\.\.(\d+)", report)]
    assert listed == spots
    subprocess.run(["cmp", "in", "out"], check=True)

    # Each failed read of 8, 4 or 2 sectors leads to two more.
    splits = sum(len({n // size for n in bad_sectors}) for size in (8, 4, 2))
    reads, failed = length // block + 2 * splits, splits + len(bad_sectors)
    writes = len({at // block for at in marks})
    assert f"{reads:,} reads, {failed:,} failed" in report, report
    assert f"{writes} writes, {length // block - writes:,} holes" in report, report


def slow_devices():
    """Each device needs 2 s. A busy machine slows both, so the test compares measured times."""
    contents = random.Random(2).randbytes(40 << 16)
    save_source(contents)
    report = copy("--source-latency 50ms --dest-latency 50ms")
    elapsed = float(re.search(r"in ([\d.]+)s", report)[1])
    reading, writing = map(float, re.findall(r"worked ([\d.]+)s", report))
    assert reading >= 2 and writing >= 2, report
    assert elapsed < reading + writing - 1, report
    assert read_copy() == contents


large_sparse_source()
damaged_source()
damaged_sparse_source()
slow_devices()
