#!/usr/bin/env python3
"""Tries rescues with a map on real files, with real holes, real kills and real time."""
import os
import pathlib
import random
import re
import subprocess
import time

KIB, MIB, TIB = 1 << 10, 1 << 20, 1 << 40
source, dest, map_file = map(pathlib.Path, ["in", "out", "map"])


def command(options):
    return [os.environ["PROGRAM"], "in", "out", "--map", "map", *options.split()]


def rescue(options="", exit_code=0):
    done = subprocess.run(command(options), capture_output=True, text=True, timeout=300)
    assert done.returncode == exit_code, done
    return done.stdout


def start_with(contents):
    source.write_bytes(contents)
    dest.unlink(missing_ok=True)
    map_file.unlink(missing_ok=True)


def disk_kib():
    return dest.stat().st_blocks // 2


def recorded():
    lines = map_file.read_text() if map_file.exists() else ""
    found = re.findall(r"(\d+)\.\.(\d+) (good|bad)", lines)
    return [(int(start), int(end), kind) for start, end, kind in found]


def kill_after_a_save(options):
    """Kills a run once the map has changed and has ranges, which has to be before its end."""
    before = recorded()
    with subprocess.Popen(command(options), stdout=subprocess.DEVNULL) as process:
        deadline = time.monotonic() + 60
        while recorded() in (before, []) and time.monotonic() < deadline:
            time.sleep(0.01)
        process.kill()
    assert process.returncode == -9 and recorded() not in (before, [])


def killed_again_and_again():
    """Each run has other sizes, and can't read what the runs before it have saved."""
    rng = random.Random(4)
    contents = b"".join(rng.choice([rng.randbytes, bytes])(70_001) for _ in range(300))
    start_with(contents)
    saved = 0
    for sizes in ["--dest-sector 520", "--source-sector 2352", "--source-block 4K --dest-block 1M"]:
        gone = f"--bad 0..{saved - 4 * KIB}" if saved else ""
        kill_after_a_save(f"--source-rate 2M {sizes} {gone}")
        [(start, end, kind)] = recorded()
        copied = dest.read_bytes()
        assert (start, kind) == (0, "good") and end > saved
        assert len(copied) == len(contents) and copied[:end] == contents[:end]
        saved = end

    assert rescue().startswith(f"resumed with {saved:,} bytes already good\n")
    assert dest.read_bytes() == contents


def two_copies_at_once():
    """The first has a map, so that the script can see when it's under way."""
    contents = random.Random(5).randbytes(MIB)
    start_with(contents)
    with subprocess.Popen(command("--source-latency 1h"), stdout=subprocess.DEVNULL) as first:
        try:
            while not map_file.exists() and first.poll() is None:
                time.sleep(0.01)
            for names, exit_code in [("out in", 2), ("out third", 2), ("in second", 0)]:
                second = [os.environ["PROGRAM"], *names.split()]
                done = subprocess.run(second, capture_output=True, text=True, timeout=60)
                assert done.returncode == exit_code, done
                assert ("locked" in done.stderr) == (exit_code == 2), done
        finally:
            first.kill()
    assert source.read_bytes() == pathlib.Path("second").read_bytes() == contents
    assert not os.path.exists("third")
    assert map_file.read_text() == f"length {MIB}\nmodified {source.stat().st_mtime_ns}\n"


def long_stretches():
    """Neither run would finish for minutes, and the second wouldn't finish its first block."""
    start_with(b"")
    os.truncate(source, 4 * TIB)
    for options, kind in [("", "good"), ("--bad 0..1T --source-latency 300ms", "bad")]:
        map_file.write_text(f"length {4 * TIB}\n")
        kill_after_a_save(options)
        [(start, end, found)] = recorded()
        assert (start, found) == (0, kind) and (kind == "good" or end < 64 * KIB)


def little_left_of_a_huge_image():
    """To look at each of its blocks, even without reading it, would take minutes."""
    length, spots = 4 * TIB, range(123, 4 * TIB, TIB // 5000)
    start_with(b"")
    for file in (source, dest):
        file.touch()
        os.truncate(file, length)
    with open(source, "r+b") as file:
        os.pwrite(file.fileno(), b"mark", spots[-1])

    lines = [f"length {length}", "0..123 good"]
    for at in spots:
        lines += [f"{at}..{at + 4} bad", f"{at + 4}..{min(at + spots.step, length)} good"]
    map_file.write_text("\n".join(lines))

    start = time.monotonic()
    report = rescue("--retry --source-block 512 --dest-block 512 --ring 1")
    assert time.monotonic() - start < 30
    sectors = {offset // 512 for at in spots for offset in (at, at + 3)}
    assert f"{len(sectors):,} reads, 0 failed" in report and "writer: 1 write," in report, report
    assert recorded() == [(0, length, "good")] and disk_kib() < 64
    with open(dest, "rb") as file:
        assert os.pread(file.fileno(), 4, spots[-1]) == b"mark"


def short_stretches_of_a_huge_image():
    """One has gone unreadable, one is zeros, and one starts a bad range that would take hours."""
    length = 4 * TIB
    spots = [TIB + 3, 2 * TIB + 3, 3 * TIB - 2]
    start_with(b"")
    for path, parts in [(source, [b"kept", b"", b"mark"]), (dest, [b"kept", b"XXXX", b"XX"])]:
        with open(path, "wb") as file:
            file.truncate(length)
            for at, part in zip(spots, parts):
                os.pwrite(file.fileno(), part, at)
    map_file.write_text(f"length {length}\n0..{3 * TIB} good\n{3 * TIB}..{length} bad\n")

    start = time.monotonic()
    stretches = " ".join(f"--reread {at - MIB}..{at + 4}" for at in spots)
    rescue(f"{stretches} --bad 0..{TIB + MIB}", exit_code=1)
    assert time.monotonic() - start < 30
    assert recorded() == [(0, 3 * TIB + 2, "good"), (3 * TIB + 2, length, "bad")]
    assert disk_kib() < 64
    with open(dest, "rb") as file:
        assert [os.pread(file.fileno(), 4, at) for at in spots] == [b"kept", bytes(4), b"mark"]


def old_holes_stay():
    """The first pass leaves 4K holes, and the second writes 1M blocks that have those in them."""
    contents = (b"x" * 8 * KIB + bytes(1016 * KIB)) * 8
    spots = " ".join(f"--bad {n}M..{n * MIB + 1}" for n in range(8))
    for options, is_sparse in [("", True), ("--no-holes", False)]:
        start_with(contents)
        rescue(f"--dest-block 4K {spots} --bad 100K..900K", exit_code=1)
        report = rescue(f"--dest-block 1M --retry --bad 100K..800K {options}", exit_code=1)
        assert "8 writes, 0 holes" in report and dest.read_bytes() == contents, report
        assert disk_kib() < 512 if is_sparse else disk_kib() >= 8 * KIB


killed_again_and_again()
two_copies_at_once()
long_stretches()
little_left_of_a_huge_image()
short_stretches_of_a_huge_image()
old_holes_stay()
