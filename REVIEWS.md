# Reviews

## 2027-01-07, of 26d61de

Two bugs, both of time or memory. Neither gave a wrong byte, map or list.

### Bugs
**1. With a map, memory grows with the size of a dead stretch, and the saves fall behind.**

    truncate -s 128G disk
    overcopy disk copy --map map --bad 0..128G --brief

- *Right:* about what it takes without `--map`, which is 28 s and under 15 MiB, with a save each
  second. The finished map has just two lines, and README.md says that a fresh copy is as fast with
  a map as without. A disk with a dead head can have this much damage.
- *Seen:* 135 s and 10.7 GiB, and the gaps between saves grew from 1 s to 17 s. A dead stretch of
  4G took 383 MiB, 16G took 1.4 GiB and 64G took 5.7 GiB, so 300G should need over 24 GiB,
  though that wasn't run. `--retry` and `--reread` over 16G each took 1.2 GiB.
- At 16G, it stayed small with `--source-rate 1000G`, and with `--source-sector 64K`.

**2. A retry of many small ranges takes minutes if the destination's sectors are large.**

    head -c 256M /dev/urandom > disk; cp disk copy
    python3 -c "
    print('length', 256 << 20)
    for a in range(0, 256 << 20, 1024): print(f'{a}..{a+512} bad\n{a+512}..{a+1024} good')" > map
    overcopy disk copy --map map --retry --dest-sector 4M

- *Right:* about a second. No device has a delay, and with `--dest-block 4M` in place of the last
  option, the same 262,144 reads and 64 writes take 0.9 s. Rereading the whole image with
  `--dest-sector 4M` takes 0.2 s.
- *Seen:* 178 s, all of it the writer's work. It took 29 s with 1M sectors and 3 s with 64K. This
  needs both heavy damage and a sector as large as a flash erase block, so it's the rarer bug.

### For the owner to decide
README.md or NOTES.md names each of these gaps. Each was tried, and all but the last exit with 0.

- **A reread that reads nothing can look like a success** (the open question in NOTES.md). The
  source is `abcdefghijklmnop`, the copy is `abcdXXXXijklmnop`, and the map calls it all good.
  `--brief --source-sector 4 --reread 4..8 --bad 4..5` prints `no bad ranges`, and leaves `XXXX`.
  That's the ticket's own case of a file that won't open, and a script can't tell. Should such bytes
  be listed, or change the exit code?
- **Swapping SOURCE and DEST in a second pass destroys the original.** After
  `disk copy --map map --bad 1M..2M`, `copy disk --map map --retry` writes zeros over that MiB of
  `disk`, which is the one part that has no copy, and prints `no bad ranges`.
- **A changed source is only noticed once.** Change its first bytes after they've been copied, and
  the run fails with 3. The same command then succeeds, and the copy still has the old bytes.
- **Forgetting `--map` once wipes a rescue, and the old map hides that.** After a whole copy with a
  map, a run with `--bad 0..1M` and no map zeroes that MiB. `--map map --retry` then prints
  `no bad ranges`.
- **Two runs that start together can share a map,** since only the destination is locked. Kill one,
  let the other finish, and run the first again: its copy is unfinished, and is reported as whole.
  This and the three above come from trusting the map. Should it identify its two files?
- **Emptying the destination during a copy,** as by `: > copy`, leaves zeros that count as good.
- **A kill can lose far more than a second** if a destination block is slow to fill. With
  `--source-rate 1M --dest-block 16M`, the map still had no ranges after 8 s.

### Also tried, with nothing wrong
- 13,000 runs against a separate model of the copy, the map, the list and the exit code. They mixed
  `--reread`, `--retry`, odd sector, block and ring sizes, edited maps and damaged destinations.
- 146 real stops by SIGKILL, SIGTERM and SIGINT, in fresh copies, retries and rereads. The map was
  true and lost no good byte after each, and every rescue then finished. Power cuts weren't tried.
- Errors injected into the real reads, writes, flushes and resizes, a limit on file size, and a
  destination that's removed or replaced during a copy.
- Odd ranges and units, an empty source, maps behind links or with odd names, a map that's also the
  destination or standard output, closed streams and pipes, and README.md's examples.
- A 4 TiB image with two million ranges in its map, and with 20,000 `--reread` stretches.

### What's called proved
Five slips were made together in a scratch copy, and all 321 claims still proved. The tests caught
each one alone. README.md now says that these are only tested:
- A resumed copy skips a batch of zeros without looking at what the destination has.
- The saving thread starts from an empty map, and so calls earlier runs' bad bytes good.
- The saving thread is told that the writer is a byte further on than it is.
- The map is checked against the source's length in place of the destination's.
- `--no-holes` is ignored.
