# Reviews

## 2027-01-07, of 26d61de

Two bugs, both of time or memory. Neither gave a wrong byte, map or list.

### Bugs
**1. With a map, memory grows with the size of a dead stretch, and the saves fall behind.**

    truncate -s 128G disk
    overcopy disk copy --map map --bad 0..128G --brief

- *Right:* about what it takes without `--map`, which is 28 s and under 15 MiB, with a save each
  second. The finished map has just two lines, and README.md says that a fresh copy is as fast with
  a map as without. A disk with a dead head can have this much damage.
- *Seen:* 135 s and 10.7 GiB, and the gaps between saves grew from 1 s to 17 s. A dead stretch of
  4G took 383 MiB, 16G took 1.4 GiB and 64G took 5.7 GiB, so 300G should need over 24 GiB,
  though that wasn't run. `--retry` and `--reread` over 16G each took 1.2 GiB.
- At 16G, it stayed small with `--source-rate 1000G`, and with `--source-sector 64K`.

**2. A retry of many small ranges takes minutes if the destination's sectors are large.**

    head -c 256M /dev/urandom > disk; cp disk copy
    python3 -c "
    print('length', 256 << 20)
    for a in range(0, 256 << 20, 1024): print(f'{a}..{a+512} bad\n{a+512}..{a+1024} good')" > map
    overcopy disk copy --map map --retry --dest-sector 4M

- *Right:* about a second. No device has a delay, and with `--dest-block 4M` in place of the last
  option, the same 262,144 reads and 64 writes take 0.9 s. Rereading the whole image with
  `--dest-sector 4M` takes 0.2 s.
- *Seen:* 178 s, all of it the writer's work. It took 29 s with 1M sectors and 3 s with 64K. This
  needs both heavy damage and a sector as large as a flash erase block, so it's the rarer bug.

### For the owner to decide
README.md or NOTES.md names each of these gaps. Each was tried, and all but the last exit with 0.

- **A reread that reads nothing can look like a success** (the open question in NOTES.md). The
  source is `abcdefghijklmnop`, the copy is `abcdXXXXijklmnop`, and the map calls it all good.
  `--brief --source-sector 4 --reread 4..8 --bad 4..5` prints `no bad ranges`, and leaves `XXXX`.
  That's the ticket's own case of a file that won't open, and a script can't tell. Should such bytes
  be listed, or change the exit code?
- **Swapping SOURCE and DEST in a second pass destroys the original.** After
  `disk copy --map map --bad 1M..2M`, `copy disk --map map --retry` writes zeros over that MiB of
  `disk`, which is the one part that has no copy, and prints `no bad ranges`.
- **A changed source is only noticed once.** Change its first bytes after they've been copied, and
  the run fails with 3. The same command then succeeds, and the copy still has the old bytes.
- **Forgetting `--map` once wipes a rescue, and the old map hides that.** After a whole copy with a
  map, a run with `--bad 0..1M` and no map zeroes that MiB. `--map map --retry` then prints
  `no bad ranges`.
- **Two runs that start together can share a map,** since only the destination is locked. Kill one,
  let the other finish, and run the first again: its copy is unfinished, and is reported as whole.
  This and the three above come from trusting the map. Should it identify its two files?
- **Emptying the destination during a copy,** as by `: > copy`, leaves zeros that count as good.
- **A kill can lose far more than a second** if a destination block is slow to fill. With
  `--source-rate 1M --dest-block 16M`, the map still had no ranges after 8 s.

### Also tried, with nothing wrong
- 13,000 runs against a separate model of the copy, the map, the list and the exit code. They mixed
  `--reread`, `--retry`, odd sector, block and ring sizes, edited maps and damaged destinations.
- 146 real stops by SIGKILL, SIGTERM and SIGINT, in fresh copies, retries and rereads. The map was
  true and lost no good byte after each, and every rescue then finished. Power cuts weren't tried.
- Errors injected into the real reads, writes, flushes and resizes, a limit on file size, and a
  destination that's removed or replaced during a copy.
- Odd ranges and units, an empty source, maps behind links or with odd names, a map that's also the
  destination or standard output, closed streams and pipes, and README.md's examples.
- A 4 TiB image with two million ranges in its map, and with 20,000 `--reread` stretches.

### What's called proved
Five slips were made together in a scratch copy, and all 321 claims still proved. The tests caught
each one alone. README.md now says that these are only tested:
- A resumed copy skips a batch of zeros without looking at what the destination has.
- The saving thread starts from an empty map, and so calls earlier runs' bad bytes good.
- The saving thread is told that the writer is a byte further on than it is.
- The map is checked against the source's length in place of the destination's.
- `--no-holes` is ignored.

## 2027-01-07, second review, of 990218d

This one looked at slow devices, power cuts and the surroundings of a run. It found three bugs, all
of time, and no wrong byte, map or list. The code is the same as above, so those two are still open.

### Bugs
**3. In a retry of small ranges with large blocks, the two devices take turns.**

    head -c 20M /dev/urandom > disk; cp disk copy
    python3 -c "
    print('length', 20 << 20)
    for a in range(0, 20 << 20, 16384): print(f'{a}..{a+512} bad\n{a+512}..{a+16384} good')" > map
    overcopy disk copy --map map --retry --source-block 1M --source-latency 4ms \
      --dest-block 1M --dest-rate 4M

- *Right:* about 5.4 s. Each device has 5 s of work, and SPEC.md's whole point is that they do it at
  once. The run reads only 640K in all, and the ring is 4M. With `--source-block 512`, or with
  `--ring 128M`, the same 1,280 reads and 20 writes do take 5.4 s.
- *Seen:* 9.8 s, nearly the sum of the two. The reader "waited 4.379s for room in the ring", and the
  writer "waited 4.737s for data".
- With a bad sector in every 4K and a latency of 1ms, either 1M block alone is enough: 8.6 s for the
  source's and 9.0 s for the destination's, against 5.2 s with neither.

**4. With a large source block and a slow destination, a stop loses far more than a second.**

    head -c 20M /dev/urandom > disk
    for run in 1 2 3; do
      timeout -s KILL 15 overcopy disk copy --map map \
        --source-block 1M --dest-block 512 --dest-latency 10ms
      cat map
    done

- *Right:* about 700K more is good after each run. README.md says that the same command "goes on
  from where it was about a second before", and one run with `--source-block 4K` leaves
  `0..716800 good`. Unlike the last gap above, no block is slow to fill or to write: the source has
  no delay, and a write takes 10 ms.
- *Seen:* the map has no ranges after any of the three runs, so 45 s of work saved nothing. Nor had
  `--source-block 16M --dest-rate 1M` saved anything after 10 s, against 9M with the default block.

**5. Skipping empty stretches takes minutes if source blocks are small and writes have a latency.**

    truncate -s 64G disk
    overcopy disk copy --source-block 512 --dest-latency 2ms

- *Right:* about 22 s, as with `--dest-latency 1ms`. Nothing is written, and NOTES.md says that a
  hole takes none of the destination's time, so its latency shouldn't matter.
- *Seen:* 206 s, for the same counts of reads and holes. The report says that the writer made
  0 writes and worked for 194 s. With 4K source blocks it took 39 s.

### For the owner to decide
README.md or NOTES.md names each of these gaps, or the rule behind it. Each was tried.

- **After a stopped `--retry`, a short `--reread` grinds through the bad ranges,** which is what the
  ticket wanted to avoid. The stop leaves them untried, and every run copies untried bytes. With
  `--bad 0..1M --source-latency 5ms` and a retry killed after 3.5 s, `--reread 32M..33M` took 17.5 s.
  With those bytes listed as bad, it takes 0.08 s.
- **Repeating a stopped `--retry` starts it over.** Three such runs each got to `0..153600 bad`. To
  go on, you have to leave `--retry` out, which README.md doesn't say.
- **A refusal can change the source.** `overcopy disk copy >> disk 2>&1` is refused, and adds its
  68-byte message to `disk`. The same slip with the copy or the map makes the next run refuse them.
- **A copy that's still being written is accepted as a source,** though it's locked. During
  `disk copy --map map --source-latency 100ms`, `copy third` printed `no bad ranges` and exited 0,
  and `third` was only right for its first 192K. Running `copy disk` during `disk copy` cut a 1M
  original to 128K, and exited 0. Should a source that another copy has locked be refused?
- **A slip in a sector size empties the destination.** Without a map, `--source-sector 1T` exits
  with 102, and leaves an earlier copy at 0 bytes.

### Also tried, with nothing wrong
- Power cuts, by replaying the system calls of 600 real runs onto a model disk that keeps what was
  synced and none, some or all of the rest. They were fresh copies, resumes, retries and rereads.
  The map was true and kept its good bytes in all 79,458 states.
- The overlap and the reported times of 150 fresh copies with delays, on the real clock.
- 684 timed copies, resumes, retries and rereads of 256M, with blocks from 512 bytes to 128M, and
  rings from 1 byte to 1G. All were right, and the slowest took 4 s.
- A real read, write or flush that stalls for 130 s, a latency as long, and a stalled save.
- One core, too few threads or descriptors, interrupted calls, and a disk without locks. Each run
  either finished right or said that it had failed.
- Either file renamed during a copy, /dev/fd names, names that aren't UTF-8, `..` after a link,
  a 3G block, and 50,000 `--bad` options.
