# Notes

## Open questions
- SPEC.md doesn't say what a simulated device is. Here it's an ordinary file, with a sector size, a
  block size, a speed and unreadable spots that the command line gives it. Its block size limits the
  simulated requests, which are what's counted and delayed. The file behind it gets consecutive
  blocks in one system call.
- SPEC.md has "a reader and a writer". Here the reader is up to four threads if the source has no
  delay, and its times in the report are their averages.
- "Each side's waiting time" could mean waiting for the other side or for its own device. The report
  gives the first as waiting, and the rest as working.
- SPEC.md doesn't say what a failed copy leaves. As with `dd`, the destination is written in place,
  so what was saved stays, and its old contents are gone. It prints no bad ranges, so its zeros
  can't be told from lost sectors. A sector size that doesn't fit in memory, or a file in /sys
  that's shorter than its size, only fails once the destination has been emptied. The alternative is
  to write a new file and rename it, which needs room for both and saves nothing from a failed copy.
- Should a copy notice more of what other programs do meanwhile? If one that ignores the lock writes
  or empties the destination, or rewrites the source and puts its time back as `cp -p` can, the copy
  is wrong and still exits with 0. Checking the source's ctime would catch the second, but would
  also fail a good copy after a chmod or a rename.
- Should a new copy be as private as its source? As with `dd`, it gets the usual permissions, so a
  copy of a 0600 image is 0644 under the usual umask. `cp` would keep it private.

## Rules that must always hold
1. Every byte that can be read is at the same offset in my copy, even if it's beside a bad sector.
2. My copy is exactly as long as the source.
3. Every sector that can't be read is zeros in my copy and is listed, and nothing else is listed.
4. A block becomes a hole only when all of it is zero.
5. Neither simulated device is ever asked for a transfer that's misaligned or larger than its block.
6. Neither side waits for the other while the ring has work for it, and a copy never hangs.
7. My source is never changed, and a copy that failed is never reported as finished.

## Other rules
- Both files have to be regular files, though links to them are followed. A source that holds more
  than its size says, as in /proc, is refused.
- Neither file may be standard output, since the report goes there. That isn't checked if
  /dev/stdout can't be looked up. Errors go to standard error, even if that's one of the two files.
- A copy holds an flock on its destination, and is refused if anyone else has one. On a disk without
  locks it goes ahead unlocked.
- A real I/O error from the source's file counts as a failed read, like a simulated one. That's EIO,
  or ENODATA, EBADMSG, EILSEQ or EUCLEAN, which also mean damage. Any other error, such as a lost
  mount's, and any failed write, fails the copy.
- Several blocks are first read from the real file together. If that fails, it isn't counted or
  delayed, and is halved down to single blocks, which are.
- A real read or write has no time limit, so a dead network mount holds up the copy.
- A sector is given up after one failed read of it alone. There are no retries.
- A bad range is whole source sectors, but stops at the end of the source. A `--bad` range beyond
  the last sector does nothing.
- Zeros that stand for bad sectors can become holes too, and so can a last, short block.
- A hole takes none of the simulated destination's time. Whether it saves space is up to the real
  file system, whose own blocks may be larger.
- A simulated delay is added to the real file's time, and a failed read is delayed like any other.
- Only the contents are copied, and not the source's permissions or times.
