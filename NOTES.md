# Notes

## Rules that must always hold
A run *wants* the bytes that it has to copy. A fresh copy wants every byte. A resumed one wants
those that its map calls untried, those in my `--reread` stretches, and with `--retry` the bad ones.

1. My copy is exactly as long as the source. Every wanted byte that can be read is at the same
   offset in it, even if it's beside a bad sector, and whatever my copy held there.
2. Every wanted byte whose sector can't be read is zero in my copy, whatever that held, and is
   listed as bad, unless rule 9 keeps it. So a retry or a reread checks my copy, even where the map
   says that it's zero. Nothing else is listed as bad, but for the map's bad bytes that weren't
   wanted.
3. A block becomes a hole only when all of it is zero.
4. Neither simulated device is ever asked for a transfer that's misaligned or larger than its block.
5. Neither side waits for the other while the ring has work for it, and a copy never hangs.
6. My source is never changed. A run that's refused for its map's time, or for a lock, changes none
   of my files.
7. A copy that failed is never reported as finished. Exit 0 means that no byte is bad, and that
   every byte I asked to reread was read.
8. Whenever a run stops, even by a kill or a power cut, the map is whole: what it calls good is the
   source's in my copy, and what it calls bad is zero. The same command then finishes the copy.
   After a failed flush, this only holds if that disk is mounted again first.
9. A byte that's recorded as good is never lost, and the map calls it good throughout. A reread only
   replaces it with what the source gives. If its sector can't be read any more, it's kept, and just
   those bytes are listed as not reread.
10. Outside my `--reread` stretches, my copy and the map end just as they would without the option.

## Other rules
### Files
- Links to the two files are followed. A source that holds more than its size says, as in /proc, is
  refused. One that holds less, as in /sys, only fails once the destination has been emptied.
- If /dev/stdout can't be looked up, no file is refused for being standard output. Errors go to
  standard error, even if that's one of the two files.
- The locks are flocks, so another program's can get a copy refused too. On a disk without locks, a
  copy goes ahead unlocked. If a program ignores them and writes the destination, or rewrites the
  source and puts its time back, the copy is wrong and still exits with 0.
- A new destination is created and then locked. If another copy opens it in that instant, the first
  may be refused, and the empty file stays.
- Only the contents are copied, and not the source's times. New files get the usual permissions.
- A real read or write has no time limit, so a dead network mount holds up the copy.

### Bad sectors and failures
- A real I/O error from the source's file counts as a failed read, like a simulated one. That's EIO,
  or ENODATA, EBADMSG, EILSEQ or EUCLEAN, which also mean damage. Any other error, such as a lost
  mount's, fails the copy, and so does a destination that can't be written or read back.
- A failed copy prints no bad ranges, and its map stays as it was last saved.
- A failed read of several blocks is halved down to single blocks, and then to single sectors. A
  sector is given up after one failed read of it alone, and only a later run tries it again.
- A bad range is the wanted bytes of whole source sectors, so it stops at the end of the source. A
  `--bad` range beyond the last sector does nothing.

### Holes
- Zeros that stand for bad sectors can become holes too, and so can a last, short block. With
  `--no-holes`, bad sectors that were recorded just before a kill may still be holes.
- A hole takes none of the simulated destination's time. Whether it saves space is up to the real
  file system, whose own blocks may be larger.
- Where earlier runs left 4K pages of zeros in a block that's written, the real file doesn't get
  those again, so that they stay holes. With `--no-holes` it gets the whole block.

### Counts and times
- A side is waiting while the other holds it up, and working for the rest of its time. The reader's
  times are the averages of its threads.
- A simulated delay is added to the real file's time. A failed read of a block or less is counted
  and delayed like any other, but one of several blocks is neither.
- A resumed run counts a write or a hole for each block that has a wanted byte. It's a hole if it
  was all zeros and stays so. A good byte that couldn't be reread counts too, and is written back.

### The map
- A map has no blank lines, comments or extra spaces. Its lines may end in CR LF, and a time before
  1970 is a negative number. An empty file is malformed. So is a line of over 1M, so that an image
  that's named by mistake isn't read whole.
- If the map's length and time are both wrong, the refusal names both.
- A save replaces the map with a new file, so its folder has to be writable. A link to it is
  followed.
- Like a stopped retry, a stopped reread leaves untried the bad bytes that it wanted and hadn't
  reached.
