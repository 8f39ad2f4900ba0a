# Notes

## Open questions
- May a `--retry` or a `--reread` trust that what the map calls bad is still zero in my copy?
  Through a dead stretch it should take about as long as a copy without a map, but rule 3 has it
  read my copy there, in case something else has written to it. That makes it two or three times as
  long, if the source fails instantly. The rule was kept.

## Rules that must always hold
1. Every wanted byte that can be read is at the same offset in my copy, even if it's beside a bad
   sector, and whatever my copy held there. A fresh copy wants every byte. A resumed one wants those
   that its map calls untried, those in my `--reread` stretches, and with `--retry` the bad ones.
2. My copy is exactly as long as the source.
3. Every wanted byte whose sector can't be read is zero in my copy and is listed as bad. If the map
   calls it good, it's kept (rule 9) and listed as not reread. Nothing else is listed, but for the
   map's bad bytes that weren't wanted.
4. A block becomes a hole only when all of it is zero.
5. Neither simulated device is ever asked for a transfer that's misaligned or larger than its block.
6. Neither side waits for the other while the ring has work for it, and a copy never hangs.
7. My source is never changed, and a copy that failed is never reported as finished.
8. Whenever a run stops, even by a kill or a power cut, the map is whole: what it calls good is the
   source's in my copy, and what it calls bad is zero. The same command then finishes the copy.
9. A byte that's recorded as good is never lost, even if its sector has since become unreadable.
   A reread only replaces it with what the source gives, and the map calls it good throughout.
10. Outside my `--reread` stretches, my copy and the map end just as they would without the option.
11. A run that's refused for its map's time, or for a lock, changes none of my files.
12. Exit 0 means that no byte is bad, and that every byte I asked to reread was read.

## Other rules
- A device is an ordinary file. Its block size limits the simulated requests, which are what's
  counted and delayed. The file gets consecutive blocks in one system call.
- A side is waiting while the other holds it up, and working for the rest of its time. The reader's
  times are the averages of its threads.
- A failed copy prints no bad ranges, and its map stays as it was last saved. A sector size that
  doesn't fit in memory, or a file in /sys that's shorter than its size, only fails once the
  destination has been emptied.
- Nothing watches for programs that ignore the locks. If one writes the destination, or rewrites the
  source and puts its time back, the copy is wrong and still exits with 0.
- Both files have to be regular files, though links to them are followed. A source that holds more
  than its size says, as in /proc, is refused.
- Neither file may be standard output, since the report goes there. That isn't checked if
  /dev/stdout can't be looked up. Errors go to standard error, even if that's one of the two files.
- A copy holds an exclusive flock on its destination and a shared one on its source, so another
  program's flock can get it refused too. On a disk without locks it goes ahead unlocked.
- A new destination is created and then locked. If another copy opens it in that instant, the first
  may be refused, and the empty file stays.
- A real I/O error from the source's file counts as a failed read, like a simulated one. That's EIO,
  or ENODATA, EBADMSG, EILSEQ or EUCLEAN, which also mean damage. Any other error, such as a lost
  mount's, and any failed write, fails the copy.
- Several blocks are first read from the real file together. If that fails, it isn't counted or
  delayed, and is halved down to single blocks, which are.
- A real read or write has no time limit, so a dead network mount holds up the copy.
- A sector is given up after one failed read of it alone. Only a later run tries it again.
- A bad range is the wanted bytes of whole source sectors, so it stops at the end of the source. A
  `--bad` range beyond the last sector does nothing.
- Zeros that stand for bad sectors can become holes too, and so can a last, short block.
- A hole takes none of the simulated destination's time. Whether it saves space is up to the real
  file system, whose own blocks may be larger.
- A simulated delay is added to the real file's time, and a failed read is delayed like any other.
- Only the contents are copied, and not the source's times. New files get the usual permissions.
- A map has no blank lines, comments or extra spaces. Its lines may end in CR LF. One of over 1M is
  malformed, so that an image that's named by mistake isn't read whole. So is an empty file.
- A time before 1970 is a negative number in the map. If the map's length and time are both wrong,
  the refusal names both.
- Each save waits for a flush, so if the real disk is far slower than the source, saves can be much
  more than a second apart.
- A failed flush ends the run, and nothing more is recorded. Rule 8 then only holds if that disk is
  mounted again before the copy is resumed.
- A save replaces the map with a new file, so its folder has to be writable. A link to it is
  followed. The copy fails instead if the source has changed, or if the name has come to lead to
  either file.
- A run saves its map before it changes the destination. A retry's first save makes all the bad
  bytes untried, so a stopped retry's map lists only those that have failed again. A reread does
  the same for the bad bytes in its stretches.
- A resumed run counts a write or a hole for each block that has a wanted byte. It's a hole if it
  was all zeros and stays so. A good byte that couldn't be reread counts too, and is written back.
- Where earlier runs left 4K pages of zeros in a block that's written, the real file doesn't get
  those again, so that they stay holes. With `--no-holes` it gets the whole block.
- With `--no-holes`, bad sectors that were recorded just before a kill may stay holes.
- A destination that can't be read back fails the copy.
