# Notes

## Open questions
- SPEC.md doesn't say what a simulated device is. Here it's an ordinary file, with a sector size, a
  block size, a speed and unreadable spots that the command line gives it.
- "Each side's waiting time" could mean waiting for the other side or for its own device. The report
  gives the first as waiting, and the rest as working.
- SPEC.md doesn't say what a failed copy leaves. As with `dd`, the destination is written in place,
  so what was saved stays, and its old contents are gone.

## Rules that must always hold
1. Every byte that can be read is at the same offset in my copy, even if it's beside a bad sector.
2. My copy is exactly as long as the source.
3. Every sector that can't be read is zeros in my copy and is listed, and nothing else is listed.
4. A block becomes a hole only when all of it is zero.
5. Neither device is ever asked for a transfer that's misaligned or larger than its block.
6. Neither side waits for the other while the ring has work for it, and a copy never hangs.
7. My source is never changed, and a copy that failed is never reported as finished.
