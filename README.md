# overcopy

overcopy copies a disk image from one slow or damaged device to another. It reads and writes at the
same time, through a buffer of a fixed size called the *ring*, so a copy takes about as long as the
slower device does. Both devices are simulated: each is a regular file, and options give it sector
and block sizes, delays and unreadable spots.

Blocks of zeros are left as *holes*, which take no time to write and usually no room. A read that
fails is split until only the bad sectors are lost. Those become zeros in the copy, and are listed.
If you give it a *map*, a small text file that records its progress, you can stop a rescue and
resume it, and read its bad ranges or any other stretch again.

## Running it

These commands, run in this folder, build the program, make a sample image, and copy that as if from
a scratched CD to a slower disk:

    stet build -o overcopy
    { head -c 6M /dev/urandom; head -c 2M /dev/zero; head -c 1000 /dev/urandom; } > disk.img
    ./overcopy disk.img copy.img \
      --source-sector 2352 --source-rate 8M --source-latency 1ms \
      --dest-sector 4K --dest-block 128K --dest-rate 6M \
      --bad 100000..100001 --bad 5M..5130K

The two devices need 2.2 s between them, but the copy only takes as long as the slower one. It
prints this report, though your times will differ a little:

    copied 8,389,608 bytes in 1.202s
    reader: 152 reads, 18 failed; worked 1.196s, waited 0.000s for room in the ring
    writer: 49 writes, 16 holes; worked 1.012s, waited 0.189s for data
    2 bad ranges, 14,112 bytes filled with zeros:
      98784..101136
      5242608..5254368

You can leave out any option. Sizes take binary units, such as `4K` or `1M`, and a range doesn't
include its end.

| Option | What it sets | Default |
|-|-|-|
| `--source-sector`, `--dest-sector` | What each request's offset and size are multiples of | 512 |
| `--source-block`, `--dest-block` | The largest request. The destination's is also a hole's size | 64K, rounded up to whole sectors |
| `--source-latency`, `--dest-latency` | The delay for each request, such as `5ms` | none |
| `--source-rate`, `--dest-rate` | Bytes per second | no limit |
| `--bad START..END` | Makes the sectors that these bytes touch unreadable. It can be repeated | none |
| `--no-holes` | Writes blocks of zeros too | off |
| `--ring` | The ring's size, rounded up to whole [batches](#speed) | 1536K, or 4M if a device has a delay, or four of the larger block if that's more |
| `--map FILE` | Records progress there, and resumes from it | none |
| `--retry` | Reads the map's bad ranges again | off |
| `--reread START..END` | Reads these bytes again, whatever the map says of them. It can be repeated | none |
| `--brief` | Prints only the report's last part, on bad ranges and those not reread | off |

It exits with 0 for a perfect copy, 1 for a finished copy with ranges that are bad or couldn't be
reread, 2 if it refused to start, and 3 if the copy failed, its map couldn't be saved or its report
couldn't be printed. Sizes that don't fit in memory end it with 102.

The copy is refused if either file isn't a regular file or is standard output, or if the destination
is the source. It's also refused, as locked, if another copy is writing either file or reading the
destination. Several copies may read one source.

## A rescue in two passes

The first pass uses large sectors, to get past the damage quickly. If it's stopped, even by a kill
or a power cut, the same command goes on from where it was about a second before, whatever the
block sizes.

    $ ./overcopy disk.img rescued.img --map rescue.map --brief \
        --source-sector 64K --bad 100000..100001
    1 bad range, 65,536 bytes filled with zeros:
      65536..131072
    $ cat rescue.map
    length 8389608
    modified 1799308427351264113
    0..65536 good
    65536..131072 bad
    131072..8389608 good

The second pass reads only the bad range, in smaller sectors. Every size may differ between runs.

    $ ./overcopy disk.img rescued.img --map rescue.map --retry --bad 100000..100001
    resumed with 8,324,072 bytes already good
    copied 8,389,608 bytes in 0.002s
    reader: 15 reads, 8 failed; worked 0.000s, waited 0.000s for room in the ring
    writer: 1 write, 0 holes; worked 0.001s, waited 0.000s for data
    1 bad range, 512 bytes filled with zeros:
      99840..100352

The counts and times are that run's. The length, the bad ranges and the exit code are the whole
copy's. Bytes that the map doesn't list are *untried*, and every run copies those. A missing map, or
one without ranges, starts a fresh copy.

A run is refused, and changes nothing, in any of these cases:
- The map is malformed, or its length isn't the source's.
- The map's `modified` line isn't the source's modification time, in nanoseconds since 1970, even if
  the map has no ranges. The source has then changed or is another file, as when the two names are
  swapped. Deleting the line overrides this, and the next save puts it back. It can only be the
  second line.
- The map has ranges, and the destination is missing or has another length.
- The map is missing and the destination isn't empty, since a mistyped name would wipe a rescue.
- The map is the source, the destination or standard output, or isn't a regular file.
- `--retry` or `--reread` is given without `--map`.

## Reading a stretch again

If a file in the rescued image won't open, `--reread` copies just its bytes again, whether the map
calls them good or bad:

    $ ./overcopy disk.img rescued.img --map rescue.map --brief --reread 96K..100000
    1 bad range, 352 bytes filled with zeros:
      100000..100352

Stretches needn't be aligned, may overlap and may come in any order. Any part beyond the source's
end is ignored, and an empty range is refused. Untried bytes are still copied, and bad ones outside
the stretches stay bad unless you add `--retry`. In a fresh copy the option makes no difference.

**A good byte that can't be read any more keeps what the destination has, and stays good,** since
that may be the only copy left. The run lists such bytes after the bad ranges, and exits with 1:

    $ ./overcopy disk.img rescued.img --map rescue.map --brief --retry --reread 4K..8K --bad 4K..5K
    no bad ranges
    1 range not reread, 1,024 bytes left unchanged:
      4096..5120

## Limits

These can cost you data:
- **The destination is overwritten in place,** so a failed copy leaves only a part. A sector size
  that doesn't fit in memory empties the destination before the run fails.
- **A run without `--map` overwrites a rescue,** and the old map still calls it good.
- **A map that isn't refused is trusted.** It can't recognize its destination, or tell its source
  from another of the same length and time, so with the wrong one you get a mixed copy, and no
  warning.
- **After a failed flush, unmount the destination's disk and mount it again before you resume.** The
  run ends with 3 and records nothing more. But until then the system may go on showing bytes that
  never reached the disk, and a resumed run can't tell.

These can make you repeat work:
- A stop loses more than a second if one write or flush takes longer than that. A destination block
  isn't saved until it's filled, so keep it small if the source is slow.
- A stopped retry leaves untried the bad bytes that it hadn't reached. To go on with it, leave
  `--retry` out, or it starts over on the ranges that have failed again.
- The map doesn't record which good bytes have been reread, so after a stop, the same command reads
  the stretches from their start.

These cost time or memory:
- Small source blocks with a write latency are slow over zeros. On an empty 16G image,
  `--source-block 512 --dest-latency 2ms` took 41 s, against 0.7 s with 1ms.
- The devices take turns if the ring is smaller than a destination block, or in a retry of small
  ranges with large blocks. A larger `--ring` helps.
- A retry of 262,144 small ranges took 15 s with `--dest-sector 1M`, against 0.8 s with
  `--dest-block 1M`.
- With a map and `--dest-block 1G`, a long stretch of dead sectors took 1 GiB.
- A resumed copy has to read the destination wherever the source has zeros or is unreadable. That
  adds about a tenth for the 4 GiB image below, and makes a sparse or a dead one take two or three
  times as long, or more. Retrying a dead 32G took 4 to 12 s, against 1.7 s for a copy without a
  map.
- A source's holes are read like any other zeros.
- A map of two million ranges adds about a second, and 200 MiB.

## Speed

Blocks go through the ring in *batches* of up to 256K, or singly if they're larger. The simulated
devices count and delay each block as a request, but the real files get a batch in one call. A
source with no delay is read by up to four threads. Batches of zeros stay out of the ring unless the
destination has a delay, and a saving thread flushes the copy as it's written, and saves any map.

These times are from `bench/load.py`, on four cores of a noisy virtual machine. The image is 4 GiB,
three fifths of it data, and starts in the system's cache.

| Load | On disk | In memory | Peak memory |
|-|-|-|-|
| The defaults | 2.5 s | 1.7 s | 4.8 MiB |
| 4K blocks on both sides | 2.6 s | 1.8 s | 4.8 MiB |
| 512-byte blocks to 4K | 2.2 s | 1.7 s | 4.7 MiB |
| 1M blocks to 4K | 2.3 s | 1.8 s | 8.7 MiB |
| 2352-byte sectors with 2,000 bad spots | 2.3 s | 1.9 s | 6.7 MiB |
| A sparse 32 GiB image, nearly all zeros | 5.3 s | 0.7 s | 4.8 MiB |
| 512 MiB between two 200M devices | 2.7 s | 2.8 s | 5.6 MiB |

The first five are limited by how fast the system takes writes to one file.

A fresh copy is about as fast with a map as without, and as small. On that machine, 32 GiB of dead
sectors takes about 4 s without one and 5 s with, in under 15 MiB. What's already done costs
nothing: retrying 20,000 small ranges of a 4 TiB image takes 0.3 s, and rereading 1 MiB of it takes
0.01 s.

## What's proved

`stet prove` shows that these hold for any data, and any sector and block sizes. Each part is proved
by itself, supposing that no other program changes either file. The rule numbers are NOTES.md's.

- **A run reads what it should** (rules 1 and 10). With a map, that's the untried bytes, the
  `--reread` stretches and in a retry the bad bytes. It reads no sector that has none of these.
- **Each of those bytes that can be read goes to its own offset** (rule 1). Any other byte that's
  written is the one that the copy had there. The copy ends with the source's length.
- **A byte is given up just if a read of its sector alone has failed** (rules 2 and 9), and a bad
  sector never fails the reading. The byte becomes a zero and is listed as bad. If it was good
  before, it's kept and listed as not reread. The lists are sorted and merged, and have nothing else
  but the map's bad bytes that weren't tried again. A read that touches a `--bad` range never gives
  data.
- **Only zeros are left unwritten** (rule 3), and none with `--no-holes`. Otherwise a fresh copy
  leaves every block of zeros as a hole.
- **The simulated devices' requests are aligned, and no larger than a block** (rule 4). That covers
  the source's reads and the destination's writes.
- **The ring loses nothing** (rule 5). The writer gets all that was put in it, once and in order,
  and a side only has to wait if the ring has no room or no data for it.
- **The source isn't written** (rule 6). Apart from the map, the only file that's changed is the
  destination, once it's known not to be the source and both are locked, if their disks have locks.
  A refusal leaves its bytes and the map alone, and a resumed copy doesn't empty it. A map is only
  accepted if its length and any time fit the source, and one with ranges needs a destination of
  that length.
- **A report is only printed for a finished copy** (rule 7), once that has been synced and any map
  saved. It exits with 0 only if nothing is listed, and with 1 only if something is.
- **The map is saved in a safe order** (rules 8 and 9). The first save comes before the destination
  changes, and keeps every good byte. A save during the copy only adds untried bytes, and follows a
  flush that succeeded.

Some things are checked as it runs instead. It panics if the ring is used out of turn, or a device
gets a request that it doesn't allow. It can only write to the destination and the map. It fails if
the source's size or time changes, or if the map's name comes to lead to either file.

## What's only tested

- **That a copy succeeds.** Nothing is proved never to panic or hang, and a copier that always
  failed would meet most of the proofs.
- **That the map is true after any stop** (rule 8 as a whole). So are reading its file, saving the
  source's time in it, replacing it safely, saving it each second, and that later saves build on a
  run's first.
- **That the parts work together.** No proof follows the bytes from one thread to another. One shows
  that the parts' promises fit, but nothing checks how it restates the reader's. Tests show that the
  threads all run, share one ring, wake each other, and pass on their progress, results and
  failures.
- **That zeros replace whatever a resumed copy held.** That's proved of the step that writes blocks,
  but not that all such zeros reach it. It's also only tested that old holes stay.
- **The real files.** Tests show that the right ones are used and measured, that an emptied one
  reads as zeros, that a refusal creates none, that the locks last to the end, and which of the
  system's errors mean a bad sector.
- **The devices' timing,** and that both sides go through their simulated devices. That covers the
  delays, the overlap and the waiting times, and that reading the copy back gives its bytes and is
  neither counted nor delayed.
- **The options and the report.** Tests show that each option takes effect, that the report's text
  and totals are right, and that it stays out of both files.

The tests compare generated copies, resumes and rereads with plain models. They try threads in many
orders, two copies at once, and simulated disk errors, kills and power cuts. Scripts try real kills,
files of over 4 GiB, and the time and memory of a dead stretch. A failed flush is only tried on a
fake destination.

## Working on it

`stet test --scripts` runs all the tests. src/rules/ has those of whole copies, and each file there
names the rules that it checks. test/ has the scripts, which try the built program.

To follow a run, start at src/main.stet. src/file_copy.stet opens the files and the map, and
src/copier.stet starts the threads, with the sizes from src/plan.stet. Their work is in
src/reading_thread.stet, src/writing_thread.stet and src/saving_thread.stet.
