# overcopy

Copies a file between two simulated block devices, reading and writing at once through one fixed
ring. It converts between the devices' block sizes, leaves blocks of zeros as holes, and splits a
failed read until only the bad sectors are lost. Those become zeros in the copy, and are listed.
With a map, a rescue can be stopped and resumed, and its bad ranges or any other stretch read again.

## Running it

Build it with `stet build -o overcopy`. This copies from a scratched CD to a slower disk:

    { head -c 6M /dev/urandom; head -c 2M /dev/zero; head -c 1000 /dev/urandom; } > disk.img
    ./overcopy disk.img copy.img \
      --source-sector 2352 --source-rate 8M --source-latency 1ms \
      --dest-sector 4K --dest-block 128K --dest-rate 6M \
      --bad 100000..100001 --bad 5M..5130K

The two devices need 2.2 s between them, and the copy takes as long as the slower one:

    copied 8,389,608 bytes in 1.202s
    reader: 152 reads, 18 failed; worked 1.196s, waited 0.000s for room in the ring
    writer: 49 writes, 16 holes; worked 1.012s, waited 0.189s for data
    2 bad ranges, 14,112 bytes filled with zeros:
      98784..101136
      5242608..5254368

Each device is a regular file. Every option is optional, sizes take binary units, and a range leaves
out its end. **The destination is overwritten in place,** so a failed copy leaves only a part.
The copy is refused if the destination is the source, or if either file is standard output. It's
also refused, as locked, if another copy is writing either file or reading the destination. Several
copies may read one source.

| Option | What it sets | Default |
|-|-|-|
| `--source-sector`, `--dest-sector` | What each request's offset and size are multiples of | 512 |
| `--source-block`, `--dest-block` | The largest request. The destination's is also a hole's size | 64K, rounded up to whole sectors |
| `--source-latency`, `--dest-latency` | The delay for each request, such as `5ms` | none |
| `--source-rate`, `--dest-rate` | Bytes per second | no limit |
| `--bad START..END` | Makes the sectors that these bytes touch unreadable. It can be repeated | none |
| `--no-holes` | Writes blocks of zeros too | off |
| `--ring` | The ring's size, rounded up to whole batches | 1536K, or 4M if a device has a delay, or four of the larger block if that's more |
| `--map FILE` | Records progress there, and resumes from it | none |
| `--retry` | Reads the map's bad ranges again | off |
| `--reread START..END` | Reads these bytes again, whatever the map says of them. It can be repeated | none |
| `--brief` | Prints only the report's last part, on bad ranges and those not reread | off |

It exits with 0 for a perfect copy, 1 for a finished copy with ranges that are bad or couldn't be
reread, 2 if it refused to start, and 3 if the copy failed, its map couldn't be saved or its report
couldn't be printed. Sizes that don't fit in memory end it with 102.

## A rescue in two passes

The first pass uses large sectors, to get past the damage quickly. If it's stopped, even by a kill
or a power cut, the same command goes on from where it was about a second before, whatever the
block sizes. It loses more if one write or flush takes longer than that, and **a destination block
isn't saved until it's filled,** so keep that small if the source is slow.

    $ ./overcopy disk.img rescued.img --map rescue.map --brief \
        --source-sector 64K --bad 100000..100001
    1 bad range, 65,536 bytes filled with zeros:
      65536..131072
    $ cat rescue.map
    length 8389608
    modified 1799308427351264113
    0..65536 good
    65536..131072 bad
    131072..8389608 good

The second reads only the bad range, in smaller sectors. Every size may differ between runs.

    $ ./overcopy disk.img rescued.img --map rescue.map --retry --bad 100000..100001
    resumed with 8,324,072 bytes already good
    copied 8,389,608 bytes in 0.002s
    reader: 15 reads, 8 failed; worked 0.000s, waited 0.000s for room in the ring
    writer: 1 write, 0 holes; worked 0.001s, waited 0.000s for data
    1 bad range, 512 bytes filled with zeros:
      99840..100352

The counts and times are that run's. The length, the bad ranges and the exit code are the whole
copy's. Bytes that the map doesn't list are untried, including the bad ones that a stopped retry
hadn't reached. **To go on with a stopped retry, leave `--retry` out,** or it starts over on the
ranges that have failed again. A missing map, or one without ranges, starts a fresh copy.

A run is refused, and changes nothing, if:
- the map is malformed, or its length isn't the source's
- its `modified` line isn't the source's modification time, in nanoseconds since 1970, even if it
  has no ranges. The source has then changed or is another file, as when the two names are swapped.
  Deleting the line overrides this, and the next save puts it back. It can only be the second line
- it has ranges, and the destination is missing or has another length
- it's missing and the destination isn't empty, since a mistyped name would wipe a rescue
- it's the source, the destination, standard output, or not a regular file
- `--retry` or `--reread` has no `--map`

Otherwise the map is trusted. **It can't recognize its destination, or tell its source from another
of the same length and time,** so with the wrong one you get a mixed copy, and no warning.

If the destination can't be flushed, the run ends with 3 and records nothing more. **After a failed
flush, unmount the destination's disk and mount it again before you resume.** Until then the system
may go on showing bytes that never reached the disk, and a resumed run can't tell.

## Reading a stretch again

If a file in the rescued image won't open, `--reread` copies just its bytes again, whether the map
calls them good or bad:

    $ ./overcopy disk.img rescued.img --map rescue.map --brief --reread 96K..100000
    1 bad range, 352 bytes filled with zeros:
      100000..100352

Stretches needn't be aligned, may overlap and may come in any order. Any part beyond the source's
end is ignored, and an empty range is refused. Untried bytes are still copied, and bad ones outside
the stretches stay bad unless you add `--retry`. In a fresh copy the option makes no difference.

**A good byte that can't be read any more keeps what the destination has, and stays good,** since
that may be the only copy left. The run lists such bytes after the bad ranges, and exits with 1:

    $ ./overcopy disk.img rescued.img --map rescue.map --brief --retry --reread 4K..8K --bad 4K..5K
    no bad ranges
    1 range not reread, 1,024 bytes left unchanged:
      4096..5120

The map doesn't record which good bytes have been reread, so after a stop, the same command reads
the stretches from their start.

## Speed

Blocks go through the ring in batches of up to 256K, or singly if they're larger. The simulated
devices count and delay each block as a request, but the real files get a batch in one call. A
source with no delay is read by up to four threads. Batches of zeros stay out of the ring unless the
destination has a delay, and another thread flushes the copy as it's written.

These times are from `bench/load.py`, on four cores of a noisy virtual machine. The image is 4 GiB,
three fifths of it data, and starts in the system's cache.

| Load | On disk | In memory | Peak memory |
|-|-|-|-|
| The defaults | 2.5 s | 1.7 s | 4.8 MiB |
| 4K blocks on both sides | 2.6 s | 1.8 s | 4.8 MiB |
| 512-byte blocks to 4K | 2.2 s | 1.7 s | 4.7 MiB |
| 1M blocks to 4K | 2.3 s | 1.8 s | 8.7 MiB |
| 2352-byte sectors with 2,000 bad spots | 2.3 s | 1.9 s | 6.7 MiB |
| A sparse 32 GiB image, nearly all zeros | 5.3 s | 0.7 s | 4.8 MiB |
| 512 MiB between two 200M devices | 2.7 s | 2.8 s | 5.6 MiB |

The first five are limited by how fast the system takes writes to one file. A source's holes are
read like any other zeros.

A fresh copy is about as fast with a map as without, and as small. 32 GiB of dead sectors takes
about 4 s without one and 5 s with, in under 15 MiB. A resumed copy also has to read the destination
wherever the source has zeros or is unreadable. That adds about a tenth for the first image, and
makes a sparse or a dead one take two or three times as long. What's already done costs nothing:
retrying 20,000 small ranges of a 4 TiB image takes 0.3 s. A map of two million ranges adds about a
second, and 200 MiB. Rereading 1 MiB of that image takes 0.01 s.

## What's proved

These hold for any data, and any sector and block sizes. Each rule's number is from NOTES.md. The
*wanted* bytes are those that a run has to copy. Reading threads take them in *batches*, and either
send each one through the ring to the writer, or *drop* it because it's all zeros. Each part is
proved by itself, so also see [where the proofs stop](#where-the-proofs-stop).

- **A run with a map wants** (rules 1 and 10) just the untried bytes, those in the `--reread`
  stretches, and in a retry the bad ones.
- **The batches** (rules 1 and 9) hold every wanted byte, and no sector without one.
- **Each reading thread** (rules 1, 2, 3 and 9) reads nothing outside the batches, and sends the
  source's own byte wherever that could be read. A bad sector never makes a batch's read fail. A
  byte is *lost* exactly if a read of its sector alone has failed. It then becomes a zero, unless
  it's a good byte that's being reread, which keeps what the destination has. A batch is only
  dropped if its readable bytes are all zeros, and never with `--no-holes`. In a resumed copy, the
  destination must also have read as zeros there. A thread sends, drops or gives back each batch
  that it takes, and no other. With a map, it first tells the saving thread of every byte it's lost.
- **The ring** (rules 1 and 5) hands each batch to one thread at a time, earliest first, including
  those that are given back. The writer gets every batch that was sent, once and in order. A thread
  only has to wait if there's no slot, buffer or batch for it. A call that ends a wait for a slot or
  a batch wakes the waiters, and a returned buffer wakes one thread.
- **The writer** (rules 1, 3 and 9) puts each wanted byte that it gets at its own offset, leaves
  out none but zeros, and then sets the exact length. Any other byte that it writes is the one that
  it read back from there. With `--no-holes` every wanted byte is written, and otherwise a fresh
  copy leaves every block of zeros as a hole. In a resumed copy or a reread, zeros have to replace
  whatever the destination held. That's proved of the step that writes blocks, but that all such
  zeros reach that step is only tested.
- **The reader, the ring and the writer fit together.** Given what each claims, the wanted bytes
  that reach the writer are the source's, with zeros or kept bytes for those that were lost
  (src/whole_copy.stet).
- **The simulated devices** (rule 4) serve the source's reads and the destination's writes as
  requests that are aligned and no larger than a block, and count those requests. A read of several
  blocks together costs nothing if it fails. The reader and the writer only make reads and writes
  that the devices allow. The writer counts one write for each block, and a good read adds its
  blocks to the reader's count. How long the devices really sleep is only tested. So is that the
  simulated destination passes on the bytes that are read back, which it neither counts nor delays.
- **Bad ranges** (rules 2, 7 and 9). A read that touches a `--bad` range is never answered with data,
  and any other is only unreadable if the file's own read failed. The report's list is sorted and
  merged. It has just the wanted bytes that were lost, and the map's bad bytes that weren't wanted,
  but never a byte that was good before. The wanted good bytes that were lost, and no others, are
  listed as not reread. Which of the system's errors mean a bad sector, and how the lists are
  printed, are only tested.
- **Opening** (rules 1 and 6). The source gets a shared lock before the destination is opened.
  Apart from the map, the only file that's emptied or written is the open destination, once it's
  been found not to be the open source, and has got an exclusive lock. A disk without locks gets
  neither. The destination is emptied before a fresh copy starts, and not before a resumed one. A
  refusal leaves its bytes and the map alone. A map is only accepted if it has the open source's
  length, and its time if it gives one. One with ranges also needs a destination of that length.
  It's only tested that this length comes from the right file, that a refusal creates no file, and
  that the locks are held to the end.
- **The map** (rules 8 and 9) never has a byte as both good and bad. A run saves its starting map
  before it changes the destination. That map has all the good bytes of the one that was read, and
  calls no wanted byte bad. A save during the copy only adds untried bytes: those that the writer is
  said to have passed, and lost ones where the destination read as zero. The destination is flushed
  between noting those and saving them, and nothing is saved once such a flush has failed. The
  report is only printed once the finished map has been saved. That the saves during a copy build on
  the starting map is only tested, and so are reading the map's file, saving the source's time in
  it and replacing it safely. So rule 8 as a whole, that the map is true after any stop, is tested
  and not proved.
- **Finishing** (rule 7). The writer only succeeds once the copy's length has been set and
  then synced. A failed write or flush fails its thread. The report is only printed for a finished
  copy, which exits with 0 only if nothing is listed, and with 1 only if something is.

### Where the proofs stop

- **At the command line.** That each option, such as `--no-holes` or `--retry`, reaches the proved
  code is only tested.
- **Between threads.** No proof follows a batch from one thread to another. The proof that the parts
  fit together restates the reader's claims, and nothing checks that restatement. That the threads
  share one ring, all run, are woken when they should be, and pass on their results and failures is
  tested. So is that the thread that saves the map hears just what the others tell it, of how far
  the writer has got and of lost sectors.
- **At the files.** The claims suppose that no other program changes either file meanwhile. The code
  on the files is proved to pass on the right offsets, bytes and length, but for zeros that it has
  just read there. That it has the right files, and that an emptied destination reads as zeros, is
  tested.
- **At a panic or a hang.** Nothing is proved never to panic, or to end. A copier that failed every
  time would meet most of these claims, so that a copy succeeds is tested.

## What's checked as it runs

- The ring refuses a batch that no thread holds, and the writer refuses a delivery that doesn't
  follow the last one. Each simulated device refuses a call that it doesn't allow. These are panics.
- Only the destination and the map can be opened to write, by the limits in package.stet. A copy
  fails if the source's size or modification time changes. Each save of the map checks that first,
  and that the map's name doesn't lead to either file.

## What's only tested

- Whole copies are compared with a plain copier's, with generated devices and bad sectors, with
  threads that overtake each other, and on real files of over 4 GiB. That includes the report's
  totals of reads and holes, and that both sides go through their simulated devices.
- That a copy never hangs is tested with every order of up to three readers' and the writer's calls
  on a ring of a few slots, and with the whole copier's steps in many orders.
- The overlap, the waiting times and the delay for a rate are tested exactly on a simulated clock.
  The overlap is also tested roughly on a real one.
- Reading the options and writing the report's text are tested, and so is keeping the report out of
  both files.
- A second copy, and a destination that becomes a link to the source, are tried at each of a copy's
  file operations. The second is also given each pair of the first one's files. Bad sectors are also
  tried on a simulated disk, below the simulated source.
- That a finished copy is whole and durable is tested with failing disks, kills and power cuts, and
  through a link. A failed flush is tested with a fake destination.
- Resumed copies are compared with a byte-by-byte model, in their bytes, map and requests. At each
  write and save, the map is checked against what a power cut would leave. Whole rescues are stopped
  by simulated kills, power cuts and disk errors, and by real kills, and then finished.
- The same goes for rereads, with good bytes that have gone unreadable. They're also tried over a
  damaged destination, and compared outside their stretches with a run without the option (rule 10).
- That the map is saved each second, that old holes stay, and each refusal of a map are tested. So
  are how much a stop loses of a slow destination's work, and the time and memory of a dead stretch.
