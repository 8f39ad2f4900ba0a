# overcopy

Copies a file between two simulated block devices, reading and writing at once through one fixed
ring. It converts between the devices' block sizes, leaves blocks of zeros as holes, and splits a
failed read until only the bad sectors are lost. Those become zeros in the copy, and are listed.

## Running it

Build it with `stet build -o overcopy`. This copies from a scratched CD to a slower disk:

    { head -c 6M /dev/urandom; head -c 2M /dev/zero; head -c 1000 /dev/urandom; } > disk.img
    ./overcopy disk.img copy.img \
      --source-sector 2352 --source-rate 8M --source-latency 1ms \
      --dest-sector 4K --dest-block 128K --dest-rate 6M \
      --bad 100000..100001 --bad 5M..5130K

The two devices need 2.2 s between them, and the copy takes as long as the slower one:

    copied 8,389,608 bytes in 1.202s
    reader: 152 reads, 18 failed; worked 1.196s, waited 0.000s for room in the ring
    writer: 49 writes, 16 holes; worked 1.012s, waited 0.189s for data
    2 bad ranges, 14,112 bytes filled with zeros:
      98784..101136
      5242608..5254368

Each device is a regular file. Every option is optional, sizes take binary units, and a range leaves
out its end. **The destination is overwritten in place,** so a failed copy leaves only a part.

| Option | What it sets | Default |
|-|-|-|
| `--source-sector`, `--dest-sector` | What each request's offset and size are multiples of | 512 |
| `--source-block`, `--dest-block` | The largest request. The destination's is also a hole's size | 64K, rounded up to whole sectors |
| `--source-latency`, `--dest-latency` | The delay for each request, such as `5ms` | none |
| `--source-rate`, `--dest-rate` | Bytes per second | no limit |
| `--bad START..END` | Makes the sectors that these bytes touch unreadable. It can be repeated | none |
| `--no-holes` | Writes blocks of zeros too | off |
| `--ring` | The ring's size, rounded up to whole batches | 1536K, or 4M if a device has a delay, or four of the larger block if that's more |

It exits with 0 for a perfect copy, 1 for a finished copy with bad ranges, 2 if it refused to start,
and 3 if the copy failed or its report couldn't be printed. Sizes that don't fit in memory end it
with 102.

## Speed

Blocks go through the ring in batches of up to 256K, or singly if they're larger. The simulated
devices count and delay each block as a request, but the real files get a batch in one call. A
source with no delay is read by up to four threads. Batches of zeros stay out of the ring unless the
destination has a delay, and another thread flushes the copy as it's written.

These times are from `bench/load.py`, on four cores of a noisy virtual machine. The image is 4 GiB,
three fifths of it data, and starts in the system's cache.

| Load | On disk | In memory | Peak memory |
|-|-|-|-|
| The defaults | 2.5 s | 1.7 s | 4.8 MiB |
| 4K blocks on both sides | 2.6 s | 1.8 s | 4.8 MiB |
| 512-byte blocks to 4K | 2.2 s | 1.7 s | 4.7 MiB |
| 1M blocks to 4K | 2.3 s | 1.8 s | 8.7 MiB |
| 2352-byte sectors with 2,000 bad spots | 2.3 s | 1.9 s | 6.7 MiB |
| A sparse 32 GiB image, nearly all zeros | 5.3 s | 0.7 s | 4.8 MiB |
| 512 MiB between two 200M devices | 2.7 s | 2.8 s | 5.6 MiB |

The first five are limited by how fast the system takes writes to one file. A source's holes are
read like any other zeros.

## What's proved

These are proved of each step, for any data and any sector and block sizes.

- **Reading a batch** gives the source's byte at each offset, or else a zero that's in the list of
  bad ranges. A byte is only listed after a read of its sector alone has failed. A bad sector never
  stops the copy, and each thread's list stays sorted and merged.
- **The ring** gives back the batches that went in, in the order of their slots, and only passes
  over those that were dropped. It only refuses a slot when it has none free, and only has nothing
  to give when its oldest slot isn't filled.
- **The test for zeros** says yes exactly when every byte is zero.
- **The writer** puts each byte that it's given at its own offset, leaves out nothing but zeros, and
  ends by setting the length to the number of bytes that it was given.
- **Every read or write** is aligned to its device's sectors. It's either no larger than a block, or
  a run of blocks that starts where a block does.

## What's only tested, or checked as it runs

- The loops and threads that join those steps into a whole copy are tested against a plain copier,
  with generated devices and bad sectors, and on real files of over 4 GiB. That covers sharing out
  the batches and buffers, dropping only batches of zeros, and joining the threads' bad ranges.
- That a run is counted and delayed as one request for each block is tested.
- That a copy never hangs is tested with the threads' steps in many orders. The overlap and the
  waiting times are tested exactly on a simulated clock, and roughly on a real one.
- That every block of zeros does become a hole is tested, as are the options and the report's text.
- That a copy is only reported as finished once it's whole and durable is tested with failing disks,
  kills and power cuts. A failed flush is tested with a fake destination.
- Each run checks that the source isn't the destination, and that its size and modification time
  didn't change during the copy.
