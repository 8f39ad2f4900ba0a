# overcopy

Copies a file between two simulated block devices, reading and writing at once through one fixed
ring. It converts between the devices' block sizes, leaves blocks of zeros as holes, and splits a
failed read until only the bad sectors are lost. Those become zeros in the copy, and are listed.

## Running it

Build it with `stet build -o overcopy`. This copies from a scratched CD to a slower disk:

    { head -c 6M /dev/urandom; head -c 2M /dev/zero; head -c 1000 /dev/urandom; } > disk.img
    ./overcopy disk.img copy.img \
      --source-sector 2352 --source-rate 8M --source-latency 1ms \
      --dest-sector 4K --dest-block 128K --dest-rate 6M \
      --bad 100000..100001 --bad 5M..5130K

The two devices need 2.2 s between them, and the copy takes as long as the slower one:

    copied 8,389,608 bytes in 1.202s
    reader: 152 reads, 18 failed; worked 1.196s, waited 0.000s for room in the ring
    writer: 49 writes, 16 holes; worked 1.012s, waited 0.189s for data
    2 bad ranges, 14,112 bytes filled with zeros:
      98784..101136
      5242608..5254368

Each device is a regular file. Every option is optional, sizes take binary units, and a range leaves
out its end. **The destination is overwritten in place,** so a failed copy leaves only a part.

| Option | What it sets | Default |
|-|-|-|
| `--source-sector`, `--dest-sector` | What each request's offset and size are multiples of | 512 |
| `--source-block`, `--dest-block` | The largest request. The destination's is also a hole's size | 64K, rounded up to whole sectors |
| `--source-latency`, `--dest-latency` | The delay for each request, such as `5ms` | none |
| `--source-rate`, `--dest-rate` | Bytes per second | no limit |
| `--bad START..END` | Makes the sectors that these bytes touch unreadable. It can be repeated | none |
| `--no-holes` | Writes blocks of zeros too | off |
| `--ring` | The ring's size, rounded up to whole source blocks | 4M, or four of the larger block if that's more |

It exits with 0 for a perfect copy, 1 for a finished copy with bad ranges, 2 if it refused to start,
and 3 if the copy failed or its report couldn't be printed. Sizes that don't fit in memory end it
with 102.

With no simulated delays it's about as fast as `dd conv=sparse,fsync`: 1 to 2 s for 1 GiB of data,
and about 1 s for 4 GiB of zeros. With 512-byte blocks it's about a fifth slower than `dd`.

## What's proved

These are proved of each step, for any data and any sector and block sizes.

- **Reading a block** gives the source's byte at each offset, or else a zero that's in the list of
  bad ranges. A byte is only listed after a read of its sector alone has failed. A bad sector never
  stops the copy, and the list stays sorted and merged.
- **The ring** gives back the blocks that went in, in order. It only refuses one when it's full, and
  only has none to give when it's empty.
- **The writer** puts each byte that it's given at its own offset, leaves out nothing but zeros, and
  ends by setting the length to the number of bytes that it was given.
- **Every request** is aligned to its device's sectors, and is no larger than a block.

## What's only tested, or checked as it runs

- The loops and threads that join those steps into a whole copy are tested against a model, with
  generated devices and bad sectors, and on real files of over 4 GiB.
- That a copy never hangs is tested with the threads' steps in many orders. The overlap and the
  waiting times are tested exactly on a simulated clock, and roughly on a real one.
- That every block of zeros does become a hole is tested, as are the options and the report's text.
- That a copy is only reported as finished once it's whole and durable is tested with failing disks,
  kills and power cuts.
- Each run checks that the source isn't the destination, and that its size and modification time
  didn't change during the copy.
