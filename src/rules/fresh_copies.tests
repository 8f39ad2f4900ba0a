// Rules 1 to 4 in a fresh copy: its bytes, its length, its holes and its requests. The devices in
// memory check rule 4 in every test that uses them.
import file_details
import server/scenarios {
  CommandResult, main_host, read_file, read_file_bytes, run_command, write_file,
}
import ../byte_ranges { Range }
import ../copier { CoreCount, Damaged, LargeRing, MaxSpan, Setup, Stretch, Uneven, image_of, run }
import ../device { Destination, Source }
import ../fakes { MemoryDestination, MemoryMaps, MemorySource, SmallGeometry }
import ../job { Job }
import ../main { sample, with_tool }
import ../map_file { MapStore }
import ../plain_copy { Answers, plain_copy }
import ../plan { Plan }

with MapStore = MemoryMaps {}

test "a copy replaces all of an older, longer file" with scenarios {
  with_tool(() => {
    write_file("out", "x".repeat(2000))
    expect run_command("in out").exit_code == 0
    expect read_file("out") == sample
  })
}

test "an empty source gives an empty copy" with scenarios {
  with_tool(() => {
    outcome = run_command("folder/file out")
    expect outcome.exit_code == 0
    expect outcome.stdout.starts_with("copied 0 bytes")
      and outcome.stdout.ends_with("no bad ranges\n")
    expect read_file("out") == ""
  })
}

test "an empty source has no sector to be bad, and empties an older file" with scenarios {
  with_tool(() => {
    write_file("out", "old")
    expect run_command("folder/file out --brief --bad 0..1")
      == CommandResult { stdout: "no bad ranges\n" }
    expect read_file("out") == ""
  })
}

test "a read-only source is copied" with scenarios {
  with_tool(() => {
    main_host().run_function(() => file_details.chmod("in", 0x124))  // r--r--r--
    expect run_command("in out").exit_code == 0 and read_file("out") == sample
  })
}

test "--no-holes writes the zeros" with scenarios {
  with_tool(() => {
    write_file("zeros", [u8(0); 1500])
    expect run_command("zeros a --dest-block 512").stdout.contains("0 writes, 3 holes")
    expect run_command("zeros b --dest-block 512 --no-holes").stdout.contains("3 writes, 0 holes")
    for name in ["a", "b"] { expect read_file_bytes(name) == List.filled(1500, u8(0)) }
  })
}

type Sector = Int where 0 <= it < 30

// Finds the runs of offsets below `length` that are bad, one byte at a time.
fn runs_where(length: Size, is_bad: fn(Int) -> Bool) -> List<Range> {
  var runs = List<Range>(), start = 0
  for i in 0..=length {
    if i < length and is_bad(i) { continue }
    if start < i { runs.push(Range { start, end: i }) }
    start = i + 1
  }

  runs
}

test "the copy and its bad ranges match a model, whatever the geometries and the ring" (
  bytes: List<u8>,
  bad: List<Sector>,
  setup: Setup,
)
    with Source = MemorySource {
      geometry: setup.from.geometry(),
      bytes,
      bad_sectors: bad.map(n => Int(n)),
    },
      Destination = MemoryDestination { geometry: setup.to.geometry() } {
  report = run(setup.plan(), Job(bytes.size))

  sector = setup.from.sector
  expect Destination.bytes
    == List.filled_by(bytes.size, i => if bad.any(n => n == i / sector) { u8(0) } else { bytes[i] })
  expect report.map.bad.ranges == runs_where(bytes.size, i => bad.any(n => n == i / sector))
}

type ImageSector = Int where 0 <= it < 200

test "a disk image gets the plain copy's bytes, bad ranges and counts" (
  stretches: List<Stretch>,
  bad: List<ImageSector>,
  from: SmallGeometry,
  to: SmallGeometry,
  ring_size: LargeRing,
  leaves_holes: Bool,
  core_count: CoreCount,
) {
  (bytes, bad_sectors) = (image_of(stretches), bad.map(n => Int(n)))
  plan = Plan { source: from.geometry(), destination: to.geometry(), ring_size, leaves_holes }
  with Source = MemorySource { geometry: plan.source, bytes, bad_sectors },
      Destination = MemoryDestination { geometry: plan.destination } {
    report = run(plan, Job(bytes.size), core_count)
    expect Answers.of(report, Destination.bytes)
      == plain_copy(bytes, bad_sectors, plan.source, plan.destination, leaves_holes)
  }
}

test "threads that overtake each other still make the plain copy" (
  damaged: Damaged,
  max_span: MaxSpan,
  core_count: CoreCount,
) {
  plan = Plan { ..damaged.plan(), max_span, bytes_per_flush: 100 }
  bytes = image_of(damaged.stretches)
  with Source = MemorySource { geometry: plan.source, bytes },
      Destination = MemoryDestination { geometry: plan.destination } {
    report = with Source = Uneven {} { run(plan, Job(bytes.size), core_count) }
    expect Answers.of(report, Destination.bytes) == damaged.expected(plan)
  }
}
