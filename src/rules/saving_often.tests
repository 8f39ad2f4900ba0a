// Beyond rule 8, README.md promises that a stop only loses about a second of work.
import sim
import tasks
import server/scenarios { power_loss, read_file, run_command, start_command }
import ../byte_ranges { RangeSet }
import ../copier { CoreCount, run }
import ../device { ByteCount, Destination, Geometry, Source }
import ../fakes { MemoryDestination, MemoryMaps, MemorySource, SmallGeometry }
import ../job { Job }
import ../main { checked_marks, sample, with_tool }
import ../map_file { MapStore }
import ../plain_map { parse }
import ../plan { Plan }
import ../rescue_map { RescueMap }
import ../simulated { Speed }

with MapStore = MemoryMaps {}

test "a power cut only loses the last second, and what was in flight" with scenarios {
  with_tool(() => {
    command = "in out --map map --source-sector 1 --source-block 1 --dest-sector 1 --dest-block 1"
    _ = start_command("{command} --source-latency 200ms")
    _ = tasks.sleep(4500ms)
    power_loss()
    good = checked_marks().count(mark => mark is :good)
    expect 17 <= good <= 22

    outcome = run_command("{command} --bad 0..{good}")
    expect outcome.exit_code == 0 and read_file("out") == sample
    expect outcome.stdout.starts_with("resumed with {good} bytes already good\n")
  })
}

test "each stopped run adds what a slow destination took, though a source block takes far longer"
    with scenarios {
  speed = each("--dest-latency 400ms", "--dest-rate 2")
  with_tool(() => {
    for run in 1..=3 {
      _ = start_command("in out --map map --source-block 1M --dest-sector 1 --dest-block 1 {speed}")
      _ = tasks.sleep(4500ms)
      power_loss()
      expect checked_marks().count(mark => mark is :good) >= 7 * run
    }
  })
}

// Copies 600 sectors at 100 a second, and returns how many each save of the map had recorded.
fn recorded_by_each_save(block: ByteCount, byte: u8, bad_spots: RangeSet) -> List<Int> {
  sim.set_max_delay(0ms)
  plan = Plan {
    source: Geometry { sector: 1, block },
    destination: Geometry { sector: 1, block },
    ring_size: 4 * block,
    source_speed: Speed { latency: 10ms },
    bad_spots,
  }

  with Source = MemorySource { geometry: plan.source, bytes: [byte; 600] },
      Destination = MemoryDestination { geometry: plan.destination, bytes: [u8(0); 600] } {
    _ = run(plan, Job.from_map(parse("length 600"), false))
  }

  MapStore.saved.map(map => 600 - map.untried().byte_count())
}

test "the map is saved each second, through data, zeros or bad sectors" {
  (byte, bad_spots) = each((u8(1), RangeSet()), (u8(0), RangeSet()), (u8(1), RangeSet.below(600)))
  recorded = recorded_by_each_save(1, byte, bad_spots)
  expect recorded.size >= 6 and recorded.last() == 600
  for i in 0..5 { expect 100 * (i + 1) - 10 <= recorded[i] <= 100 * (i + 1) }
}

test "bad sectors are recorded while their block is still being split" {
  // Each bad sector takes two reads, less a few for the halves that are still to come.
  recorded = recorded_by_each_save(600, 1, RangeSet.below(600))
  expect recorded.size == 12 and recorded.last() == 600
  for i in 0..11 { expect 50 * (i + 1) - 5 <= recorded[i] <= 50 * (i + 1) }
}

// Notes when each map was saved, and how much of the copy's start it had recorded.
locked type TimedMaps { saves: List<(MonotonicTime, Int)> = [] }

TimedMaps is MapStore {
  fn save(edit self, map: RescueMap) -> MapStore.save {
    @saves.push((Clock.monotonic(), map.untried().ranges.first()?.start else map.length))
    :done
  }
}

type Blocks = ByteCount where it <= 300
type WriteMillis = Int where 20 <= it <= 300

test "whatever the block sizes, a stop only loses about a second of the destination's work" (
  source_block: Blocks,
  to: SmallGeometry,
  millis: WriteMillis,
  has_rate: Bool,
  is_resumed: Bool,
  core_count: CoreCount,
) {
  sim.set_max_delay(0ms)
  destination = to.geometry()
  (block, length) = (destination.block, 200 * destination.block)
  speed = if has_rate {
    Speed { bytes_per_second: (1000 * block).ceil_div(millis) }
  } else {
    Speed { latency: 1ms * millis }
  }

  source = Geometry { sector: 1, block: source_block * block + 1 }
  plan = Plan { source, destination, ring_size: 4 * source.block, destination_speed: speed }

  // A resumed copy has to write even zeros, as its destination has other bytes.
  job = Job.from_map(parse("length {length}{if is_resumed { "\n0..1 bad" } else { "" }}"), true)
  start = Clock.monotonic()
  with Source = MemorySource {
    geometry: source,
    bytes: List.filled(length, u8(Int(not is_resumed))),
  },
      Destination = MemoryDestination {
        geometry: destination,
        bytes: List.filled(length, u8(Int(is_resumed))),
      },
      MapStore = TimedMaps {} {
    _ = run(plan, job, core_count)

    // The worst time to stop is just before a save. The destination is never idle.
    var recorded = 0
    for (time, next_recorded) in MapStore.saves {
      done = speed.time_for(recorded / block, recorded)
      expect time - start - done <= 1s + max(100ms, 1ms * millis) + 5ms
      recorded = next_recorded
    }

    expect recorded == length
  }
}
