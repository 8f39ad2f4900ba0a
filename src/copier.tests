// What the tests in rules/ use to run the copier between devices in memory.
import io
import sim
import tasks
import ./byte_ranges { Range, RangeSet }
import ./device { ByteCount, Geometry }
import ./fakes { MemoryDestination, MemoryMaps, MemorySource, SmallGeometry }
import ./map_file { MapStore }
import ./plain_copy { Answers, plain_copy }
import ./plain_map { Mark, marks_of, parse }
import ./plain_resume { Pass, Rescue }
import ./simulated { Speed }
import ./stopped_rescues { NearOffset, Stopped, job_for, plan_for, with_damage }

with MapStore = MemoryMaps {}

pub const reads = Geometry { sector: 1, block: 3 }
pub const writes = Geometry { sector: 2, block: 4 }
pub const alphabet = "abcdefghijklmnopqrstuvwxyz"

pub fn copy_alphabet(ring_size: Int) {
  _ = run(
    Plan { source: reads, destination: writes, ring_size, bytes_per_flush: 5 },
    Job(alphabet.size),
    4,
  )
}

// A source whose file takes an uneven time to read, so that threads overtake each other.
pub data Uneven { step: Duration = 1ms }

pub Uneven is Source {
  fn read(self, at: Int, edit into: [u8]) -> Source.read {
    if Timer.sleep(@step * (1 + at * at % 7)) is :woke {
      Source.read(at, edit into)
    } else {
      :canceled
    }
  }
}

pub type SmallRing = ByteCount where it <= 40
pub type LargeRing = ByteCount where it <= 400
pub type CoreCount = Int where 1 <= it <= 5
pub type MaxSpan = ring.Count where it <= 8
pub data Setup { from: SmallGeometry, to: SmallGeometry, ring_size: SmallRing }

pub fn Setup.plan(self) -> Plan {
  Plan { source: @from.geometry(), destination: @to.geometry(), ring_size: @ring_size }
}

// A disk image is mostly long stretches of data or of zeros, which generated bytes seldom are.
pub data Stretch { is_zero: Bool, size: StretchSize }
pub type StretchSize = Size where it <= 200

pub fn image_of(stretches: [Stretch]) -> List<u8> {
  var image = List<u8>()
  for stretch in stretches {
    for _ in 0..stretch.size {
      image.push(if stretch.is_zero { 0 } else { u8(1 + image.size % 255) })
    }
  }

  image
}

pub type SpotStart = Int where 0 <= it < 600
pub type SpotSize = Int where 1 <= it <= 12
pub type Stretches = List<Stretch> where it.size <= 4

// Generated bad spots overlap, come in any order, and may be past the end.
pub data Damaged { stretches: Stretches, spots: List<(SpotStart, SpotSize)>, setup: Setup }

pub fn Damaged.plan(self) -> Plan {
  ranges = @spots.map(((start, size)) => Range { start, end: start + size })
  Plan { ..@setup.plan(), bad_spots: RangeSet.of(ranges) }
}

pub fn Damaged.expected(self, plan: Plan) -> Answers {
  var bad_sectors = List<Int>()
  for (start, size) in @spots {
    for offset in start..start + size { bad_sectors.push_unique(offset / plan.source.sector) }
  }

  plain_copy(image_of(@stretches), bad_sectors, plan.source, plan.destination, plan.leaves_holes)
}

fn rescue_after(pass: Pass, source: [u8], before: Rescue) -> Rescue {
  with Source = MemorySource { geometry: pass.from, bytes: source, bad_sectors: pass.bad_sectors },
      Destination = MemoryDestination { geometry: pass.to, bytes: before.bytes } {
    report = run(plan_for(pass, 100), job_for(pass, before), 4)
    Rescue { bytes: Destination.bytes, marks: marks_of(report.map) }
  }
}

test "a reread mends what it can read, loses no good byte, and changes nothing else" (
  stopped: Stopped,
  damage: List<(NearOffset, u8)>,
) {
  (source, left) = stopped.source_and_rescue()
  (before, pass) = (with_damage(left, damage), stopped.pass())
  after = rescue_after(pass, source, before)
  without = rescue_after(Pass { ..pass, rereads: [] }, source, before)
  for i, mark in before.marks {
    found = (after.bytes[i], after.marks[i])
    if not pass.is_reread(i) {
      expect found == (without.bytes[i], without.marks[i])
    } else if not pass.bad_sectors.has(i / pass.from.sector) {
      expect found == (source[i], Mark.good)
    } else {
      expect found == if mark is :good { (before.bytes[i], Mark.good) } else { (u8(0), Mark.bad) }
    }
  }
}

// Copies 600 sectors at 100 a second, and returns how many each save of the map had recorded.
fn recorded_by_each_save(block: ByteCount, byte: u8, bad_spots: RangeSet) -> List<Int> {
  sim.set_max_delay(0ms)
  plan = Plan {
    source: Geometry { sector: 1, block },
    destination: Geometry { sector: 1, block },
    ring_size: 4 * block,
    source_speed: Speed { latency: 10ms },
    bad_spots,
  }

  with Source = MemorySource { geometry: plan.source, bytes: [byte; 600] },
      Destination = MemoryDestination { geometry: plan.destination, bytes: [u8(0); 600] } {
    _ = run(plan, Job.from_map(parse("length 600"), false))
  }

  MapStore.saved.map(map => 600 - map.untried().byte_count())
}

test "the map is saved each second, through data, zeros or bad sectors" {
  (byte, bad_spots) = each((u8(1), RangeSet()), (u8(0), RangeSet()), (u8(1), RangeSet.below(600)))
  recorded = recorded_by_each_save(1, byte, bad_spots)
  expect recorded.size >= 6 and recorded.last() == 600
  for i in 0..5 { expect 100 * (i + 1) - 10 <= recorded[i] <= 100 * (i + 1) }
}

test "bad sectors are recorded while their block is still being split" {
  // Each bad sector takes two reads, less a few for the halves that are still to come.
  recorded = recorded_by_each_save(600, 1, RangeSet.below(600))
  expect recorded.size == 12 and recorded.last() == 600
  for i in 0..11 { expect 50 * (i + 1) - 5 <= recorded[i] <= 50 * (i + 1) }
}

// Notes when each map was saved, and how much of the copy's start it had recorded.
locked type TimedMaps { saves: List<(MonotonicTime, Int)> = [] }

TimedMaps is MapStore {
  fn save(edit self, map: RescueMap) -> MapStore.save {
    @saves.push((Clock.monotonic(), map.untried().ranges.first()?.start else map.length))
    :done
  }
}

type Blocks = ByteCount where it <= 300
type WriteMillis = Int where 20 <= it <= 300

test "whatever the block sizes, a stop only loses about a second of the destination's work" (
  source_block: Blocks,
  to: SmallGeometry,
  millis: WriteMillis,
  has_rate: Bool,
  is_resumed: Bool,
  core_count: CoreCount,
) {
  sim.set_max_delay(0ms)
  destination = to.geometry()
  (block, length) = (destination.block, 200 * destination.block)
  speed = if has_rate {
    Speed { bytes_per_second: (1000 * block).ceil_div(millis) }
  } else {
    Speed { latency: 1ms * millis }
  }

  source = Geometry { sector: 1, block: source_block * block + 1 }
  plan = Plan { source, destination, ring_size: 4 * source.block, destination_speed: speed }

  // A resumed copy has to write even zeros, as its destination has other bytes.
  job = Job.from_map(parse("length {length}{if is_resumed { "\n0..1 bad" } else { "" }}"), true)
  start = Clock.monotonic()
  with Source = MemorySource {
    geometry: source,
    bytes: List.filled(length, u8(Int(not is_resumed))),
  },
      Destination = MemoryDestination {
        geometry: destination,
        bytes: List.filled(length, u8(Int(is_resumed))),
      },
      MapStore = TimedMaps {} {
    _ = run(plan, job, core_count)

    // The worst time to stop is just before a save. The destination is never idle.
    var recorded = 0
    for (time, next_recorded) in MapStore.saves {
      done = speed.time_for(recorded / block, recorded)
      expect time - start - done <= 1s + max(100ms, 1ms * millis) + 5ms
      recorded = next_recorded
    }

    expect recorded == length
  }
}

// A destination that keeps apart what a power cut would leave, and checks each map against that.
locked type Audited {
  source: List<u8>,
  bad: List<Bool>,
  cached: List<u8>,
  durable: List<u8>,
  marks: List<Mark>,
}

fn Audited.expect_map_is_true(self) {
  for i, mark in @marks {
    if mark is :untried { continue }
    byte = if mark is :good { @source[i] } else { 0 }
    expect @cached[i] == byte and @durable[i] == byte and (mark is :bad) == @bad[i]
  }
}

Audited is Destination {
  fn read(self, at: Int, edit into: [u8]) -> Destination.read {
    for i in 0..into.size { into[i] = @cached.get(at + i) else 0 }
    :done
  }

  fn write(edit self, at: Int, bytes: [u8]) -> Destination.write {
    size = min(bytes.size, @cached.size - at)
    @cached[at..at + size].copy_from(bytes[..size])
    @expect_map_is_true()
    :done
  }

  fn flush(edit self) -> Destination.flush {
    @durable = @cached
    :done
  }

  fn finish(edit self, _length: Int) -> Destination.finish {
    @durable = @cached
    :done
  }
}

Audited is MapStore {
  fn save(edit self, map: RescueMap) -> MapStore.save {
    marks = marks_of(map)
    for i, mark in @marks { expect mark is :untried or marks[i] == mark }
    @marks = marks
    @expect_map_is_true()
    :done
  }
}

test "at every moment, the saved map is true of what a power cut would leave" (
  stopped: Stopped,
  ring_size: SmallRing,
  core_count: CoreCount,
  is_slow: Bool,
) {
  (source, before) = stopped.source_and_rescue()
  pass = stopped.pass()
  plan = Plan {
    ..plan_for(pass, ring_size),
    destination_speed: Speed { latency: if is_slow { 400ms } else { 0s } },
  }

  job = job_for(pass, before)
  after = pass.resume(source, before).rescue
  with Source = MemorySource { geometry: pass.from, bytes: source, bad_sectors: pass.bad_sectors },
      Destination, MapStore = Audited {
        source,
        bad: after.marks.map(mark => mark is :bad),
        cached: before.bytes,
        durable: before.bytes,
        marks: marks_of(job.map),
      } {
    // The source is so slow that the map is saved every few reads, even with several threads.
    _ = with Source = Uneven { step: 70ms } { run(plan, job, core_count) }
    expect MapStore.marks == after.marks
  }
}

// A destination whose flushes are slow and succeed, because the last sync hears of the lost write.
data Overtaken {}

Overtaken is Destination {
  fn flush(self) -> Destination.flush {
    _ = tasks.uncanceled(2h, () => Timer.sleep(1h))
    :done
  }

  fn finish(self, _length: Int) -> Destination.finish { :failed(io.error("out", :other)) }

  forward read, write
}

fn rescue_alphabet() {
  plan = Plan {
    source: reads,
    destination: writes,
    ring_size: 6,
    source_speed: Speed { latency: 400ms },
  }

  _ = run(plan, Job.from_map(parse("length 26"), false))
}

test "nothing is recorded after a sync has failed, whichever thread heard of it"
    with Source = MemorySource { geometry: reads, bytes: alphabet.bytes },
      Destination = MemoryDestination { geometry: writes } {
  with Destination = Overtaken {} {
    expect rescue_alphabet() fails io.Error { reason: :other, .. }
  }

  Destination.flush.answer_next(:failed(io.error("out", :other)))
  expect rescue_alphabet() fails io.Error { reason: :other, .. }
  expect MapStore.saved.is_empty()
}

test "a map that can't be saved stops the copy at once"
    with Source = MemorySource { geometry: reads, bytes: alphabet.bytes },
      Destination = MemoryDestination { geometry: writes } {
  MapStore.save.answer_next(:failed(io.error("map", :full)))
  expect rescue_alphabet() fails map_file.NotSaved { .. }
  expect Destination.finish never called
}
