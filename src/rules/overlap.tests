// Rule 5: neither side waits while the ring has work for it, and a copy never hangs. ring.tests
// tries every order of the calls on a small ring.
import io
import sim
import server/scenarios { main_host, run_command, start_command }
import ../copier { Damaged, alphabet, copy_alphabet, image_of, reads, run, writes }
import ../device { Destination, Geometry, Source }
import ../fakes { MemoryDestination, MemoryMaps, MemorySource }
import ../job { Job }
import ../main { with_tool }
import ../map_file { MapStore }
import ../plain_copy { Answers, plain_copy }
import ../plan { Plan }
import ../report { Report, Times }
import ../simulated { Speed }

with MapStore = MemoryMaps {}

// Copies 20 blocks of one byte through four slots, on a clock that only the devices advance.
fn timed_copy(read_time: Duration, write_time: Duration) -> Report {
  sim.set_max_delay(0ms)
  geometry = Geometry { sector: 1, block: 1 }
  plan = Plan {
    source: geometry,
    destination: geometry,
    ring_size: 4,
    source_speed: Speed { latency: read_time },
    destination_speed: Speed { latency: write_time },
  }

  with Source = MemorySource { geometry, bytes: [u8(1); 20] },
      Destination = MemoryDestination { geometry } {
    run(plan, Job(20))
  }
}

test "two equally slow devices take the time of one, and one more block" {
  report = timed_copy(10ms, 10ms)
  expect report.elapsed == 210ms
  expect report.reading.times == Times { working: 200ms, waiting: 0s }
  expect report.writing.times == Times { working: 200ms, waiting: 10ms }
}

test "a slow source keeps the writer waiting" {
  report = timed_copy(30ms, 10ms)
  expect report.elapsed == 610ms
  expect report.reading.times == Times { working: 600ms, waiting: 0s }
  expect report.writing.times == Times { working: 200ms, waiting: 410ms }
}

test "a slow destination keeps the reader waiting, once it has filled the ring" {
  report = timed_copy(10ms, 30ms)
  expect report.elapsed == 610ms
  expect report.writing.times == Times { working: 600ms, waiting: 10ms }

  // The last block gets its slot when the writer takes the 16th, at 10 + 15 * 30 ms.
  expect report.reading.times == Times { working: 200ms, waiting: 260ms }
}

test "a slow destination writes a block as soon as zeros complete it" {
  sim.set_max_delay(0ms)
  plan = Plan {
    source: Geometry { sector: 1, block: 1 },
    destination: Geometry { sector: 1, block: 2 },
    ring_size: 4,
    source_speed: Speed { latency: 10ms },
    destination_speed: Speed { latency: 30ms },
  }

  with Source = MemorySource { geometry: plan.source, bytes: [1, 0, 0, 0, 0, 0] },
      Destination = MemoryDestination { geometry: plan.destination } {
    expect run(plan, Job(6)).elapsed == 60ms
  }
}

test "each device takes one latency for each of the plain copy's requests" (damaged: Damaged) {
  sim.set_max_delay(0ms)

  // This is short enough for a batch to be a run. A test's timer only counts milliseconds.
  speed = Speed { latency: 125us }
  plan = Plan { ..damaged.plan(), source_speed: speed, destination_speed: speed }
  bytes = image_of(damaged.stretches)
  with Source = MemorySource { geometry: plan.source, bytes },
      Destination = MemoryDestination { geometry: plan.destination } {
    (report, expected) = (run(plan, Job(bytes.size)), damaged.expected(plan))
    expect Answers.of(report, Destination.bytes) == expected
    expect report.reading.times.working == 1ms * expected.reading.reads.ceil_div(8)
    expect report.writing.times.working == 1ms * expected.writing.written.ceil_div(8)
  }
}

test "each speed option slows its own device" with scenarios {
  with_tool(() => {
    // Each side makes one request, of 512 bytes.
    speeds = "--source-latency 10s --source-rate 512 --dest-latency 20s --dest-rate 256"
    lines = run_command("in out {speeds}").stdout.lines().map(line => Text(line))
    expect lines[1].contains("worked 11.") and lines[1].contains("waited 0.")
    expect lines[2].contains("worked 22.") and lines[2].contains("waited 11.")
  })
}

test "the two sides can take their steps in any order"
    with Source = MemorySource { geometry: reads, bytes: alphabet.bytes },
      Destination = MemoryDestination { geometry: writes } {
  ring_size = each(1, 6, 9, 100)
  simulate(only: [], () => copy_alphabet(ring_size))
  expect Destination.bytes == alphabet.bytes
}

// A destination whose file is slow, though the plan gives it no delay.
data Stalling {}

Stalling is Destination {
  fn write(self, at: Int, bytes: [u8]) -> Destination.write {
    if Timer.sleep(1m) is :woke { Destination.write(at, bytes) } else { :canceled }
  }

  forward read, flush, finish
}

test "several threads can read at once, and run out of slots or buffers behind a stalled writer" {
  geometry = Geometry { sector: 1, block: 1 }
  plan = Plan { source: geometry, destination: writes, ring_size: 7, max_span: 4 }
  bytes = concat(["abcdefg", List.filled(each(3, 60), u8(0)), "ijklmnopqrstuvwx", [u8(0); 9]])
  bad_sectors: List<Int> = [2, 3, 4, 9]
  with Source = MemorySource { geometry, bytes, bad_sectors },
      Destination = MemoryDestination { geometry: writes } {
    expect plan.reading_threads(plan.batches(Job(bytes.size)), 4) == 4
    report =
      simulate(only: [], () => with Destination = Stalling {} { run(plan, Job(bytes.size), 4) })
    expect Answers.of(report, Destination.bytes)
      == plain_copy(bytes, bad_sectors, geometry, writes, true)
  }
}

test "a failed write stops a reader that's waiting for room"
    with Source = MemorySource { geometry: reads, bytes: alphabet.bytes },
      Destination = MemoryDestination { geometry: writes } {
  Destination.write.answer_next(:failed(io.error("out", :full)))
  ring_size = each(1, 12)
  expect simulate(only: [], () => copy_alphabet(ring_size)) fails io.Error { reason: :full, .. }
  expect Destination.finish never called
}

test "a failed read stops a writer that's waiting for a block"
    with Source = MemorySource { geometry: reads, bytes: alphabet.bytes },
      Destination = MemoryDestination { geometry: writes } {
  Source.read.answer_next(:failed(io.error("in", :changed)))
  ring_size = each(1, 12)
  expect simulate(only: [], () => copy_alphabet(ring_size)) fails io.Error { reason: :changed, .. }
  expect Destination.finish never called
}

test "when one side fails, the other doesn't sit out its device's delay" with scenarios {
  with_tool(() => {
    main_host().edit_disk(disk => { disk.free_bytes = 0 })
    devices = "--source-sector 8 --source-block 8 --dest-sector 8 --dest-block 8"
    expect start_command("in out {devices} --source-latency 1h").wait_for_exit(61m) == 3
  })
}
