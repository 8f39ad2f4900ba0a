import sim
import ./fakes { MemoryDestination, MemorySource }

const geometry = Geometry { sector: 4, block: 100 }

test "a bad spot spoils the whole of each sector that it touches"
    with Source = MemorySource { geometry, bytes: [u8(1); 16] } {
  var buffer = [u8(0); 4]
  with Source = SimulatedSource(geometry, Speed {}, RangeSet.of([Range { start: 7, end: 9 }])) {
    for (at, is_bad) in [(0, false), (4, true), (8, true), (12, false)] {
      expect Source.read(at, edit buffer) == if is_bad { :unreadable } else { :done }
    }
  }
}

test "delays that are shorter than the timer's step still add up exactly"
    with Destination = MemoryDestination { geometry } {
  sim.set_max_delay(0ms)
  start = Clock.monotonic()

  // Each write takes 150us, and then 100us for its bytes. A test's timer only counts milliseconds.
  speed = Speed { latency: 150us, bytes_per_second: 1_000_000 }
  with Destination = SimulatedDestination(geometry, speed) {
    for _ in 0..400 { expect Destination.write(0, [u8(1); 100]) is :done }
  }

  expect Clock.monotonic() - start == 100ms
}

test "a run of writes takes as long as its blocks would one by one"
    with Destination = MemoryDestination { geometry } {
  sim.set_max_delay(0ms)
  start = Clock.monotonic()
  with Destination = SimulatedDestination(geometry, Speed { latency: 1s, bytes_per_second: 4 }) {
    expect Destination.write(0, [u8(1); 204]) is :done
  }

  expect Clock.monotonic() - start == 3s + 51s
}

test "reading the destination back takes no time"
    with Destination = MemoryDestination { geometry, bytes: [u8(1); 8] } {
  sim.set_max_delay(0ms)
  start = Clock.monotonic()
  var buffer = [u8(0); 4]
  with Destination = SimulatedDestination(geometry, Speed { latency: 1s }) {
    expect Destination.read(4, edit buffer) is :done and buffer == [1, 1, 1, 1]
  }

  expect Clock.monotonic() == start
}

test "a run of reads takes as long as its blocks would, or no time if it's unreadable"
    with Source = MemorySource { geometry, bytes: [u8(1); 300] } {
  sim.set_max_delay(0ms)
  start = Clock.monotonic()
  var buffer = [u8(0); 200]
  bad_spots = RangeSet.of([Range { start: 250, end: 251 }])
  with Source = SimulatedSource(geometry, Speed { latency: 1s }, bad_spots) {
    expect Source.read(0, edit buffer) is :done and Clock.monotonic() - start == 2s
    expect Source.read(100, edit buffer) is :unreadable and Clock.monotonic() - start == 2s
    expect Source.read(200, edit buffer[..100]) is :unreadable and Clock.monotonic() - start == 3s
  }
}
