// Makes whatever holds a device's bytes act like a slow, strict and damaged device.
import ./byte_ranges { Range, RangeSet }
import ./device { ByteCount, Destination, Geometry, Source }

pub data Speed {
  latency: Duration = 0s,               // for each request
  bytes_per_second: ByteCount? = none,  // none if there's no limit
}

pub fn Speed.is_unlimited(self) -> Bool { @latency <= 0s and @bytes_per_second is none }

pub fn Speed.time_for(self, requests: Int, bytes: Int) -> Duration {
  latency = @latency * requests
  rate = @bytes_per_second else return latency
  latency + (Duration.from_float_seconds(F64(bytes) / F64(rate)) else forever)
}

// Delays a device's requests. It works from totals, so that neither rounding nor a sleep that ends
// late adds up over many small requests.
type Pacer { speed: Speed, requests: Int = 0, bytes: Int = 0, slept: Duration = 0s }

// Returns false if the wait was interrupted.
fn Pacer.wait_for(edit self, requests: Size, size: Size) -> Bool {
  @requests += requests
  @bytes += size
  owed = @speed.time_for(@requests, @bytes) - @slept
  if owed <= 0s { return true }

  start = Clock.monotonic()
  if Timer.sleep(owed) is :timed_out | :canceled | :malformed { return false }
  @slept += Clock.monotonic() - start
  true
}

pub type SimulatedSource { geometry: Geometry, pacer: Pacer, bad_spots: RangeSet }

// A sector is unreadable if any of its bytes is in `bad_spots`.
pub fn SimulatedSource.new(
  geometry: Geometry,
  speed: Speed,
  take bad_spots: RangeSet,
) -> SimulatedSource {
  SimulatedSource { geometry, pacer: Pacer { speed }, bad_spots }
}

pub SimulatedSource is Source {
  // A request that fails takes as long as one that works. But a run is all or nothing: if any of it
  // is unreadable, none of its requests count as made, and the reader has to make them again.
  fn read(edit self, at: Int, edit into: [u8]) -> Source.read {
    if not @geometry.allows_read(at, into.size) { panic("the source doesn't allow this read") }
    is_damaged = @bad_spots.overlaps(Range { start: at, end: at + into.size })
    answer: Source.read = if is_damaged { :unreadable } else { Source.read(at, edit into) }
    if answer is :timed_out | :canceled | :malformed { return answer }

    requests = @geometry.block_count(into.size)
    if requests > 1 and answer is :unreadable { return answer }
    if @pacer.wait_for(requests, into.size) { answer } else { :canceled }
  }
}

pub type SimulatedDestination { geometry: Geometry, pacer: Pacer }

pub fn SimulatedDestination.new(geometry: Geometry, speed: Speed) -> SimulatedDestination {
  SimulatedDestination { geometry, pacer: Pacer { speed } }
}

pub SimulatedDestination is Destination {
  fn write(edit self, at: Int, bytes: [u8]) -> Destination.write {
    if not @geometry.allows_run(at, bytes.size) {
      panic("the destination doesn't allow this write")
    }

    if not @pacer.wait_for(@geometry.block_count(bytes.size), bytes.size) { return :canceled }
    Destination.write(at, bytes)
  }

  forward flush, finish
}
