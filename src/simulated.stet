// Makes whatever holds a device's bytes act like a slow, strict and damaged device.
import ./byte_ranges { Range, RangeSet }
import ./device { ByteCount, Destination, Geometry, Request, Source }

pub data Speed {
  latency: Duration = 0s,               // for each request
  bytes_per_second: ByteCount? = none,  // none if there's no limit
}

pub fn Speed.is_unlimited(self) -> Bool { @latency <= 0s and @bytes_per_second is none }

pub fn Speed.time_for(self, requests: Int, bytes: Size) -> Duration {
  claim result >= @latency * requests
  claim if @bytes_per_second is none { result == @latency * requests }

  latency = @latency * requests
  rate = @bytes_per_second else return latency
  latency + (Duration.from_float_seconds(F64(bytes) / F64(rate)) else forever)
}

// Counts and delays a device's requests. It works from totals, so that neither rounding nor a sleep
// that ends late adds up over many small requests.
type Pacer {
  geometry: Geometry,
  speed: Speed,
  requests: Int = 0,
  bytes: Int = 0,
  slept: Duration = 0s,
  served: ProofOnly<List<Request>> = proof_only([]),
}
  // The totals are those of requests that were all aligned, and no larger than a block.
  claim every request in @served { @geometry.is_legal(request) }
  claim @requests == @served.size and @bytes == @served.sum(request => request.size)

  // However its calls are cut up, a device never moves more than a block for each latency.
  claim 0 <= @bytes <= @requests * @geometry.block

fn Pacer.cost(self) -> Duration { @speed.time_for(@requests, @bytes) }

// The pacer has served one more call, and nothing else.
spec fn Pacer.has_served(self, before: Pacer, at: Int, size: Int) -> Bool {
  @served == before.served + @geometry.requests(at, size)
}

// Serves a request, or a run of them. Returns false if the wait was interrupted.
fn Pacer.wait_for(edit self, at: Int, size: Size) -> Bool {
  proved require @geometry.allows_call(at, size)
  claim @geometry == old @geometry and @speed == old @speed and @has_served(old self, at, size)

  // It sleeps for whatever its requests have cost, less what it has slept already.
  claim every Timer.sleep(time) returned _ { time == @cost() - old @slept }
  claim Timer.sleep.calls.size <= 1
  claim result == (@cost() <= old @slept or Timer.sleep returned :woke)
  claim if Timer.sleep never called { @slept == old @slept }

  proof device.requests_are_legal(@geometry, at, size)
  @served = proof_only(@served + @geometry.requests(at, size))
  @requests += @geometry.block_count(size)
  @bytes += size
  owed = @cost() - @slept
  if owed <= 0s { return true }

  start = Clock.monotonic()
  if Timer.sleep(owed) is :timed_out | :canceled | :malformed { return false }
  @slept += Clock.monotonic() - start
  true
}

pub type SimulatedSource { pacer: Pacer, bad_spots: RangeSet }

// A sector is unreadable if any of its bytes is in `bad_spots`.
pub fn SimulatedSource.new(
  geometry: Geometry,
  speed: Speed,
  take bad_spots: RangeSet,
) -> SimulatedSource {
  claim result.pacer.geometry == geometry and result.pacer.speed == speed
  claim result.bad_spots == bad_spots

  SimulatedSource { pacer: Pacer { geometry, speed }, bad_spots }
}

pub SimulatedSource is Source {
  // A request that fails takes as long as one that works. But a run is all or nothing: if any of it
  // is unreadable, none of its requests count as made, and the reader has to make them again.
  fn read(edit self, at: Int, edit into: [u8]) -> Source.read {
    // Each read that gives bytes is served, and so is each single request that fails.
    claim if result is :done or (result is :unreadable and into.size <= @pacer.geometry.block) {
      @pacer.has_served(old @pacer, at, into.size) and Pacer.wait_for returned true
    }

    claim if result is :unreadable and into.size > @pacer.geometry.block {
      Pacer.wait_for never called
    }

    // It's unreadable if it touches a bad spot. Otherwise it gives what the file gave.
    spec touches_spot = any offset in at..at + into.size { (old @bad_spots).has(offset) }
    claim @bad_spots == old @bad_spots and @pacer.geometry == old @pacer.geometry
    claim if touches_spot { result is :unreadable | :canceled }
    claim if result is :unreadable { touches_spot or Source.read returned :unreadable }
    claim if result is :done {
      any Source.read(from, bytes) returned :done { from == at and bytes == into }
    }

    geometry = @pacer.geometry
    if not geometry.allows_call(at, into.size) { panic("the source doesn't allow this read") }
    is_damaged = @bad_spots.overlaps(Range { start: at, end: at + into.size })
    answer: Source.read = if is_damaged { :unreadable } else { Source.read(at, edit into) }
    if answer is :timed_out | :canceled | :malformed { return answer }

    if into.size > geometry.block and answer is :unreadable { return answer }
    if @pacer.wait_for(at, into.size) { answer } else { :canceled }
  }
}

pub type SimulatedDestination { pacer: Pacer }

pub fn SimulatedDestination.new(geometry: Geometry, speed: Speed) -> SimulatedDestination {
  claim result.pacer.geometry == geometry and result.pacer.speed == speed

  SimulatedDestination { pacer: Pacer { geometry, speed } }
}

pub SimulatedDestination is Destination {
  // Reading back is neither counted nor delayed.
  fn read(self, at: Int, edit into: [u8]) -> Destination.read {
    if not @pacer.geometry.allows_call(at, into.size) {
      panic("the destination doesn't allow this read")
    }

    Destination.read(at, edit into)
  }

  fn write(edit self, at: Int, bytes: [u8]) -> Destination.write {
    // The file gets these bytes at this offset, and only once their requests have been served.
    claim @pacer.geometry == old @pacer.geometry and @pacer.has_served(old @pacer, at, bytes.size)
    claim before Destination.write(to, run) {
      to == at and run == bytes and Pacer.wait_for returned true
    }

    claim (result is :done) == (Destination.write returned :done)

    if not @pacer.geometry.allows_run(at, bytes.size) {
      panic("the destination doesn't allow this write")
    }

    if not @pacer.wait_for(at, bytes.size) { return :canceled }
    Destination.write(at, bytes)
  }

  forward flush, finish
}
