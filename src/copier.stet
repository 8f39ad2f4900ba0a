// Runs the reader and the writer at once, on threads of their own, with the ring between them.
import cores
import ./batches { Batches, nothing_between }
import ./byte_ranges { Range }
import ./device { Destination, Source, byte_at }
import ./feeding { has_copied, keeps_the_rest }
import ./flusher { Backlog, Unflushed }
import ./job { Job }
import ./map_file
import ./plan { Plan, are_for }
import ./progress { Progress, Reached }
import ./read_back
import ./reader { Reader, failed_alone, source_holds }
import ./report { Reading, Report, Times, Writing }
import ./rescue_map { RescueMap }
import ./ring { Handoff, Span }
import ./simulated { SimulatedDestination, SimulatedSource }
import ./whole_copy
import ./writer { Writer, a_write_failed, is_right, writes_made }
import ./zeros { is_all_zero }

// Carries each thread's part of the report back from it.
locked port Results = Collected { add_reading, set_writing, parts }

type Collected { readings: List<Reading> = [], writing: Writing? = none }

fn Collected.add_reading(edit self, take reading: Reading) {
  claim @readings == old @readings + [reading]

  @readings.push(reading)
}

fn Collected.set_writing(edit self, writing: Writing) { @writing = writing }

fn Collected.parts(self) -> (List<Reading>, Writing?) {
  claim result.0 == @readings

  (@readings, @writing)
}

// Copies the job's wanted bytes from the Source to the Destination, each through the simulated
// device that the plan describes. If any thread fails, the others are canceled.
pub fn run(plan: Plan, job: Job, core_count: Int = 1) -> Report {
  // The ring, both sides and their devices all go by this plan, this job and its batches.
  claim before Plan.new_ring(its_plan, its_batches, _) {
    its_plan == plan and Plan.batches(plan, job) returned its_batches
  }

  claim before read_all(its_plan, its_job, its_batches, _) {
    its_plan == plan and its_job == job and Plan.batches(plan, job) returned its_batches
  }

  claim before write_all(its_plan, its_job, its_batches, _) {
    its_plan == plan and its_job == job and Plan.batches(plan, job) returned its_batches
  }

  claim before SimulatedSource.new(geometry, speed, bad_spots) {
    geometry == plan.source and speed == plan.source_speed and bad_spots == plan.bad_spots
  }

  claim before SimulatedDestination.new(geometry, speed) {
    geometry == plan.destination and speed == plan.destination_speed
  }

  // An untried byte ends as bad if a thread left it in Results, and otherwise as good. The rest of
  // the map stays as it was, even where a good byte couldn't be reread.
  claim if succeeds {
    result.map.length == job.map.length
      and any Collected.parts(_) returned parts {
        every offset: Int {
          if job.map.is_untried(offset) {
            result.map.bad.has(offset) == any reading in parts.0 { reading.lost.has(offset) }
              and result.map.good.has(offset) != result.map.bad.has(offset)
          } else {
            result.map.bad.has(offset) == job.map.bad.has(offset)
              and result.map.good.has(offset) == job.map.good.has(offset)
          }
        }
      }
  }

  // Such good bytes are listed apart, so every wanted byte that a thread lost is in one of the
  // lists.
  claim if succeeds {
    any Collected.parts(_) returned parts {
      every offset: Int {
        is_lost = job.wanted.has(offset) and any reading in parts.0 { reading.lost.has(offset) }
        result.not_reread.has(offset) == (is_lost and job.map.good.has(offset))
          and if is_lost { result.map.bad.has(offset) != result.not_reread.has(offset) }
      }
    }
  }

  claim if succeeds and job.saves_map { save_finished(result.map) returned _ }

  start = Clock.monotonic()
  batches = plan.batches(job)
  readers = plan.reading_threads(batches, core_count)
  flushers = Int(job.saves_map or job.length() > plan.bytes_per_flush)
  with Handoff = plan.new_ring(batches, readers),
      Backlog = Unflushed(plan.bytes_per_flush),
      Progress = Reached {},
      Results = Collected {} {
    cores.each(readers + 1 + flushers, thread => run_thread(plan, job, batches, readers, thread))

    (readings, some(writing)) = Results.parts() else panic("both sides have finished")
    reading = Reading.joined(readings)
    map = job.map.with_results(job.wanted, reading.lost)
    if job.saves_map { save_finished(map) }
    Report {
      map,
      not_reread: job.wanted_good.intersection(reading.lost),
      already_good: if job.is_resumed { job.map.good.byte_count() } else { none },
      elapsed: Clock.monotonic() - start,
      reading,
      writing,
    }
  }
}

// The flusher's saves are another thread's, which a claim of `run` can't tell from this one.
fn save_finished(map: RescueMap) {
  claim if succeeds { map_file.save(map) returned _ }

  map_file.save(map)
}

// The first threads read, the next one writes, and any other flushes.
fn run_thread(plan: Plan, job: Job, batches: Batches, readers: Int, thread: Int) {
  proved require are_for(batches, plan, job)

  // A thread only succeeds if its work did, and it leaves just that work's results.
  claim before Results.add_reading(reading) { read_all returned reading }
  claim before Results.set_writing(writing) { write_all returned writing }
  claim if succeeds {
    (Results.add_reading called) == (thread < readers)
      and (Results.set_writing called) == (thread == readers)
      and (flusher.run returned _) == (thread > readers)
  }

  if thread < readers {
    with Source = SimulatedSource(plan.source, plan.source_speed, plan.bad_spots) {
      Results.add_reading(read_all(plan, job, batches, thread))
    }
  } else if thread == readers {
    with Destination = SimulatedDestination(plan.destination, plan.destination_speed) {
      Results.set_writing(write_all(plan, job, batches, thread))
    }
  } else {
    flusher.run(job, plan.destination)
  }
}

// What takes a lost byte's place: the destination's own if that's good, and otherwise a zero.
spec fn stands_in(byte: u8, offset: Int, job: Job) -> Bool {
  if job.wanted_good.has(offset) { read_back.gave(offset, byte) } else { byte == 0 }
}

// This thread has handed that in for this offset, by dropping its batch or by sending it.
spec fn got_stand_in(offset: Int, job: Job, batches: Batches) -> Bool {
  any Handoff.drop(number) returned _ {
    batches.start(number) <= offset < batches.end(number) and stands_in(0, offset, job)
  }
    or any Handoff.fill(span, bytes) returned _ {
      bytes.get(offset - batches.start(span.start)) is some(byte) and stands_in(byte, offset, job)
    }
}

spec fn lost_bytes_got_stand_ins(reader: Reader, job: Job, batches: Batches) -> Bool {
  every image: List<u8> {
    if source_holds(image) {
      every offset: Int {
        if reader.lost.has(offset) { got_stand_in(offset, job, batches) }
      }
    }
  }
}

spec fn has_told_of_losses(job: Job, sector: Int) -> Bool {
  not job.saves_map or every offset in 0..job.map.length {
    if failed_alone(offset, sector) { progress.was_told_lost(offset) }
  }
}

spec fn was_reserved(number: Int) -> Bool {
  any ring.End.reserve returned span { span.has(number) }
}

// This thread has dropped the batch, sent it or given it back.
spec fn let_go_of(number: Int) -> Bool {
  any Handoff.drop(dropped) returned _ { dropped == number }
    or any Handoff.fill(span, _) returned _ { span.has(number) }
}

// With a map, a thread sends a batch at least this often, even one of zeros. The writer only hears
// of dropped batches with the next that's sent, and only then can they be recorded.
const max_silence = 100ms

// Reads batches until there are none left for this thread. The more zeros it has seen in a row, the
// more batches it takes at once, since threads that read side by side in a sparse file on a disk
// wait for each other's pages.
fn read_all(plan: Plan, job: Job, batches: Batches, thread: Int) -> Reading {
  proved require are_for(batches, plan, job)
  spec sector = plan.source.sector
  spec length = job.map.length
  claim before Source.read(at, into) { plan.source.allows_read(at, into.size) }

  // It reads no sector outside the batches.
  claim before Source.read(at, into) {
    every offset in at..min(at + into.size, length) { batches.has(offset) }
  }

  // It lists exactly the bytes whose own sectors couldn't be read.
  claim every offset: Int {
    if succeeds {
      result.lost.has(offset) == (offset < length and failed_alone(offset, sector))
    }
  }

  // Each batch that it sends is whole, and has the image's bytes wherever they could be read.
  claim before Handoff.fill(span, bytes) {
    at = batches.start(span.start)
    bytes.size == batches.end(span.start) - at and every image: List<u8> {
      if source_holds(image) {
        every i in 0..bytes.size {
          bytes[i] == byte_at(image, at + i) or failed_alone(at + i, sector)
        }
      }
    }
  }

  // It only drops a batch that may be a hole, and has nothing readable in it but zeros.
  claim before Handoff.drop(number) {
    (at, end) = (batches.start(number), batches.end(number))
    plan.leaves_holes and number + 1 < batches.count and every image: List<u8> {
      if source_holds(image) {
        every offset in at..end { byte_at(image, offset) == 0 or failed_alone(offset, sector) }
      }
    }
  }

  // Nor does it drop one that has to replace other bytes in the destination.
  claim before Handoff.drop(number) {
    not job.is_resumed
      or every offset in batches.start(number)..batches.end(number) { read_back.gave_zero(offset) }
  }

  // Whatever fails, a good byte is only ever replaced by the source's or by itself.
  claim before Handoff.fill(span, bytes) {
    at = batches.start(span.start)
    every image: List<u8> {
      if source_holds(image) {
        every i in 0..bytes.size {
          if job.wanted.has(at + i) and job.map.good.has(at + i) {
            bytes[i] == byte_at(image, at + i) or read_back.gave(at + i, bytes[i])
          }
        }
      }
    }
  }

  // Each byte that it lists goes to the writer as a zero, or as it was if it's good.
  claim every image: List<u8> {
    if succeeds and source_holds(image) {
      every offset: Int {
        if result.lost.has(offset) { got_stand_in(offset, job, batches) }
      }
    }
  }

  // With a map, Progress hears of each lost byte before the writer can pass it, and of no other.
  claim before Handoff.drop(_) { has_told_of_losses(job, sector) }
  claim before Handoff.fill(_, _) { has_told_of_losses(job, sector) }
  claim before Progress.add_lost(sectors) {
    every offset in sectors.start..sectors.end { failed_alone(offset, sector) }
  }

  // It only hands in what it has reserved, keeps none of that, and goes on until there's no more.
  claim before Handoff.drop(number) { last ring.End.reserve returned held and held.has(number) }
  claim before Handoff.fill(span, _) {
    last ring.End.reserve returned held and held.has(span.start) and held.end == span.end
  }

  claim if succeeds {
    (last ring.End.reserve returned held and held.start == held.end)
      and every n: Int { not was_reserved(n) or let_go_of(n) }
  }

  start = Clock.monotonic()
  var reader = Reader(plan.source), end = ring.End { thread }, dropped = 0
  var last_sent = start, scratch = List<u8>()
  loop {
    // Between spans, the claims above already hold of what the reader has lost so far.
    invariant every n: Int { not was_reserved(n) or let_go_of(n) }
    invariant lost_bytes_got_stand_ins(reader, job, batches)
    invariant has_told_of_losses(job, plan.source.sector)
    invariant every offset: Int {
      reader.lost.has(offset) == (offset < length and failed_alone(offset, plan.source.sector))
    }

    span = end.reserve(min(1 + dropped / 4, plan.max_span))
    if span.start == span.end { break }

    for number in span.start..span.end {
      invariant lost_bytes_got_stand_ins(reader, job, batches)
      invariant has_told_of_losses(job, plan.source.sector)
      invariant every n: Int {
        not was_reserved(n) or let_go_of(n) or number <= n < span.end
      }

      batch = batches.range(number)
      reader.read_batch(job, batch, edit end.buffer)
      read_back.restore(plan.destination, job.wanted_good, reader.lost, batch, edit end.buffer)

      // The last batch is always sent, since it ends the copy.
      is_due = number + 1 == batches.count
        or (job.saves_map and Clock.monotonic() - last_sent >= max_silence)
      if is_due or not may_drop(plan, job, batch, end.buffer, edit scratch) {
        end.send(Span { start: number, end: span.end })
        (dropped, last_sent) = (0, Clock.monotonic())
        break
      }

      ring.drop(number)
      dropped += 1
    }
  }

  Reading { counts: reader.counts, lost: reader.lost, times: times_since(start, end.waiting) }
}

// Whether the destination already has this batch, because both are zeros. A resumed copy has to
// look, which the reading threads can do side by side.
fn may_drop(plan: Plan, job: Job, batch: Range, bytes: [u8], edit scratch: List<u8>) -> Bool {
  plan.drops_zeros()
    and is_all_zero(bytes)
    and (not job.is_resumed or read_back.is_blank(plan.destination, batch, edit scratch))
}

// The wanted bytes of `image` are what the ring has delivered, and the rest are what the
// destination held.
spec fn is_made_of(image: [u8], job: Job, batches: Batches) -> Bool {
  image.size == job.map.length
    and keeps_the_rest(image, job)
    and every Handoff.try_receive(bytes) returned answer {
      if answer is some(delivery) {
        whole_copy.carries(image, job.wanted, batches, delivery, bytes)
      }
    }
}

fn write_all(plan: Plan, job: Job, batches: Batches, thread: Int) -> Writing {
  proved require are_for(batches, plan, job)
  spec length = job.map.length
  claim before Destination.write(at, run) {
    plan.destination.allows_run(at, run.size) and Destination.finish never called
  }

  // Each write puts the image's bytes at their own offsets. In a fresh copy, it leaves the image's
  // empty blocks as holes.
  claim before Destination.write(at, run) {
    every image: List<u8> {
      if is_made_of(image, job, batches) {
        is_right(image, plan.destination.block, plan.leaves_holes and not job.is_resumed, at, run)
      }
    }
  }

  // The copy gets the image's length, and only once all but its zeros have been written.
  claim before Destination.finish(size) {
    every image: List<u8> {
      if is_made_of(image, job, batches) {
        size == length and has_copied(image, job, 0, length, plan.leaves_holes)
      }
    }
  }

  // What it tells Progress is true, and the flusher is told before the last sync starts.
  claim before Progress.advance(written) {
    every image: List<u8> {
      if is_made_of(image, job, batches) { has_copied(image, job, 0, written, plan.leaves_holes) }
    }
  }

  claim before Destination.finish(_) { Backlog.close called }
  claim if succeeds { Destination.finish returned :done and not a_write_failed() }
  claim if succeeds { result.counts.written == writes_made(plan.destination) }

  start = Clock.monotonic()
  var writer = Writer(plan.destination, plan.leaves_holes, starts_empty: not job.is_resumed)
  var end = ring.End { thread }, received = 0
  step = plan.write_step(job)
  feeding.skip_unwanted(edit writer, job)
  proof nothing_between(batches, job.wanted, 0)
  while received < batches.count {
    invariant writer.output.geometry == plan.destination
      and writer.output.leaves_holes == plan.leaves_holes
      and writer.output.starts_empty != job.is_resumed
    invariant feeding.is_ready(writer, job)
    invariant every offset in writer.given()..batches.start(received) { not job.wanted.has(offset) }
    invariant writer.output.counts.written == writes_made(plan.destination)
    invariant every image: List<u8> {
      if is_made_of(image, job, batches) {
        writer.holds_part_of(image)
          and has_copied(image, job, 0, writer.output.position, plan.leaves_holes)
      }
    }

    delivery = end.receive()
    if delivery.first != received { panic("the ring delivers each batch in turn") }
    feeding.add_batch(edit writer, job, batches.range(delivery.last), end.buffer, step)
    Backlog.add(end.buffer.size)
    received = delivery.last + 1
    proof nothing_between(batches, job.wanted, received)
  }

  Backlog.close()
  counts = writer.finish(job.length())
  Writing { counts, times: times_since(start, end.waiting) }
}

fn times_since(start: MonotonicTime, waiting: Duration) -> Times {
  Times { working: Clock.monotonic() - start - waiting, waiting }
}
