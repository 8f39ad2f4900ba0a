// The writing thread, which takes batches from the ring and gives them to the destination.
import ./batches { Batches, nothing_between }
import ./device { Destination }
import ./feeding { has_copied, keeps_the_rest }
import ./job { Job }
import ./plan { Plan, are_for }
import ./progress { Progress }
import ./report { Times, Writing }
import ./ring { Handoff, WritingEnd }
import ./saving_thread { Backlog }
import ./whole_copy
import ./writer { Writer, a_write_failed, is_right, writes_made }

// The wanted bytes of `image` are what the ring has delivered, and the rest are what the
// destination held.
spec fn is_made_of(image: [u8], job: Job, batches: Batches) -> Bool {
  image.size == job.map.length
    and keeps_the_rest(image, job)
    and every Handoff.try_receive(bytes) returned answer {
      if answer is some(delivery) {
        whole_copy.carries(image, job.wanted, batches, delivery, bytes)
      }
    }
}

pub fn write_all(plan: Plan, job: Job, batches: Batches) -> Writing {
  proved require are_for(batches, plan, job)
  spec length = job.map.length
  claim before Destination.write(at, run) {
    plan.destination.allows_run(at, run.size) and Destination.finish never called
  }

  // Each write puts the image's bytes at their own offsets. In a fresh copy, it leaves the image's
  // empty blocks as holes.
  claim before Destination.write(at, run) {
    every image: List<u8> {
      if is_made_of(image, job, batches) {
        is_right(image, plan.destination.block, plan.leaves_holes and not job.is_resumed, at, run)
      }
    }
  }

  // The copy gets the image's length, and only once all but its zeros have been written.
  claim before Destination.finish(size) {
    every image: List<u8> {
      if is_made_of(image, job, batches) {
        size == length and has_copied(image, job, 0, length, plan.leaves_holes)
      }
    }
  }

  // What it tells Progress is true, and the saving thread is told before the last sync starts.
  claim before Progress.advance(written) {
    every image: List<u8> {
      if is_made_of(image, job, batches) { has_copied(image, job, 0, written, plan.leaves_holes) }
    }
  }

  claim before Destination.finish(_) { Backlog.close called }
  claim if succeeds { Destination.finish returned :done and not a_write_failed() }
  claim if succeeds { result.counts.written == writes_made(plan.destination) }

  start = Clock.monotonic()
  var writer = Writer(plan.destination, plan.leaves_holes, job.is_resumed)
  var end = WritingEnd {}, received = 0
  step = plan.write_step(job)
  feeding.skip_unwanted(edit writer, job)
  proof nothing_between(batches, job.wanted, 0)
  while received < batches.count {
    invariant writer.output.geometry == plan.destination
      and writer.output.leaves_holes == plan.leaves_holes
      and writer.output.is_resumed == job.is_resumed
    invariant feeding.is_ready(writer, job)
    invariant every offset in writer.given()..batches.start(received) { not job.wanted.has(offset) }
    invariant writer.output.counts.written == writes_made(plan.destination)
    invariant every image: List<u8> {
      if is_made_of(image, job, batches) {
        writer.holds_part_of(image)
          and has_copied(image, job, 0, writer.output.position, plan.leaves_holes)
      }
    }

    delivery = end.receive()
    if delivery.first != received { panic("the ring delivers each batch in turn") }
    feeding.add_batch(edit writer, job, batches.range(delivery.last), end.buffer, step)
    Backlog.add(end.buffer.size)
    received = delivery.last + 1
    proof nothing_between(batches, job.wanted, received)
  }

  Backlog.close()
  counts = writer.finish(job.length())
  Writing { counts, times: Times.since(start, end.waiting) }
}
