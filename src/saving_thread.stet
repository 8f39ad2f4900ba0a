// The saving thread, which sends the copy on to the real disk while it's still being written. The
// system would otherwise keep it all in its cache, and the disk would only start at the final sync.
//
// It also saves any map meanwhile. A disk may report a lost write to just one of the threads that
// sync it, so only the thread that makes every flush can know what's safe to record.
import tasks
import ./device { ByteCount, Destination, Geometry }
import ./job { Job }
import ./map_file
import ./progress
import ./rescue_map { RescueMap }

const changed = tasks.Notify.new()
const save_interval = 1s

pub locked port Backlog = Unflushed { add, close, clear, is_open, is_full }

pub type Unflushed { limit: ByteCount, bytes: Int = 0, is_closed: Bool = false }

pub fn Unflushed.new(limit: ByteCount) -> Unflushed { Unflushed { limit } }

fn Unflushed.add(edit self, bytes: Size) {
  if @bytes < @limit <= @bytes + bytes { changed.wake_all() }
  @bytes += bytes
}

// Says that the writer is about to finish, and will make the last sync itself.
fn Unflushed.close(edit self) {
  @is_closed = true
  changed.wake_all()
}

fn Unflushed.clear(edit self) { @bytes = 0 }

fn Unflushed.is_open(self) -> Bool { not @is_closed }

fn Unflushed.is_full(self) -> Bool { @bytes >= @limit }

// Flushes until the Backlog is closed. A failed flush fails the copy.
pub fn run(job: Job, destination: Geometry) {
  claim if succeeds {
    every Destination.flush() returned answer { answer is :done }
  }

  claim before map_file.save(map) { job.saves_map and last progress.update returned map }
  claim before map_file.save(_) {
    every Destination.flush() returned answer { answer is :done }
  }

  var map = copy job.map, next_save = Clock.monotonic() + save_interval
  loop {
    time_left = if job.saves_map { next_save - Clock.monotonic() } else { forever }
    _ = changed.wait_until(time_left, () => Backlog.is_full() or not Backlog.is_open())
    if tasks.is_canceled() { fail NoAnswer {} }
    if not Backlog.is_open() { return }

    if job.saves_map and Clock.monotonic() >= next_save {
      next_save = Clock.monotonic() + save_interval
      map = save_progress(map, destination)
    } else {
      flush()
    }
  }
}

// Saves what had been done before the flush began, and returns the new map.
fn save_progress(map: RescueMap, destination: Geometry) -> RescueMap {
  claim before Destination.flush() { progress.update(map) returned _ }
  claim before Backlog.is_open() { Destination.flush returned :done }
  claim before map_file.save(saved) {
    progress.update(map) returned saved and Backlog.is_open returned true
  }

  updated = progress.update(map, destination)
  flush()

  // Once the writer's last sync has started, it may have been the one to hear of a lost write.
  if Backlog.is_open() { map_file.save(updated) }
  updated
}

fn flush() {
  Backlog.clear()
  match Destination.flush() {
    :done => {}
    :failed(e) => fail e
    :timed_out | :canceled | :malformed => fail NoAnswer {}
  }
}
