// Sends the copy on to the real disk while it's still being written. The system would otherwise
// keep it all in its cache, and the disk would only start work at the final sync.
import tasks
import ./device { ByteCount, Destination }

const changed = tasks.Notify.new()

pub locked port Backlog = Unflushed { add, close, try_take }

pub type Unflushed { limit: ByteCount, bytes: Int = 0, is_closed: Bool = false }

type Order = flush | stop

pub fn Unflushed.new(limit: ByteCount) -> Unflushed { Unflushed { limit } }

fn Unflushed.add(edit self, bytes: Size) {
  if @bytes < @limit <= @bytes + bytes { changed.wake_all() }
  @bytes += bytes
}

// Says that nothing more will be written.
fn Unflushed.close(edit self) {
  @is_closed = true
  changed.wake_all()
}

fn Unflushed.try_take(edit self) -> Order? {
  if @is_closed { return :stop }
  if @bytes < @limit { return none }
  @bytes = 0
  :flush
}

// Flushes until the Backlog is closed. A failed flush fails the copy, since a disk may report a
// lost write only once.
pub fn run() {
  claim if succeeds {
    every Destination.flush() returned answer { answer is :done }
  }

  loop {
    :ok(order) = changed.wait_for_item(() => Backlog.try_take()) else fail NoAnswer {}
    if order is :stop { return }
    match Destination.flush() {
      :done => {}
      :failed(e) => fail e
      :timed_out | :canceled | :malformed => fail NoAnswer {}
    }
  }
}
