// Rule 8: the map is true whenever a run stops. A stop loses no good byte either, as rule 9 says.
import io
import tasks
import server/scenarios { power_loss, run_command, start_command, write_file }
import ../copier { CoreCount, SmallRing, Uneven, alphabet, reads, run, writes }
import ../device { Destination, Source }
import ../fakes { MemoryDestination, MemoryMaps, MemorySource }
import ../job { Job }
import ../main { checked_marks, sample, slow_reads, small_writes, with_tool }
import ../map_file { MapStore }
import ../plain_map { Mark, marks_of, parse }
import ../plan { Plan }
import ../rescue_map { RescueMap }
import ../simulated { Speed }
import ../stopped_rescues { Stopped, job_for, plan_for }

with MapStore = MemoryMaps {}

// Stops a run in any way, and then finishes it with the same command, which has to leave just these
// bytes bad. Returns the marks that the stop left.
fn stop_and_finish(options: Str, ends_bad: fn(Int) -> Bool) -> List<Mark> {
  devices =
    "--source-sector 8 --source-block 8 --source-latency 400ms --dest-sector 5 --dest-block 5"
  command = "in out --map map {devices} {options}"
  before = checked_marks()
  outcome = simulate(() => run_command(command))
  expect outcome.exit_code is 1 | 2 | 3 | 137 | 143  // The last two are SIGKILL and SIGTERM.
  _ = checked_marks()
  power_loss()
  stopped = checked_marks()
  expect outcome.exit_code != 1 or not stopped.has(:untried)
  for i, mark in before { expect mark is not :good or stopped[i] is :good }

  expect run_command(command).exit_code == 1
  power_loss()
  expect checked_marks() == List.filled_by(43, i => if ends_bad(i) { Mark.bad } else { :good })
  stopped
}

test "whatever stops a rescue, its map is true, and the same command finishes it" with scenarios {
  set_time_limit(120s)
  start = each("", "length 43\n", "length 43\n0..3 good\n3..20 bad\n26..30 good\n30..35 bad\n")
  with_tool(() => {
    if not start.is_empty() {
      write_file("map", start)
      write_file("out", concat([
        sample[..3],
        [u8(0); 17],
        "XXXXXX",
        sample[26..30],
        [u8(0); 5],
        "XXXXXXXX",
      ]))
    }

    _ = stop_and_finish("--retry --bad 16..17", i => 16 <= i < 24)
  })
}

// A rescue of `sample` that has good, bad and untried bytes.
fn write_stopped_rescue() {
  write_file("map", "length 43\n0..18 good\n18..20 bad\n22..30 good\n30..35 bad\n35..43 good\n")
  write_file("out", concat([
    sample[..18],
    [u8(0); 2],
    "XX",
    sample[22..30],
    [u8(0); 5],
    sample[35..],
  ]))
}

test "whatever stops a reread, no good byte is lost, and the same command finishes it"
    with scenarios {
  set_time_limit(120s)
  with_tool(() => {
    write_stopped_rescue()
    before = checked_marks()
    stopped =
      stop_and_finish("--reread 2..33 --bad 0..1 --bad 16..17", i => 18 <= i < 22 or 33 <= i < 35)
    expect stopped[33..] == before[33..]
  })
}

test "a source that dies after a stopped reread costs no good byte" with scenarios {
  with_tool(() => {
    write_stopped_rescue()
    before = checked_marks()
    _ = start_command("in out --map map {slow_reads} {small_writes} --reread 0..43")
    _ = tasks.sleep(each(500ms, 2500ms, 4500ms))
    power_loss()
    _ = run_command("in out --map map --bad 0..43 {each("", "--retry", "--reread 0..43")}")
    after = checked_marks()
    expect not after.has(:untried)
    for i, mark in before { expect mark is not :good or after[i] is :good }
  })
}

test "nothing more is recorded once the source has changed" with scenarios {
  with_tool(() => {
    process = start_command("in out --map map {slow_reads} {small_writes}")
    _ = tasks.sleep(2500ms)
    write_file("in", sample.upper_ascii())
    expect process.wait_for_exit(1m) == 3 and process.stderr().contains(`"in": `)
    write_file("in", sample)
    expect checked_marks().has(:good)
  })
}

// A destination that keeps apart what a power cut would leave, and checks each map against that.
locked type Audited {
  source: List<u8>,
  bad: List<Bool>,
  cached: List<u8>,
  durable: List<u8>,
  marks: List<Mark>,
}

Audited is Destination {
  fn read(self, at: Int, edit into: [u8]) -> Destination.read {
    for i in 0..into.size { into[i] = @cached.get(at + i) else 0 }
    :done
  }

  fn write(edit self, at: Int, bytes: [u8]) -> Destination.write {
    size = min(bytes.size, @cached.size - at)
    @cached[at..at + size].copy_from(bytes[..size])
    @expect_map_is_true()
    :done
  }

  fn flush(edit self) -> Destination.flush {
    @durable = @cached
    :done
  }

  fn finish(edit self, _length: Int) -> Destination.finish {
    @durable = @cached
    :done
  }
}

Audited is MapStore {
  fn save(edit self, map: RescueMap) -> MapStore.save {
    marks = marks_of(map)
    for i, mark in @marks { expect mark is :untried or marks[i] == mark }
    @marks = marks
    @expect_map_is_true()
    :done
  }
}

fn Audited.expect_map_is_true(self) {
  for i, mark in @marks {
    if mark is :untried { continue }
    byte = if mark is :good { @source[i] } else { 0 }
    expect @cached[i] == byte and @durable[i] == byte and (mark is :bad) == @bad[i]
  }
}

test "at every moment, the saved map is true of what a power cut would leave" (
  stopped: Stopped,
  ring_size: SmallRing,
  core_count: CoreCount,
  is_slow: Bool,
) {
  (source, before) = stopped.source_and_rescue()
  pass = stopped.pass()
  plan = Plan {
    ..plan_for(pass, ring_size),
    destination_speed: Speed { latency: if is_slow { 400ms } else { 0s } },
  }

  job = job_for(pass, before)
  after = pass.resume(source, before).rescue
  with Source = MemorySource { geometry: pass.from, bytes: source, bad_sectors: pass.bad_sectors },
      Destination, MapStore = Audited {
        source,
        bad: after.marks.map(mark => mark is :bad),
        cached: before.bytes,
        durable: before.bytes,
        marks: marks_of(job.map),
      } {
    // The source is so slow that the map is saved every few reads, even with several threads.
    _ = with Source = Uneven { step: 70ms } { run(plan, job, core_count) }
    expect MapStore.marks == after.marks
  }
}

// A destination whose flushes are slow and succeed, because the last sync hears of the lost write.
data Overtaken {}

Overtaken is Destination {
  fn flush(self) -> Destination.flush {
    _ = tasks.uncanceled(2h, () => Timer.sleep(1h))
    :done
  }

  fn finish(self, _length: Int) -> Destination.finish { :failed(io.error("out", :other)) }

  forward read, write
}

fn rescue_alphabet() {
  plan = Plan {
    source: reads,
    destination: writes,
    ring_size: 6,
    source_speed: Speed { latency: 400ms },
  }

  _ = run(plan, Job.from_map(parse("length 26"), false))
}

test "nothing is recorded after a sync has failed, whichever thread heard of it"
    with Source = MemorySource { geometry: reads, bytes: alphabet.bytes },
      Destination = MemoryDestination { geometry: writes } {
  with Destination = Overtaken {} {
    expect rescue_alphabet() fails io.Error { reason: :other, .. }
  }

  Destination.flush.answer_next(:failed(io.error("out", :other)))
  expect rescue_alphabet() fails io.Error { reason: :other, .. }
  expect MapStore.saved.is_empty()
}

test "a map that can't be saved stops the copy at once"
    with Source = MemorySource { geometry: reads, bytes: alphabet.bytes },
      Destination = MemoryDestination { geometry: writes } {
  MapStore.save.answer_next(:failed(io.error("map", :full)))
  expect rescue_alphabet() fails map_file.NotSaved { .. }
  expect Destination.finish never called
}

test "a read that fails the copy isn't recorded as a bad sector"
    with Source = MemorySource { geometry: reads, bytes: alphabet.bytes },
      Destination = MemoryDestination { geometry: writes } {
  Source.read.answer_next(:failed(io.error("in", :changed)))
  expect rescue_alphabet() fails io.Error { reason: :changed, .. }
  expect MapStore.saved.is_empty()
}
