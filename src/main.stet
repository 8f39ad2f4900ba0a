// overcopy SOURCE DEST [OPTIONS]
import cli
import cores
import io
import system { Disk }
import ./byte_ranges { RangeSet }
import ./copier
import ./device { Destination, Source }
import ./file_devices { DestinationFile, SourceFile }
import ./job { Job }
import ./map_file { MapFile, MapStore }
import ./old_holes { OldHoles }
import ./opening
import ./options { Options }
import ./plan { Plan }
import ./report { Report }

type Failure =
  | not_started(Text)  // The destination's contents haven't been touched.
  | incomplete(Text)

spec fn is_source(file: io.File) -> Bool {
  any opening.open_source(_, _) returned source { file.handle == source.handle }
}

spec fn is_destination(file: io.File) -> Bool {
  any opening.open_destination(_, _) returned destination { file.handle == destination.handle }
}

fn copy_file(
  plan: Plan,
  from: Path,
  to: Path,
  map: Path? = none,
  retries: Bool = false,
  rereads: RangeSet = RangeSet(),
) -> Report {
  // The destination is only touched once it's known not to be the source.
  claim before opening.open_destination(path, file) {
    path == to and any opening.open_source(its_from, its_to) returned source {
      its_from == from and its_to == to and file.handle == source.handle
    }
  }

  claim before io.File.resize(file, _) { is_destination(file) }
  claim before io.File.write_at(file, _, _) { is_destination(file) }
  claim never uses files except [
    files.read,
    opening.open_destination,
    io.File.lock,
    io.File.resize,
    io.File.write_at,
    io.File.sync,
    Disk.sync,
    io.save_with,
  ]

  // A fresh copy starts with an empty file. A resumed one doesn't, and a refusal leaves the old
  // file and the map as they were.
  claim before copier.run(_, job, _) {
    if job.is_resumed { io.File.resize never called } else { io.File.resize(size: 0) returned _ }
  }

  claim if fails :not_started(_) {
    io.File.resize never called and map_file.save never called and copier.run never called
  }

  // The map that a run starts from is saved before the destination changes.
  claim before io.File.resize(_, _) { map is none or map_file.save returned _ }
  claim before copier.run(_, job, _) {
    map is none or (job.saves_map and map_file.save(job.map) returned _)
  }

  claim before copier.run(_, job, _) {
    any io.File.stat(file) returned stat { is_source(file) and stat.size == job.map.length }
  }

  // The map is checked against the open source's own length and time.
  claim before map_file.load(_, _, _, stat, _) {
    any io.File.stat(file) returned found { is_source(file) and found == stat }
  }

  // The run wants all of the stretches, and starts with just the good bytes that the map had.
  claim before copier.run(_, job, _) {
    every offset in 0..job.map.length { job.wanted.has(offset) or not rereads.has(offset) }
  }

  claim before copier.run(_, job, _) {
    map is none or any map_file.load returned saved { job.map.good == saved.good }
  }

  claim if succeeds { copier.run(plan) returned result }

  source = opening.open_source(from, to) catch e { fail Failure.not_started(e.message) }
  source.fail_if_changed(() => {
    source_stat = source.stat()
    length = Size(source_stat.size)
    if map is some(path) { map_file.refuse_before_creating(path, from, to, source_stat) }
    destination = opening.open_destination(to, source)

    // The map only counts as it is under the lock, since another run may just have saved it.
    job = if map is some(path) {
      saved = map_file.load(path, from, to, source_stat, destination.size())
      Job.from_map(saved, retries, rereads)
    } else {
      Job(length)
    }

    old_holes = if plan.leaves_holes {
      OldHoles(job.tried, plan.destination.sector)
    } else {
      OldHoles {}
    }

    with Source = SourceFile { file: source, length },
        Destination = DestinationFile { file: destination, length, old_holes },
        MapStore = MapFile { path: map, source, source_stat, destination } {
      if job.saves_map { map_file.save(job.map) }
      if not job.is_resumed {
        destination.resize(0)
        if job.saves_map { destination.resize(length) }
      }

      copier.run(plan, job, cores.count())
    }
  }) catch e {
    if e is opening.Refusal(refusal) { fail Failure.not_started(refusal.message) }
    fail Failure.incomplete("{e}")
  }
}

fn report_error(exit_code: u8, message: Str) -> u8 {
  io.report(exit_code, "overcopy: {system.unquoted_line(message)}")
}

fn main() -> u8 {
  // Only a copy that has finished is reported, and the exit code says whether it lists any bytes.
  claim before io.write_stdout(printed) {
    any Options.plan(given) returned _ {
      any copy_file(_, _, _, _, _, _) returned report { printed == report.text(given.brief).bytes }
    }
  }

  claim if result == 1 {
    any copy_file(_, _, _, _, _, _) returned report { report.lists_any_bytes() }
  }

  claim if result == 0 {
    Options.plan never called
      or any copy_file(_, _, _, _, _, _) returned report { not report.lists_any_bytes() }
  }

  options = cli.read<Options>("overcopy") catch e { return cli.report(e) }
  plan = options.plan() catch e { return report_error(2, e.message) }
  report = copy_file(
    plan,
    options.source.path(),
    options.dest.path(),
    options.map?.path(),
    options.retry,
    options.rereads(),
  ) catch failure {
    return match failure {
      :not_started(message) => report_error(2, message)
      :incomplete(message) => report_error(3, "the copy failed: {message}")
    }
  }

  text = report.text(options.brief)
  io.write_stdout(text) catch e { return report_error(3, "the report was lost: {e}") }
  if report.lists_any_bytes() { 1 } else { 0 }
}
