// One run on real files: opens them, works out the job, and hands that to the copier.
import cores
import io
import system { Disk }
import ./byte_ranges { RangeSet }
import ./copier
import ./device { Destination, Source }
import ./file_devices { DestinationFile, SourceFile }
import ./job { Job }
import ./map_file { MapFile, MapStore, NoMap }
import ./old_holes { OldHoles }
import ./opening
import ./plan { Plan }
import ./report { Report }

// Where a run's map is, and what it should read again of the bytes that the map lists.
pub data MapOptions { path: Path, retries: Bool, rereads: RangeSet }

pub type Failure =
  | not_started(Text)  // The destination's contents haven't been touched.
  | incomplete(Text)

spec fn is_source(file: io.File) -> Bool {
  any opening.open_source(_, _) returned source { file.handle == source.handle }
}

spec fn is_destination(file: io.File) -> Bool {
  any opening.open_destination(_, _) returned destination { file.handle == destination.handle }
}

pub fn copy_file(plan: Plan, from: Path, to: Path, map: MapOptions? = none) -> Report {
  // The destination is only touched once it's known not to be the source.
  claim before opening.open_destination(path, file) {
    path == to and any opening.open_source(its_from, its_to) returned source {
      its_from == from and its_to == to and file.handle == source.handle
    }
  }

  claim before io.File.resize(file, _) { is_destination(file) }
  claim before io.File.write_at(file, _, _) { is_destination(file) }
  claim never uses files except [
    files.read,
    opening.open_destination,
    io.File.lock,
    io.File.resize,
    io.File.write_at,
    io.File.sync,
    Disk.sync,
    io.save_with,
  ]

  // A fresh copy starts with an empty file. A resumed one doesn't, and a refusal leaves the old
  // file and the map as they were.
  claim before copier.run(_, job, _) {
    if job.is_resumed { io.File.resize never called } else { io.File.resize(size: 0) returned _ }
  }

  claim if fails :not_started(_) {
    io.File.resize never called and map_file.save never called and copier.run never called
  }

  // The map that a run starts from is saved before the destination changes.
  claim before io.File.resize(_, _) { map is none or map_file.save returned _ }
  claim before copier.run(_, job, _) {
    map is none or (job.saves_map and map_file.save(job.map) returned _)
  }

  claim before copier.run(_, job, _) {
    any io.File.stat(file) returned stat { is_source(file) and stat.size == job.map.length }
  }

  // The map is checked against the open source's own length and time.
  claim before map_file.load(_, _, _, stat, _) {
    any io.File.stat(file) returned found { is_source(file) and found == stat }
  }

  // The run wants all of the stretches, and starts with just the good bytes that the map had.
  claim before copier.run(_, job, _) {
    if map is some(options) {
      every offset in 0..job.map.length {
        job.wanted.has(offset) or not options.rereads.has(offset)
      }
    }
  }

  claim before copier.run(_, job, _) {
    map is none or any map_file.load returned saved { job.map.good == saved.good }
  }

  claim if succeeds { copier.run(plan) returned result }

  {
    source = opening.open_source(from, to)
    source.fail_if_changed(() => {
      if map is some(options) {
        copy_with_map(plan, source, from, to, options)
      } else {
        copy_without_map(plan, source, to)
      }
    })
  } catch e {
    if e is opening.Refusal(refusal) { fail Failure.not_started(refusal.message) }
    fail Failure.incomplete("{e}")
  }
}

fn copy_without_map(plan: Plan, source: io.File, to: Path) -> Report {
  job = Job(Size(source.stat().size))
  destination = opening.open_destination(to, source)
  destination.resize(0)
  with MapStore = NoMap {} { run_job(plan, job, source, destination) }
}

fn copy_with_map(plan: Plan, source: io.File, from: Path, to: Path, map: MapOptions) -> Report {
  source_stat = source.stat()
  map_file.refuse_before_creating(map.path, from, to, source_stat)
  destination = opening.open_destination(to, source)

  // The map only counts as it is under the lock, since another run may just have saved it.
  saved = map_file.load(map.path, from, to, source_stat, destination.size())
  job = Job.from_map(saved, map.retries, map.rereads)
  with MapStore = MapFile { path: map.path, source, source_stat, destination } {
    map_file.save(job.map)
    if not job.is_resumed {
      destination.resize(0)
      destination.resize(job.length())
    }

    run_job(plan, job, source, destination)
  }
}

fn run_job(plan: Plan, job: Job, source: io.File, destination: io.File) -> Report {
  length = job.length()
  old_holes = if plan.leaves_holes {
    OldHoles(job.tried, plan.destination.sector)
  } else {
    OldHoles {}
  }

  with Source = SourceFile { file: source, length },
      Destination = DestinationFile { file: destination, length, old_holes } {
    copier.run(plan, job, cores.count())
  }
}
