// overcopy SOURCE DEST [OPTIONS]
import cli
import cores
import io
import system { Disk }
import ./copier { Plan }
import ./device { Destination, Source }
import ./file_devices { DestinationFile, SourceFile }
import ./job { Job }
import ./opening
import ./options { Options }
import ./report { Report }

type Failure =
  | not_started(Text)  // The destination's contents haven't been touched.
  | incomplete(Text)

spec fn is_destination(file: io.File) -> Bool {
  any opening.open_destination(_, _) returned destination { file.handle == destination.handle }
}

fn copy_file(plan: Plan, from: Path, to: Path) -> Report {
  // The destination is only touched once it's known not to be the source.
  claim before opening.open_destination(path, file) {
    path == to and any opening.open_source(its_from, its_to) returned source {
      its_from == from and its_to == to and file.handle == source.handle
    }
  }

  claim before io.File.resize(file, _) { is_destination(file) }
  claim before io.File.write_at(file, _, _) { is_destination(file) }
  claim never uses files except [
    files.read,
    opening.open_destination,
    io.File.resize,
    io.File.write_at,
    io.File.sync,
    Disk.sync,
  ]

  // The copy starts with an empty file, and a refusal leaves the old one as it was.
  claim before copier.run(_, _, _) { io.File.resize(size: 0) returned _ }
  claim if fails :not_started(_) { io.File.resize never called and copier.run never called }
  claim before copier.run(_, job, _) {
    any io.File.size(_) returned size { size == job.map.length }
  }

  claim if succeeds { copier.run(plan) returned result }

  source = opening.open_source(from, to) catch e { fail Failure.not_started(e.message) }
  destination = opening.open_destination(to, source) catch e { fail Failure.not_started(e.message) }
  source.fail_if_changed(() => {
    length = source.size()
    destination.resize(0)
    with Source = SourceFile { file: source, length },
        Destination = DestinationFile { file: destination, length } {
      copier.run(plan, Job(length), cores.count())
    }
  }) catch e {
    fail Failure.incomplete("{e}")
  }
}

fn report_error(exit_code: u8, message: Str) -> u8 {
  io.report(exit_code, "overcopy: {system.unquoted_line(message)}")
}

fn main() -> u8 {
  // Only a copy that has finished is reported, and the exit code says whether it lost any bytes.
  claim before io.write_stdout(printed) {
    any Options.plan(given) returned _ {
      any copy_file(_, _, _) returned report { printed == report.text(given.brief).bytes }
    }
  }

  claim if result == 1 {
    any copy_file(_, _, _) returned report { report.has_lost_bytes() }
  }

  claim if result == 0 {
    Options.plan never called
      or any copy_file(_, _, _) returned report { not report.has_lost_bytes() }
  }

  options = cli.read<Options>("overcopy") catch e { return cli.report(e) }
  plan = options.plan() catch e { return report_error(2, e.message) }
  report = copy_file(plan, options.source.path(), options.dest.path()) catch failure {
    return match failure {
      :not_started(message) => report_error(2, message)
      :incomplete(message) => report_error(3, "the copy failed: {message}")
    }
  }

  text = report.text(options.brief)
  io.write_stdout(text) catch e { return report_error(3, "the report was lost: {e}") }
  if report.has_lost_bytes() { 1 } else { 0 }
}
