// overcopy SOURCE DEST [OPTIONS]
import cli
import cores
import file_details
import io
import system { Disk }
import ./copier { Plan }
import ./device { Destination, Source }
import ./file_devices { DestinationFile, SourceFile }
import ./options { Options }
import ./report { Report }

type Failure =
  | not_started(Text)  // The destination's contents haven't been touched.
  | incomplete(Text)

const same_file = "the source and the destination are the same file"
const in_use = "the destination is locked by another copy, or another program"

// A pipe has no offsets and a real device has no size, so only regular files will do.
fn refuse_special_file(path: Path) {
  if io.stat(path) is some(stat) and stat.kind is not :file {
    fail io.error(path, if stat.kind is :folder { :is_folder } else { :not_file })
  }
}

// The report would be printed over this file's bytes, or after them.
fn refuse_standard_output(file: io.File, role: Str) {
  // Standard output may be in a folder that this user can't look into, as under sudo.
  output = io.stat("/dev/stdout") catch io.Error { reason: :denied, .. } { return }
  if output is some(stat) and stat.is_same_file(file.stat()) {
    fail Failure.not_started("the {role} is also standard output, where the report goes")
  }
}

fn open_source(from: Path, to: Path) -> io.File {
  claim never uses files except [files.read]
  claim if succeeds { io.is_same_file(from, to) returned false }

  {
    refuse_special_file(from)
    refuse_special_file(to)
    if io.is_same_file(from, to) { fail Failure.not_started(same_file) }

    source = io.open(from)
    refuse_standard_output(source, "source")
    if file_devices.has_more_than_its_size(source) {
      fail Failure.not_started("the source has more bytes than its size says")
    }

    source
  } catch io.Error(e) {
    fail Failure.not_started("{e}")
  }
}

// The open files themselves were compared, whatever their names lead to by now.
spec fn are_different_files(first: io.File, second: io.File) -> Bool {
  any io.File.stat(file) returned stat {
    file.handle == first.handle and any io.File.stat(other) returned other_stat {
      other.handle == second.handle and not stat.is_same_file(other_stat)
    }
  }
}

// No other copy can get this file until it's closed, unless its disk has no locks.
spec fn keeps_other_copies_out(file: io.File) -> Bool {
  any io.File.lock(locked, _, is_shared) returned _ {
    locked.handle == file.handle and not is_shared
  } or io.File.lock failed io.Error { reason: :unsupported, .. }
}

// Opens the file that the copy may overwrite, and leaves its bytes alone.
fn open_destination(to: Path, source: io.File) -> io.File {
  claim never uses files except [files.read, io.open_to_write, io.File.lock]
  claim if succeeds { are_different_files(result, source) }
  claim if succeeds { keeps_other_copies_out(result) }

  {
    // A new file's name is synced in the folder that the path gives, so that mustn't be a link's.
    is_new = io.stat(to) is none
    destination = io.open_to_write(if is_new { file_details.resolve_link(to) } else { to })

    // The name may have come to lead to the source since `open_source` looked.
    if destination.stat().is_same_file(source.stat()) { fail Failure.not_started(same_file) }
    refuse_standard_output(destination, "destination")
    destination.lock(wait: 0s) catch e {
      match e.reason {
        :busy => fail Failure.not_started(in_use)
        :unsupported => {}  // A disk without locks can still take a copy.
        else => fail e
      }
    }

    destination
  } catch io.Error(e) {
    fail Failure.not_started("{e}")
  }
}

spec fn is_destination(file: io.File) -> Bool {
  any open_destination(_, _) returned destination { file.handle == destination.handle }
}

fn copy_file(plan: Plan, from: Path, to: Path) -> Report {
  // The destination is only touched once it's known not to be the source.
  claim before open_destination(path, file) {
    path == to and any open_source(its_from, its_to) returned source {
      its_from == from and its_to == to and file.handle == source.handle
    }
  }

  claim before io.File.resize(file, _) { is_destination(file) }
  claim before io.File.write_at(file, _, _) { is_destination(file) }
  claim never uses files except [
    files.read,
    open_destination,
    io.File.resize,
    io.File.write_at,
    io.File.sync,
    Disk.sync,
  ]

  // The copy starts with an empty file, and a refusal leaves the old one as it was.
  claim before copier.run(_, _, _) { io.File.resize(size: 0) returned _ }
  claim if fails :not_started(_) { io.File.resize never called and copier.run never called }
  claim before copier.run(_, length, _) {
    any io.File.size(_) returned size { size == length }
  }

  claim if succeeds { copier.run(plan) returned result }

  source = open_source(from, to)
  destination = open_destination(to, source)
  source.fail_if_changed(() => {
    length = source.size()
    destination.resize(0)
    with Source = SourceFile { file: source, length },
        Destination = DestinationFile { file: destination } {
      copier.run(plan, length, cores.count())
    }
  }) catch e {
    fail Failure.incomplete("{e}")
  }
}

fn report_error(exit_code: u8, message: Str) -> u8 {
  io.report(exit_code, "overcopy: {system.unquoted_line(message)}")
}

fn main() -> u8 {
  // Only a copy that has finished is reported, and the exit code says whether it lost any bytes.
  claim before io.write_stdout(text) {
    any copy_file(_, _, _) returned report { text == report.text().bytes }
  }

  claim if result == 1 {
    any copy_file(_, _, _) returned report { report.has_lost_bytes() }
  }

  claim if result == 0 {
    Options.plan never called
      or any copy_file(_, _, _) returned report { not report.has_lost_bytes() }
  }

  options = cli.read<Options>("overcopy") catch e { return cli.report(e) }
  plan = options.plan() catch e { return report_error(2, e.message) }
  report = copy_file(plan, options.source.path(), options.dest.path()) catch failure {
    return match failure {
      :not_started(message) => report_error(2, message)
      :incomplete(message) => report_error(3, "the copy failed: {message}")
    }
  }

  io.write_stdout(report.text()) catch e { return report_error(3, "the report was lost: {e}") }
  if report.has_lost_bytes() { 1 } else { 0 }
}
