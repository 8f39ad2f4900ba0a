// Opens the two files and reads the map, and refuses any that a copy could harm or get wrong.
import file_details
import io
import ./file_devices
import ./rescue_map { Malformed, Parser, RescueMap, SavedMap }

pub data Refusal { message: Text }

const same_file = "the source and the destination are the same file"

// A pipe has no offsets and a real device has no size, so only regular files will do.
fn refuse_special_file(path: Path) {
  if io.stat(path) is some(stat) and stat.kind is not :file {
    fail io.error(path, if stat.kind is :folder { :is_folder } else { :not_file })
  }
}

// The report would be printed over this file's bytes, or after them.
fn refuse_standard_output(file: io.File, role: Str) {
  // Standard output may be in a folder that this user can't look into, as under sudo.
  output = io.stat("/dev/stdout") catch io.Error { reason: :denied, .. } { return }
  if output is some(stat) and stat.is_same_file(file.stat()) {
    fail Refusal { message: "the {role} is also standard output, where the report goes" }
  }
}

// Several copies may read a file, but one that writes it has to be alone.
fn lock(file: io.File, role: Str, shared: Bool) {
  file.lock(0s, shared) catch e {
    match e.reason {
      :busy => fail Refusal { message: "the {role} is locked by another copy, or another program" }
      :unsupported => {}  // A disk without locks can still be copied to and from.
      else => fail e
    }
  }
}

pub fn open_source(from: Path, to: Path) -> io.File {
  claim never uses files except [files.read, io.File.lock]
  claim if succeeds { io.is_same_file(from, to) returned false }
  claim if succeeds { is_locked(result, true) }

  {
    refuse_special_file(from)
    refuse_special_file(to)
    if io.is_same_file(from, to) { fail Refusal { message: same_file } }

    source = io.open(from)
    refuse_standard_output(source, "source")

    // This comes before any look at its size, which another copy may be changing.
    lock(source, "source", shared: true)
    if file_devices.has_more_than_its_size(source) {
      fail Refusal { message: "the source has more bytes than its size says" }
    }

    source
  } catch io.Error(e) {
    fail Refusal { message: "{e}" }
  }
}

// The open files themselves were compared, whatever their names lead to by now.
spec fn are_different_files(first: io.File, second: io.File) -> Bool {
  any io.File.stat(file) returned stat {
    file.handle == first.handle and any io.File.stat(other) returned other_stat {
      other.handle == second.handle and not stat.is_same_file(other_stat)
    }
  }
}

// Until this file is closed, no other copy can write it, or read it unless the lock is shared. That
// is, unless its disk has no locks.
spec fn is_locked(file: io.File, is_shared: Bool) -> Bool {
  any io.File.lock(locked, _, shared) returned _ {
    locked.handle == file.handle and shared == is_shared
  } or io.File.lock failed io.Error { reason: :unsupported, .. }
}

// Opens the file that the copy may overwrite, and leaves its bytes alone.
pub fn open_destination(to: Path, source: io.File) -> io.File {
  claim never uses files except [files.read, io.open_to_write, io.File.lock, io.sync_parent]
  claim if succeeds { are_different_files(result, source) }
  claim if succeeds { is_locked(result, false) }

  {
    // A new file's name is synced in the folder that the path gives, so that mustn't be a link's.
    name = if io.stat(to) is none { file_details.resolve_link(to) } else { to }
    destination = io.open_to_write(name, durable: false)

    // The name may have come to lead to the source since `open_source` looked.
    if destination.stat().is_same_file(source.stat()) { fail Refusal { message: same_file } }
    refuse_standard_output(destination, "destination")
    lock(destination, "destination", shared: false)

    // This can be slow, and until it's locked, another copy could take a new file for its source.
    io.sync_parent(name)
    destination
  } catch io.Error(e) {
    fail Refusal { message: "{e}" }
  }
}

// Returns the map that a copy starts from. `held` is the destination's length, or none if it's
// missing.
pub fn read_map(path: Path, from: Path, to: Path, source: io.Stat, held: Size?) -> RescueMap {
  claim never uses files except [files.read]
  claim if succeeds { result.length == source.size }
  claim if succeeds and result.has_ranges() { held == source.size }
  claim if succeeds {
    io.is_same_file(path, from) returned false and io.is_same_file(path, to) returned false
  }

  // A destination that has anything in it is only used with a map that was really there.
  claim if succeeds and (held else 0) > 0 {
    any parse_map returned parsed { parsed.map == result }
  }

  // A map that gives a time is only used with a source that has it.
  claim if succeeds {
    every parse_map returned parsed {
      parsed.modified is none or parsed.modified == source.modified
    }
  }

  saved = {
    refuse_special_file(path)
    if io.is_same_file(path, from) { fail Refusal { message: "the map is also the source" } }
    if io.is_same_file(path, to) or (held is none and is_same_name(path, to)) {
      fail Refusal { message: "the map is also the destination" }
    }

    if io.stat(path) is none { none } else { parse_map(io.open(path)) }
  } catch e {
    match e {
      Refusal(refusal) => fail refusal
      io.Error(error) => fail Refusal { message: "the map can't be read: {error}" }
    }
  }

  if mismatch(saved, source, held) is some(message) { fail Refusal { message } }
  saved?.map else RescueMap(source.size)
}

// Opening a missing destination creates it, so a map that doesn't fit has to be refused first.
pub fn refuse_before_creating(map: Path, from: Path, to: Path, source: io.Stat) {
  claim never uses files except [files.read]

  {
    if io.stat(to) is not none { return }
    _ = read_map(map, from, to, source, none) catch refusal {
      // Another run may have made both files since the look above.
      if io.stat(to) is none { fail refusal }
    }
  } catch io.Error(e) {
    fail Refusal { message: "{e}" }
  }
}

// Whether two files that may be missing would be created as one.
fn is_same_name(first: Path, second: Path) -> Bool {
  (one, other) = (file_details.resolve_link(first), file_details.resolve_link(second))
  io.is_within(one, other) and io.is_within(other, one)
}

// Why a copy can't start from this map, or without one.
fn mismatch(saved: SavedMap?, source: io.Stat, held: Size?) -> Text? {
  some(SavedMap { map, modified }) = saved else {
    if (held else 0) == 0 { return none }
    return "the map is missing, but the destination isn't empty. To start again, remove that first"
  }

  var differences = List<Text>()
  if map.length != source.size {
    differences.push("the map's length is {map.length} (line 1), but the source's is {source.size}")
  }

  if modified is some(time) and time != source.modified {
    differences.push(
      "the map's time is {time} (line 2), but the source's is {source.modified}, so the source has "
        + "changed or is another file. To override this, delete the map's `modified` line"
    )
  }

  if not differences.is_empty() { return differences.join(". Also, ") }
  if not map.has_ranges() { return none }
  size = held else return "the map has ranges, but the destination is missing"
  if size == source.size { return none }
  "the map has ranges, but the destination's length is {size} and not {source.size}"
}

// No line that's saved comes near this, but a disk image that's named by mistake may have no end of
// line in it at all.
const max_line_bytes = 1 << 20

fn parse_map(file: io.File) -> SavedMap {
  refuse_standard_output(file, "map")
  var parser = Parser()
  {
    file.each_line(max_line_bytes, line => parser.add_line(line)) catch io.Error {
      reason: :too_large,
      line_number,
      ..,
    } {
      fail Malformed { line_number, problem: :too_long }
    }

    parser.finish()
  } catch Malformed(e) {
    fail Refusal { message: "the map is malformed: line {e.line_number}: {e.problem.message}" }
  }
}
