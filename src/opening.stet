// Opens the two files, and refuses any that a copy could harm or get wrong.
import file_details
import io
import ./file_devices

pub data Refusal { message: Text }

const same_file = "the source and the destination are the same file"

// A pipe has no offsets and a real device has no size, so only regular files will do.
pub fn refuse_special_file(path: Path) {
  if io.stat(path) is some(stat) and stat.kind is not :file {
    fail io.error(path, if stat.kind is :folder { :is_folder } else { :not_file })
  }
}

// The report would be printed over this file's bytes, or after them.
pub fn refuse_standard_output(file: io.File, role: Str) {
  // Standard output may be in a folder that this user can't look into, as under sudo.
  output = io.stat("/dev/stdout") catch io.Error { reason: :denied, .. } { return }
  if output is some(stat) and stat.is_same_file(file.stat()) {
    fail Refusal { message: "the {role} is also standard output, where the report goes" }
  }
}

// Several copies may read a file, but one that writes it has to be alone.
fn lock(file: io.File, role: Str, shared: Bool) {
  file.lock(0s, shared) catch e {
    match e.reason {
      :busy => fail Refusal { message: "the {role} is locked by another copy, or another program" }
      :unsupported => {}  // A disk without locks can still be copied to and from.
      else => fail e
    }
  }
}

pub fn open_source(from: Path, to: Path) -> io.File {
  claim never uses files except [files.read, io.File.lock]
  claim if succeeds { io.is_same_file(from, to) returned false }
  claim if succeeds { is_locked(result, true) }

  {
    refuse_special_file(from)
    refuse_special_file(to)
    if io.is_same_file(from, to) { fail Refusal { message: same_file } }

    source = io.open(from)
    refuse_standard_output(source, "source")

    // This comes before any look at its size, which another copy may be changing.
    lock(source, "source", shared: true)
    if file_devices.has_more_than_its_size(source) {
      fail Refusal { message: "the source has more bytes than its size says" }
    }

    source
  } catch io.Error(e) {
    fail Refusal { message: "{e}" }
  }
}

// The open files themselves were compared, whatever their names lead to by now.
spec fn are_different_files(first: io.File, second: io.File) -> Bool {
  any io.File.stat(file) returned stat {
    file.handle == first.handle and any io.File.stat(other) returned other_stat {
      other.handle == second.handle and not stat.is_same_file(other_stat)
    }
  }
}

// Until this file is closed, no other copy can write it, or read it unless the lock is shared. That
// is, unless its disk has no locks.
spec fn is_locked(file: io.File, is_shared: Bool) -> Bool {
  any io.File.lock(locked, _, shared) returned _ {
    locked.handle == file.handle and shared == is_shared
  } or io.File.lock failed io.Error { reason: :unsupported, .. }
}

// Opens the file that the copy may overwrite, and leaves its bytes alone.
pub fn open_destination(to: Path, source: io.File) -> io.File {
  claim never uses files except [files.read, io.open_to_write, io.File.lock, io.sync_parent]
  claim if succeeds { are_different_files(result, source) }
  claim if succeeds { is_locked(result, false) }

  {
    // A new file's name is synced in the folder that the path gives, so that mustn't be a link's.
    name = if io.stat(to) is none { file_details.resolve_link(to) } else { to }
    destination = io.open_to_write(name, durable: false)

    // The name may have come to lead to the source since `open_source` looked.
    if destination.stat().is_same_file(source.stat()) { fail Refusal { message: same_file } }
    refuse_standard_output(destination, "destination")
    lock(destination, "destination", shared: false)

    // This can be slow, and until it's locked, another copy could take a new file for its source.
    io.sync_parent(name)
    destination
  } catch io.Error(e) {
    fail Refusal { message: "{e}" }
  }
}
