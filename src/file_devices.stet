// The files that hold the two devices' bytes.
import io
import system { Disk }
import ./device { Destination, Source }

pub data SourceFile { file: read io.File, length: Size }

pub SourceFile is Source {
  fn read(self, at: Int, edit into: [u8]) -> Source.read {
    // The reader has its thread to itself, so it can block. `File.read_at` would hand each read
    // of a file in memory to a helper thread, which costs far more than the read.
    count = match Disk.read_at(@file.handle, at, edit into) {
      :ok(count) => count
      :failed(:other) => return :unreadable  // This is how a failing disk is reported.
      :failed(reason) => return :failed(@file.error(reason))
    }

    // A file that ends anywhere but where its size said would give a copy of the wrong length.
    if count != min(into.size, @length - at) { return :failed(@file.error(:changed)) }
    into[count..].fill(0)
    :done
  }
}

pub data DestinationFile { file: read io.File }

pub DestinationFile is Destination {
  fn write(self, at: Int, bytes: [u8]) -> Destination.write {
    @file.write_at(at, bytes) catch e { return :failed(e) }
    :done
  }

  fn flush(self) -> Destination.flush {
    if Disk.sync(@file.handle, false) is :failed(reason) { return :failed(@file.error(reason)) }
    :done
  }

  fn finish(self, length: Int) -> Destination.finish {
    @file.resize(length) catch e { return :failed(e) }
    @file.sync() catch e { return :failed(e) }
    :done
  }
}
