// The files that hold the two devices' bytes.
import io
import ./device { Destination, Source }

pub data SourceFile { file: read io.File, length: Size }

pub SourceFile is Source {
  fn read(self, at: Int, edit into: [u8]) -> Source.read {
    count = @file.read_at(at, edit into) catch e {
      // `other` is how a failing disk is reported.
      return if e.reason is :other { :unreadable } else { :failed(e) }
    }

    // A file that ends anywhere but where its size said would give a copy of the wrong length.
    if count != min(into.size, @length - at) { return :failed(@file.error(:changed)) }
    into[count..].fill(0)
    :done
  }
}

pub data DestinationFile { file: read io.File }

pub DestinationFile is Destination {
  fn write(self, at: Int, bytes: [u8]) -> Destination.write {
    @file.write_at(at, bytes) catch e { return :failed(e) }
    :done
  }

  fn finish(self, length: Int) -> Destination.finish {
    @file.resize(length) catch e { return :failed(e) }
    @file.sync() catch e { return :failed(e) }
    :done
  }
}
