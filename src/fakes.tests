// Devices in memory, which fail the test at any request that their geometry doesn't allow.
import ./device { ByteCount, Destination, Geometry, Source }
import ./map_file { MapStore }
import ./rescue_map { RescueMap }

type Small = ByteCount where it <= 5
pub data SmallGeometry { sector: Small, sectors_per_block: Small }

pub fn SmallGeometry.geometry(self) -> Geometry {
  Geometry { sector: @sector, block: @sector * @sectors_per_block }
}

// A call for more than a block is a run, which has to start where a block does.
fn expect_legal(geometry: Geometry, at: Int, size: Int) {
  expect at % geometry.sector == 0 and size % geometry.sector == 0
  expect size > 0 and (size <= geometry.block or at % geometry.block == 0)
}

pub data MemorySource { geometry: Geometry, bytes: List<u8>, bad_sectors: List<Int> = [] }

pub MemorySource is Source {
  fn read(self, at: Int, edit into: [u8]) -> Source.read {
    expect_legal(@geometry, at, into.size)
    expect at + into.size - @geometry.sector < @bytes.size
    if @bad_sectors.any(sector => at <= sector * @geometry.sector < at + into.size) {
      into.fill(0xee)
      return :unreadable
    }

    for i in 0..into.size { into[i] = @bytes.get(at + i) else 0 }
    :done
  }
}

pub locked type MemoryDestination {
  pub geometry: Geometry,
  pub bytes: List<u8> = [],
  pub requests: List<Int> = [],  // where each block was written
}

pub MemoryDestination is Destination {
  fn read(self, at: Int, edit into: [u8]) -> Destination.read {
    expect_legal(@geometry, at, into.size)
    expect at + into.size - @geometry.sector < @bytes.size
    for i in 0..into.size { into[i] = @bytes.get(at + i) else 0 }
    :done
  }

  fn write(edit self, at: Int, bytes: [u8]) -> Destination.write {
    expect_legal(@geometry, at, bytes.size)
    for start in at..at + bytes.size by @geometry.block { @requests.push(start) }
    @bytes.grow_to(at + bytes.size, 0)
    @bytes[at..at + bytes.size].copy_from(bytes)
    :done
  }

  fn flush(self) -> Destination.flush { :done }

  fn finish(edit self, length: Int) -> Destination.finish {
    @bytes.grow_to(length, 0)
    @bytes.truncate(length)
    :done
  }
}

pub locked type MemoryMaps { pub saved: List<RescueMap> = [] }

pub MemoryMaps is MapStore {
  fn save(edit self, map: RescueMap) -> MapStore.save {
    @saved.push(map)
    :done
  }
}
