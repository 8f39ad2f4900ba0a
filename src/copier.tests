// What the tests in rules/ use to run the copier between devices in memory.
import ./byte_ranges { Range, RangeSet }
import ./device { ByteCount, Geometry }
import ./fakes { SmallGeometry }
import ./plain_copy { Answers, plain_copy }

pub const reads = Geometry { sector: 1, block: 3 }
pub const writes = Geometry { sector: 2, block: 4 }
pub const alphabet = "abcdefghijklmnopqrstuvwxyz"

pub fn copy_alphabet(ring_size: Int) {
  _ = run(
    Plan { source: reads, destination: writes, ring_size, bytes_per_flush: 5 },
    Job(alphabet.size),
    4,
  )
}

// A source whose file takes an uneven time to read, so that threads overtake each other.
pub data Uneven { step: Duration = 1ms }

pub Uneven is Source {
  fn read(self, at: Int, edit into: [u8]) -> Source.read {
    if Timer.sleep(@step * (1 + at * at % 7)) is :woke {
      Source.read(at, edit into)
    } else {
      :canceled
    }
  }
}

pub type SmallRing = ByteCount where it <= 40
pub type LargeRing = ByteCount where it <= 400
pub type CoreCount = Int where 1 <= it <= 5
pub type MaxSpan = ring.Count where it <= 8
pub data Setup { from: SmallGeometry, to: SmallGeometry, ring_size: SmallRing }

pub fn Setup.plan(self) -> Plan {
  Plan { source: @from.geometry(), destination: @to.geometry(), ring_size: @ring_size }
}

// A disk image is mostly long stretches of data or of zeros, which generated bytes seldom are.
pub data Stretch { is_zero: Bool, size: StretchSize }
pub type StretchSize = Size where it <= 200

pub fn image_of(stretches: [Stretch]) -> List<u8> {
  var image = List<u8>()
  for stretch in stretches {
    for _ in 0..stretch.size {
      image.push(if stretch.is_zero { 0 } else { u8(1 + image.size % 255) })
    }
  }

  image
}

pub type SpotStart = Int where 0 <= it < 600
pub type SpotSize = Int where 1 <= it <= 12
pub type Stretches = List<Stretch> where it.size <= 4

// Generated bad spots overlap, come in any order, and may be past the end.
pub data Damaged { stretches: Stretches, spots: List<(SpotStart, SpotSize)>, setup: Setup }

pub fn Damaged.plan(self) -> Plan {
  ranges = @spots.map(((start, size)) => Range { start, end: start + size })
  Plan { ..@setup.plan(), bad_spots: RangeSet.of(ranges) }
}

pub fn Damaged.expected(self, plan: Plan) -> Answers {
  var bad_sectors = List<Int>()
  for (start, size) in @spots {
    for offset in start..start + size { bad_sectors.push_unique(offset / plan.source.sector) }
  }

  plain_copy(image_of(@stretches), bad_sectors, plan.source, plan.destination, plan.leaves_holes)
}
