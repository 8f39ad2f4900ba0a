// How far the threads have got, for the map that's saved while they work.
import ./byte_ranges { Range, RangeSet, is_in }
import ./device { Geometry }
import ./read_back
import ./rescue_map { RescueMap }

pub locked port Progress = Reached { advance, add_lost, snapshot }

// As `lost` is a set, a dead stretch takes one range, in whatever order threads get through it.
pub data Reached {
  written: Int = 0,             // the destination has every wanted byte before this offset
  lost: RangeSet = RangeSet(),  // what the readers have told of their lost bytes
}

fn Reached.advance(edit self, written: Int) { @written = written }

fn Reached.add_lost(edit self, sectors: Range) {
  claim every offset: Int {
    @lost.has(offset) == ((old @lost).has(offset) or sectors.has(offset))
  }

  @lost.insert(sectors)
}

fn Reached.snapshot(self) -> Reached { self }

pub spec fn was_told_lost(offset: Int) -> Bool {
  any Progress.add_lost(sectors) returned _ { sectors.has(offset) }
}

// Adds what has been done to the map, which can be saved once the destination has been flushed.
// One block can take many minutes if it's full of bad sectors, so those are added ahead of the
// writer, wherever the destination is zero already. It looks at `look_ahead` bytes at most, since
// sectors can also be given up far faster than the destination can be read.
pub fn update(map: RescueMap, destination: Geometry, look_ahead: Size = 32 << 20) -> RescueMap {
  // Nothing that's recorded ever changes.
  claim every offset: Int {
    if succeeds and not map.is_untried(offset) {
      result.good.has(offset) == map.good.has(offset)
        and result.bad.has(offset) == map.bad.has(offset)
    }
  }

  // A byte is only recorded once the destination has it, and as good only if it wasn't lost.
  claim if succeeds {
    result.length == map.length
      and any Progress.snapshot() returned reached {
        every offset: Int {
          if map.is_untried(offset) {
            is_lost = reached.lost.has(offset)
            if offset < reached.written {
              result.bad.has(offset) == is_lost and result.good.has(offset) != is_lost
            } else {
              not result.good.has(offset)
                and if result.bad.has(offset) { is_lost and read_back.gave_zero(offset) }
            }
          }
        }
      }
  }

  reached = Progress.snapshot()
  (written, lost) = (RangeSet.below(reached.written), reached.lost)
  ahead = lost.without(written).intersection(map.untried())
  var blank = List<Range>(), scratch = List<u8>(), left = look_ahead
  for range in ahead.ranges {
    invariant every offset: Int {
      if is_in(blank, offset) { lost.has(offset) and read_back.gave_zero(offset) }
    }

    if left == 0 { break }
    part = Range { start: range.start, end: range.start + min(range.size(), left) }
    left -= part.size()
    if read_back.is_blank(destination, part, edit scratch) { blank.push(part) }
  }

  map.with_results(written.union(RangeSet.of(blank)), lost)
}
