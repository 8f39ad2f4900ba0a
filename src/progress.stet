// How far the threads have got, for the map that's saved while they work.
import ./byte_ranges { Range, RangeSet, is_in }
import ./device { ByteCount, Geometry, Source }
import ./read_back
import ./rescue_map { RescueMap }

pub locked port Progress = Reached { advance, add_lost, snapshot }

pub type Reached {
  pub readonly written: Int = 0,        // the destination has every wanted byte before this offset
  pub readonly lost: List<Range> = [],  // sectors that have been given up, in any order
}
  // A stretch of lost sectors takes one range, however long it is and whoever found them.
  claim every i in 0..@lost.size {
    every j in 0..i {
      @lost[j].end < @lost[i].start or @lost[i].end < @lost[j].start
    }
  }

pub fn Reached.new() -> Reached { Reached {} }

fn Reached.advance(edit self, written: Int) { @written = written }

fn Reached.add_lost(edit self, sector: Range) {
  claim every offset: Int {
    is_in(@lost, offset) == (is_in(old @lost, offset) or sector.has(offset))
  }

  if edit @lost.last() is some(last) and last.end == sector.start {
    last.end = sector.end
  } else {
    @lost.push(sector)
  }
}

fn Reached.snapshot(self) -> Reached { self }

// Tells Progress of each bad sector as it's found, which is always before the writer gets to it.
pub data WatchedSource { sector: ByteCount, is_watched: Bool }

pub WatchedSource is Source {
  fn read(self, at: Int, edit into: [u8]) -> Source.read {
    claim Source.read.calls.size == 1
      and any Source.read(from, bytes) returned answer {
        from == at and bytes == into and answer == result
      }

    claim before Progress.add_lost(range) { range.start == at and range.end == at + @sector }
    claim (Progress.add_lost called)
      == (@is_watched and result is :unreadable and into.size == @sector)

    answer = Source.read(at, edit into)
    if @is_watched and answer is :unreadable and into.size == @sector {
      Progress.add_lost(Range { start: at, end: at + @sector })
    }

    answer
  }
}

// Adds what has been done to the map, which can be saved once the destination has been flushed.
// One block can take many minutes if it's full of bad sectors, so those are added ahead of the
// writer, wherever the destination is zero already.
pub fn update(map: RescueMap, destination: Geometry) -> RescueMap {
  // Nothing that's recorded ever changes.
  claim every offset: Int {
    if succeeds and not map.is_untried(offset) {
      result.good.has(offset) == map.good.has(offset)
        and result.bad.has(offset) == map.bad.has(offset)
    }
  }

  // A byte is only recorded once the destination has it, and as good only if it wasn't lost.
  claim if succeeds {
    result.length == map.length
      and any Progress.snapshot() returned reached {
        every offset: Int {
          if map.is_untried(offset) {
            is_lost = is_in(reached.lost, offset)
            if offset < reached.written {
              result.bad.has(offset) == is_lost and result.good.has(offset) != is_lost
            } else {
              not result.good.has(offset)
                and if result.bad.has(offset) { is_lost and read_back.gave_zero(offset) }
            }
          }
        }
      }
  }

  reached = Progress.snapshot()
  (written, lost) = (RangeSet.below(reached.written), RangeSet.of(reached.lost))
  ahead = lost.without(written).intersection(map.untried())
  var blank = List<Range>(), scratch = List<u8>()
  for range in ahead.ranges {
    invariant every offset: Int {
      if is_in(blank, offset) { lost.has(offset) and read_back.gave_zero(offset) }
    }

    if read_back.is_blank(destination, range, edit scratch) { blank.push(range) }
  }

  map.with_results(written.union(RangeSet.of(blank)), lost)
}
