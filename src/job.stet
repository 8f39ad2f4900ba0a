// What one run has to copy.
import ./byte_ranges { RangeSet }
import ./rescue_map { RescueMap }

pub type Job {
  pub readonly map: RescueMap,  // where the run starts from
  pub readonly wanted: RangeSet,
  pub readonly wanted_good: RangeSet = RangeSet(),  // kept as they are if they can't be reread
  pub readonly tried: RangeSet = RangeSet(),  // what earlier runs had recorded, as good or bad
  pub readonly saves_map: Bool = false,
  pub readonly is_resumed: Bool = false,  // if not, the destination starts empty
}
  claim every offset: Int {
    @wanted.has(offset) == (@map.is_untried(offset) or @wanted_good.has(offset))
      and @wanted_good.has(offset) == (@wanted.has(offset) and @map.good.has(offset))
  }

  claim @is_resumed or not @map.has_ranges()

// A copy of every byte, with no map.
pub fn Job.new(length: Size) -> Job {
  claim result.map.length == length and not result.saves_map and not result.is_resumed

  Job { map: RescueMap(length), wanted: RangeSet.below(length) }
}

// A copy that goes on from what an earlier one saved. A retry can't write to a byte while the map
// says that it's zero, so it starts from a map in which the bad bytes are untried. Good bytes that
// are reread stay good, or a stop would leave them for the next run to replace with zeros.
pub fn Job.from_map(saved: RescueMap, retries: Bool, rereads: RangeSet = RangeSet()) -> Job {
  claim result.saves_map and result.is_resumed == saved.has_ranges()
  claim result.map.length == saved.length and result.map.good == saved.good
  claim every offset: Int {
    result.wanted.has(offset)
      == (saved.is_untried(offset)
        or (retries and saved.bad.has(offset))
        or (rereads.has(offset) and offset < saved.length))
  }

  map = saved.with_bad_untried(if retries { RangeSet.below(saved.length) } else { rereads })
  wanted_good = rereads.intersection(saved.good)
  Job {
    map,
    wanted: map.untried().union(wanted_good),
    wanted_good,
    tried: saved.good.union(saved.bad),
    saves_map: true,
    is_resumed: saved.has_ranges(),
  }
}

pub fn Job.length(self) -> Size { @map.length }
