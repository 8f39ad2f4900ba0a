// Generates what a stopped rescue has left, and the pass that comes next.
import ./byte_ranges { Range, RangeSet }
import ./fakes { SmallGeometry }
import ./job { Job }
import ./plain_map { Mark, map_text, parse }
import ./plain_resume { Pass, Rescue }
import ./plan { Plan }

// A stretch of a stopped rescue. Where it's untried, the destination may hold anything.
pub data Tried { mark: Mark, is_zero: Bool, has_leftovers: Bool, size: TriedSize }
pub type TriedSize = Size where 1 <= it <= 40
pub type History = List<Tried> where it.size <= 8
pub type NearSector = Int where 0 <= it < 60
pub type NearOffset = Int where 0 <= it < 120

pub data Stopped {
  first: Tried,
  rest: History,
  bad: List<NearSector>,
  from: SmallGeometry,
  to: SmallGeometry,
  retries: Bool,
  rereads: List<(NearOffset, TriedSize)>,
  leaves_holes: Bool,
}

pub fn Stopped.source_and_rescue(self) -> (List<u8>, Rescue) {
  var source = List<u8>(), rescue = Rescue { bytes: [], marks: [] }
  for i, tried in [@first] + @rest {
    // A map has to have a range for its copy to be resumed.
    mark = if i == 0 and @rest.all(other => other.mark is :untried) {
      Mark.good
    } else {
      tried.mark
    }

    for _ in 0..tried.size {
      byte = if tried.is_zero { u8(0) } else { u8(1 + source.size % 200) }
      source.push(byte)
      rescue.marks.push(mark)
      rescue.bytes.push(match mark {
        :good => byte
        :bad => 0
        :untried => if tried.has_leftovers { 0xdd } else { 0 }
      })
    }
  }

  (source, rescue)
}

pub fn Stopped.pass(self) -> Pass {
  Pass {
    from: @from.geometry(),
    to: @to.geometry(),
    bad_sectors: @bad.map(n => Int(n)),
    retries: @retries,
    rereads: @rereads.map(((start, size)) => Range { start, end: start + size }),
    leaves_holes: @leaves_holes,
  }
}

pub fn plan_for(pass: Pass, ring_size: Int) -> Plan {
  Plan { source: pass.from, destination: pass.to, ring_size, leaves_holes: pass.leaves_holes }
}

pub fn job_for(pass: Pass, before: Rescue) -> Job {
  Job.from_map(parse(map_text(before.marks)), pass.retries, RangeSet.of(pass.rereads))
}

// Changes some bytes of the destination behind the map's back.
pub fn with_damage(rescue: Rescue, damage: [(NearOffset, u8)]) -> Rescue {
  var bytes = copy rescue.bytes
  for (offset, byte) in damage { bytes[offset % bytes.size] = byte }
  Rescue { ..rescue, bytes }
}
