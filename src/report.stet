// What a finished copy tells its user.
import ./byte_ranges { RangeSet }
import ./reader
import ./rescue_map { RescueMap }
import ./writer

// A side is waiting while the ring holds it up, and working for the rest of its time.
pub data Times { working: Duration, waiting: Duration }

pub fn Times.since(start: MonotonicTime, waiting: Duration) -> Times {
  Times { working: Clock.monotonic() - start - waiting, waiting }
}

pub data Reading { counts: reader.Counts, lost: RangeSet, times: Times }
pub data Writing { counts: writer.Counts, times: Times }

// The map is the whole copy's, and the counts and times are this run's.
pub data Report {
  map: RescueMap,
  not_reread: RangeSet = RangeSet(),  // good bytes that this run wanted, and couldn't read
  already_good: Int? = none,          // how many bytes a resumed run started with
  elapsed: Duration,
  reading: Reading,
  writing: Writing,
}

// Adds up what the reader's threads did. Its times are their averages.
pub fn Reading.joined(parts: [Reading]) -> Reading {
  require not parts.is_empty()
  claim every offset: Int {
    result.lost.has(offset) == any part in parts { part.lost.has(offset) }
  }

  var working = 0s, waiting = 0s
  for part in parts {
    working += part.times.working
    waiting += part.times.waiting
  }

  Reading {
    counts: reader.Counts {
      reads: parts.sum(part => part.counts.reads),
      failed: parts.sum(part => part.counts.failed),
    },
    lost: RangeSet.of(parts.flat_map(part => part.lost.ranges)),
    times: Times { working: working / parts.size, waiting: waiting / parts.size },
  }
}

pub fn Report.lists_any_bytes(self) -> Bool {
  claim result == any offset: Int { @map.bad.has(offset) or @not_reread.has(offset) }

  prove if @map.bad.ranges.first() is some(range) { @map.bad.has(range.start) }
  prove if @not_reread.ranges.first() is some(range) { @not_reread.has(range.start) }
  not (@map.bad.ranges.is_empty() and @not_reread.ranges.is_empty())
}

pub fn Report.text(self, is_brief: Bool = false) -> Text {
  lists = bad_range_lines(@map.bad) + not_reread_lines(@not_reread)
  if is_brief { return lists }
  (@already_good.map(resumed_line) else "")
    + "copied {@map.length.with_noun("byte", "bytes")} in {seconds(@elapsed)}\n"
    + @reading.line()
    + @writing.line()
    + lists
}

fn resumed_line(already_good: Int) -> Text {
  "resumed with {already_good.with_noun("byte", "bytes")} already good\n"
}

fn Reading.line(self) -> Text {
  reads = @counts.reads.with_noun("read", "reads")
  "reader: {reads}, {@counts.failed.with_commas()} failed; {@times.text()} for room in the ring\n"
}

fn Writing.line(self) -> Text {
  writes = @counts.written.with_noun("write", "writes")
  "writer: {writes}, {@counts.holes.with_noun("hole", "holes")}; {@times.text()} for data\n"
}

fn Times.text(self) -> Text { "worked {seconds(@working)}, waited {seconds(@waiting)}" }

fn seconds(time: Duration) -> Text { "{time.float_seconds().to_fixed(3)}s" }

fn bad_range_lines(bad: RangeSet) -> Text {
  if bad.ranges.is_empty() { return "no bad ranges\n" }
  range_lines(bad, bad.ranges.size.with_noun("bad range", "bad ranges"), "filled with zeros")
}

fn not_reread_lines(kept: RangeSet) -> Text {
  if kept.ranges.is_empty() { return "" }
  range_lines(kept, "{kept.ranges.size.with_noun("range", "ranges")} not reread", "left unchanged")
}

fn range_lines(set: RangeSet, count: Str, fate: Str) -> Text {
  var text = "{count}, {set.byte_count().with_noun("byte", "bytes")} {fate}:\n"
  for range in set.ranges { text.add("  {range.start}..{range.end}\n") }
  text
}
