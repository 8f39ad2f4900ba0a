// How far a rescue has got, and the text that's saved of it.
import system { FileTime }
import ./byte_ranges { Range, RangeSet }

// A byte that's neither good nor bad is untried.
pub type RescueMap {
  pub readonly length: Size,
  pub readonly good: RangeSet = RangeSet(),
  pub readonly bad: RangeSet = RangeSet(),
}
  claim @good.ends_by(@length) and @bad.ends_by(@length)
  claim every offset: Int { not (@good.has(offset) and @bad.has(offset)) }

// A map in which every byte is untried.
pub fn RescueMap.new(length: Size) -> RescueMap {
  claim result.length == length and not result.has_ranges()

  RescueMap { length }
}

pub fn RescueMap.has_ranges(self) -> Bool {
  not (@good.ranges.is_empty() and @bad.ranges.is_empty())
}

pub spec fn RescueMap.is_untried(self, offset: Int) -> Bool {
  0 <= offset < @length and not @good.has(offset) and not @bad.has(offset)
}

pub fn RescueMap.untried(self) -> RangeSet {
  claim every offset: Int { result.has(offset) == @is_untried(offset) }

  RangeSet.below(@length).without(@good).without(@bad)
}

// Makes the bad bytes in `chosen` untried again.
pub fn RescueMap.with_bad_untried(self, chosen: RangeSet) -> RescueMap {
  claim result.length == @length and result.good == @good
  claim every offset: Int {
    result.bad.has(offset) == (@bad.has(offset) and not chosen.has(offset))
  }

  RescueMap { length: @length, good: @good, bad: @bad.without(chosen) }
}

// Each untried byte in `done` becomes bad if it's in `lost`, and otherwise good.
pub fn RescueMap.with_results(self, done: RangeSet, lost: RangeSet) -> RescueMap {
  claim result.length == @length and every offset: Int {
    if @is_untried(offset) and done.has(offset) {
      result.bad.has(offset) == lost.has(offset) and result.good.has(offset) != lost.has(offset)
    } else {
      result.bad.has(offset) == @bad.has(offset) and result.good.has(offset) == @good.has(offset)
    }
  }

  tried = @untried().intersection(done)
  RescueMap {
    length: @length,
    good: @good.union(tried.without(lost)),
    bad: @bad.union(tried.intersection(lost)),
  }
}

type Kind = good | bad

// `modified` is the source's modification time.
pub fn RescueMap.text(self, modified: FileTime) -> Text {
  var entries = @good.ranges.map(range => (range, Kind.good))
  entries.append(@bad.ranges.map(range => (range, Kind.bad)))
  entries.sort_by_int(((range, _)) => range.start)

  var text = "length {@length}\nmodified {modified}\n"
  for (range, kind) in entries { text.add("{range.start}..{range.end} {kind.name}\n") }
  text
}

pub table Problem | message: Str {
  no_length       | "expected the source's length, as in `length 16`"
  no_time         | "expected a whole number of nanoseconds after `modified`"
  misplaced_time  | "only the second line can be a `modified` line"
  no_range        | "expected a range, as in `0..4 good` or `4..8 bad`"
  empty_range     | "the range has to end after it starts"
  past_the_length | "the range goes past the length"
  out_of_order    | "the range starts before the one above it ends"
  too_long        | "the line is far too long"
}

pub data Malformed { line_number: Int, problem: Problem }

// What a map's file holds. It needn't give the source's modification time.
pub data SavedMap { map: RescueMap, modified: FileTime? }

// Takes a map's text a line at a time, so that a wrong file is refused without being read whole.
pub type Parser { map: RescueMap? = none, modified: FileTime? = none, line_number: Int = 0 }

pub fn Parser.new() -> Parser { Parser {} }

pub fn Parser.add_line(edit self, line: [u8]) {
  @line_number += 1
  {
    if line.strip_prefix("modified ") is some(digits) {
      if @line_number != 2 { fail Problem.misplaced_time }
      @modified = parse_time(digits) else fail Problem.no_time
    } else if edit @map is some(map) {
      (range, kind) = parse_entry(line)
      map.add(range, kind)
    } else {
      @map = RescueMap(parse_length(line) else fail Problem.no_length)
    }
  } catch problem {
    fail Malformed { line_number: @line_number, problem }
  }
}

pub fn Parser.finish(take self) -> SavedMap {
  map = take @map else fail Malformed { line_number: 1, problem: :no_length }
  SavedMap { map, modified: @modified }
}

fn parse_length(line: [u8]) -> Size? {
  Size.of(try (try line.strip_prefix("length ")).parse_digits(10))
}

fn parse_time(digits: [u8]) -> FileTime? { FileTime.read(try digits.utf8()) }

fn parse_entry(line: [u8]) -> (Range, Kind) {
  text = line.utf8() else fail Problem.no_range
  (numbers, some(name)) = text.cut(' ') else fail Problem.no_range
  (left, some(right)) = numbers.cut_text("..") else fail Problem.no_range
  start = left.parse_digits(10) else fail Problem.no_range
  end = right.parse_digits(10) else fail Problem.no_range
  kind = Kind.from_name(name) else fail Problem.no_range
  if start >= end { fail Problem.empty_range }
  (Range { start, end }, kind)
}

fn RescueMap.add(edit self, range: Range, kind: Kind) {
  if range.end > @length { fail Problem.past_the_length }
  if @good.first_from(range.start) is not none or @bad.first_from(range.start) is not none {
    fail Problem.out_of_order
  }

  match kind {
    :good => @good.add(range)
    :bad => @bad.add(range)
  }
}
