// The plainest form of a map, which has a mark for each byte.
import ./rescue_map { Parser, RescueMap, SavedMap }

pub type Mark = untried | good | bad

pub fn map_text(marks: [Mark], modified: Int? = none) -> Text {
  var text = "length {marks.size}\n", start = 0
  if modified is some(nanos) { text.add("modified {nanos}\n") }
  for i, mark in marks {
    if marks.get(i + 1) == mark { continue }
    if mark is not :untried { text.add("{start}..{i + 1} {mark.name}\n") }
    start = i + 1
  }

  text
}

pub fn marks_of(map: RescueMap) -> List<Mark> {
  var marks = List.filled(map.length, Mark.untried)
  for range in map.good.ranges { marks[range.start..range.end].fill(:good) }
  for range in map.bad.ranges { marks[range.start..range.end].fill(:bad) }
  marks
}

pub fn parse(text: Str) -> RescueMap { parse_saved(text).map }

pub fn parse_saved(text: Str) -> SavedMap {
  var parser = Parser()
  for line in text.lines() { parser.add_line(line) }
  parser.finish()
}
