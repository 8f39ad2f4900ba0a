import ./plain_map { Mark, map_text, marks_of, parse, parse_saved }

test "touching ranges of one kind are saved merged" {
  map = parse("length 16\n0..2 good\n2..4 good\n4..5 bad\n5..8 bad\n9..10 bad\n10..16 good\n")
  expect map.text(FileTime.from_seconds(1, 7))
    == "length 16\nmodified 1000000007\n0..4 good\n4..8 bad\n9..10 bad\n10..16 good\n"
  expect map.untried().ranges == [Range { start: 8, end: 9 }]
}

test "a map without ranges has only untried bytes" {
  expect parse("length 5") == RescueMap(5)
  expect RescueMap(5).text(FileTime.from_nanos(0)) == "length 5\nmodified 0\n"
  expect not RescueMap(5).has_ranges() and parse("length 5\n1..2 bad").has_ranges()
}

test "the first line has to be a length" {
  text = each("", "\n", "length", "length ", "length -1", "length +1", "length 1K", "0..4 good")
  expect parse(text) fails Malformed { line_number: 1, problem: :no_length }
}

test "a wrong range is refused by its line's number" {
  (line, problem) = each(
    ("", Problem.no_range),
    ("8..9", :no_range),
    ("8..9 fine", :no_range),
    ("8..9 good ", :no_range),
    ("8-9 good", :no_range),
    ("8...9 good", :no_range),
    ("+8..9 good", :no_range),
    ("8..0x9 good", :no_range),
    ("8..99999999999999999999 good", :no_range),
    ("length 16", :no_range),
    ("8..8 good", :empty_range),
    ("9..8 bad", :empty_range),
    ("8..17 good", :past_the_length),
    ("7..9 good", :out_of_order),
    ("7..9 bad", :out_of_order),
    ("0..1 good", :out_of_order),
  )

  text = "length 16\n4..8 {each("good", "bad")}\n{line}\n"
  expect parse(text) fails Malformed { line_number: 3, problem: found } and found == problem
}

test "any map reads back as it was saved" (marks: List<Mark>, nanos: Int, has_time: Bool) {
  time = FileTime.from_nanos(nanos)
  saved = parse_saved(map_text(marks, if has_time { nanos } else { none }))
  expect marks_of(saved.map) == marks and saved.modified == if has_time { time } else { none }
  expect saved.map.text(time) == map_text(marks, nanos)
}

test "a time has to be a whole number, on the second line" {
  (text, line_number, problem) = each(
    ("modified 1\nlength 16", 1, Problem.misplaced_time),
    ("length 16\n0..4 good\nmodified 1", 3, :misplaced_time),
    ("length 16\nmodified 1\nmodified 1", 3, :misplaced_time),
    ("length 16\nmodified ", 2, :no_time),
    ("length 16\nmodified 1.5", 2, :no_time),
    ("length 16\nmodified +1", 2, :no_time),
    ("length 16\nmodified 1 ", 2, :no_time),
    ("length 16\nmodified", 2, :no_range),
    ("length 16\nmodified 1\n4..4 good", 3, :empty_range),
  )

  expect parse(text) fails Malformed(found) and found == Malformed { line_number, problem }
}
