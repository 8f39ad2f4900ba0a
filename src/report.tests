import ./byte_ranges { Range }

test "a report has each side's times and every bad range" {
  var bad = RangeSet()
  bad.add(Range { start: 0, end: 512 })
  bad.add(Range { start: 4096, end: 5120 })
  report = Report {
    map: RescueMap(1_000_000).with_results(RangeSet.below(1_000_000), bad),
    elapsed: 2500ms,
    reading: Reading {
      counts: reader.Counts { reads: 1200, failed: 9 },
      lost: bad,
      times: Times { working: 2s, waiting: 250ms },
    },
    writing: Writing {
      counts: writer.Counts { written: 15, holes: 1 },
      times: Times { working: 2493ms, waiting: 7ms },
    },
  }

  expect report.text().lines() == [
    "copied 1,000,000 bytes in 2.500s",
    "reader: 1,200 reads, 9 failed; worked 2.000s, waited 0.250s for room in the ring",
    "writer: 15 writes, 1 hole; worked 2.493s, waited 0.007s for data",
    "2 bad ranges, 1,536 bytes filled with zeros:",
    "  0..512",
    "  4096..5120",
  ]

  resumed = Report { ..report, already_good: 4096 }
  expect resumed.text() == "resumed with 4,096 bytes already good\n" + report.text()
  expect resumed.text(is_brief: true).lines() == report.text().lines()[3..]

  reread = Report { ..report, not_reread: RangeSet.of([Range { start: 1000, end: 3000 }]) }
  for is_brief in [false, true] {
    expect reread.text(is_brief)
      == report.text(is_brief) + "1 range not reread, 2,000 bytes left unchanged:\n  1000..3000\n"
  }
}

test "the reader's threads have one count, one list and their average times" {
  first = Reading {
    counts: reader.Counts { reads: 5, failed: 2 },
    lost: RangeSet.of([Range { start: 4, end: 6 }, Range { start: 8, end: 9 }]),
    times: Times { working: 1s, waiting: 4s },
  }

  second = Reading {
    counts: reader.Counts { reads: 7, failed: 1 },
    lost: RangeSet.of([Range { start: 2, end: 4 }]),
    times: Times { working: 3s, waiting: 2s },
  }

  joined = Reading.joined([first, second])
  expect joined.counts == reader.Counts { reads: 12, failed: 3 }
  expect joined.lost.ranges == [Range { start: 2, end: 6 }, Range { start: 8, end: 9 }]
  expect joined.times == Times { working: 2s, waiting: 3s }
}
