fn ranges_of(batches: Batches) -> List<(Int, Int)> {
  List.filled_by(batches.count, n => (batches.range(n).start, batches.range(n).end))
}

const geometry = Geometry { sector: 2, block: 6 }

test "a whole source is cut into equal batches, and a short one" {
  expect ranges_of(Batches(geometry, 25, RangeSet.below(25), 12)) == [(0, 12), (12, 24), (24, 25)]
  expect Batches(geometry, 0, RangeSet(), 12).count == 0
}

test "only sectors with a wanted byte are in a batch, and each is in just one" {
  far = 6 << 50
  wanted = RangeSet.of(
    [(3, 20), (24, 25), (25, 26), (27, 28), (far + 3, far + 4)].map(((start, end)) => Range {
      start,
      end,
    })
  )

  expect ranges_of(Batches(geometry, far + 9, wanted, 12))
    == [(2, 6), (6, 18), (18, 20), (24, 28), (far + 2, far + 4)]
}
