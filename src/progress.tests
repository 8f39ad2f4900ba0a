import ./device { Destination }
import ./fakes { MemoryDestination }

test "each save only looks at a little of what's lost ahead of the writer, and the next goes on" {
  geometry = Geometry { sector: 1, block: 4 }
  lost = RangeSet.of([Range { start: 2, end: 5 }, Range { start: 7, end: 1000 }])
  with Progress = Reached { written: 3, lost },
      Destination = MemoryDestination { geometry, bytes: [u8(0); 1000] } {
    first = update(RescueMap(1000), geometry, look_ahead: 10)
    expect first.bad == lost.intersection(RangeSet.below(15))
    expect update(first, geometry, look_ahead: 10).bad == lost.intersection(RangeSet.below(25))
    expect Destination.read.calls.all(call => call.args.at < 25)
  }
}
