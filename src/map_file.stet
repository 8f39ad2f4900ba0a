// The file that a rescue's map is kept in: reading it, refusing one that doesn't fit, and saving
// it.
import file_details
import io
import ./opening { Refusal, refuse_special_file, refuse_standard_output }
import ./rescue_map { Malformed, Parser, RescueMap, SavedMap }

// Returns the map that a copy starts from. `dest_length` is none if the destination is missing.
pub fn load(path: Path, from: Path, to: Path, source: io.Stat, dest_length: Size?) -> RescueMap {
  claim never uses files except [files.read]
  claim if succeeds { result.length == source.size }
  claim if succeeds and result.has_ranges() { dest_length == source.size }
  claim if succeeds {
    io.is_same_file(path, from) returned false and io.is_same_file(path, to) returned false
  }

  // A destination that has anything in it is only used with a map that was really there.
  claim if succeeds and (dest_length else 0) > 0 {
    any parse_map returned parsed { parsed.map == result }
  }

  // A map that gives a time is only used with a source that has it.
  claim if succeeds {
    every parse_map returned parsed {
      parsed.modified is none or parsed.modified == source.modified
    }
  }

  saved = {
    refuse_special_file(path)
    if io.is_same_file(path, from) { fail Refusal { message: "the map is also the source" } }
    if io.is_same_file(path, to) or (dest_length is none and is_same_name(path, to)) {
      fail Refusal { message: "the map is also the destination" }
    }

    if io.stat(path) is none { none } else { parse_map(io.open(path)) }
  } catch e {
    match e {
      Refusal(refusal) => fail refusal
      io.Error(error) => fail Refusal { message: "the map can't be read: {error}" }
    }
  }

  if mismatch(saved, source, dest_length) is some(message) { fail Refusal { message } }
  saved?.map else RescueMap(source.size)
}

// Opening a missing destination creates it, so a map that doesn't fit has to be refused first.
pub fn refuse_before_creating(map: Path, from: Path, to: Path, source: io.Stat) {
  claim never uses files except [files.read]

  {
    if io.stat(to) is not none { return }
    _ = load(map, from, to, source, none) catch refusal {
      // Another run may have made both files since the look above.
      if io.stat(to) is none { fail refusal }
    }
  } catch io.Error(e) {
    fail Refusal { message: "{e}" }
  }
}

// Whether two files that may be missing would be created as one.
fn is_same_name(first: Path, second: Path) -> Bool {
  (one, other) = (file_details.resolve_link(first), file_details.resolve_link(second))
  io.is_within(one, other) and io.is_within(other, one)
}

// Why a copy can't start from this map, or without one.
fn mismatch(saved: SavedMap?, source: io.Stat, dest_length: Size?) -> Text? {
  some(SavedMap { map, modified }) = saved else {
    if (dest_length else 0) == 0 { return none }
    return "the map is missing, but the destination isn't empty. To start again, remove that first"
  }

  var differences = List<Text>()
  if map.length != source.size {
    differences.push("the map's length is {map.length} (line 1), but the source's is {source.size}")
  }

  if modified is some(time) and time != source.modified {
    differences.push(
      "the map's time is {time} (line 2), but the source's is {source.modified}, so the source has "
        + "changed or is another file. To override this, delete the map's `modified` line"
    )
  }

  if not differences.is_empty() { return differences.join(". Also, ") }
  if not map.has_ranges() { return none }
  size = dest_length else return "the map has ranges, but the destination is missing"
  if size == source.size { return none }
  "the map has ranges, but the destination's length is {size} and not {source.size}"
}

// No line that's saved comes near this, but a disk image that's named by mistake may have no end of
// line in it at all.
const max_line_bytes = 1 << 20

fn parse_map(file: io.File) -> SavedMap {
  refuse_standard_output(file, "map")
  var parser = Parser()
  {
    file.each_line(max_line_bytes, line => parser.add_line(line)) catch io.Error {
      reason: :too_large,
      line_number,
      ..,
    } {
      fail Malformed { line_number, problem: :too_long }
    }

    parser.finish()
  } catch Malformed(e) {
    fail Refusal { message: "the map is malformed: line {e.line_number}: {e.problem.message}" }
  }
}

pub port MapStore {
  // Replaces the map durably. Whatever happens, the old one or the new one is left whole.
  save(map: RescueMap) within forever -> done | failed(io.Error)
}

pub data NotSaved { cause: io.Error }

NotSaved is Shown {
  fn text(self) -> LogLine { "the map couldn't be saved: {@cause}" }
}

pub fn save(map: RescueMap) {
  claim succeeds == (MapStore.save(map) returned :done)

  match MapStore.save(map) {
    :done => {}
    :failed(cause) => fail NotSaved { cause }
    :timed_out | :canceled | :malformed => fail NoAnswer {}
  }
}

// A run without a map keeps nothing.
pub data NoMap {}

pub NoMap is MapStore {
  fn save(self, _map: RescueMap) -> MapStore.save { :done }
}

// `source_stat` is how the source was when the copy started.
pub data MapFile {
  path: Path,
  source: read io.File,
  source_stat: io.Stat,
  destination: read io.File,
}

pub MapFile is MapStore {
  fn save(self, map: RescueMap) -> MapStore.save {
    @replace(map.text(@source_stat.modified)) catch e { return :failed(e) }
    :done
  }
}

fn MapFile.replace(self, text: Str) {
  // What's read from a source that has changed mustn't be recorded as good.
  now = @source.stat()
  if now.size != @source_stat.size or now.modified != @source_stat.modified {
    fail @source.error(:changed)
  }

  // A save follows links, and days may have passed since the map's name was checked.
  if io.stat(@path) is some(stat)
      and (stat.is_same_file(now) or stat.is_same_file(@destination.stat())) {
    fail io.error(@path, :changed)
  }

  // Unlike `io.save`, this refuses a name in /dev, which can't be replaced in one step.
  io.save_with(@path, add => add(text))
}
