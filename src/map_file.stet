// Where a rescue's map is kept.
import io
import ./rescue_map { RescueMap }

pub port MapStore {
  // Replaces the map durably. Whatever happens, the old one or the new one is left whole.
  save(map: RescueMap) within forever -> done | failed(io.Error)
}

pub data NotSaved { cause: io.Error }

NotSaved is Shown {
  fn text(self) -> LogLine { "the map couldn't be saved: {@cause}" }
}

pub fn save(map: RescueMap) {
  claim succeeds == (MapStore.save(map) returned :done)

  match MapStore.save(map) {
    :done => {}
    :failed(cause) => fail NotSaved { cause }
    :timed_out | :canceled | :malformed => fail NoAnswer {}
  }
}

// `source_stat` is how the source was when the copy started.
pub data MapFile {
  path: Path?,
  source: read io.File,
  source_stat: io.Stat,
  destination: read io.File,
}

pub MapFile is MapStore {
  fn save(self, map: RescueMap) -> MapStore.save {
    path = @path else panic("only a copy with a map saves one")
    @replace(path, map.text(@source_stat.modified)) catch e { return :failed(e) }
    :done
  }
}

fn MapFile.replace(self, path: Path, text: Str) {
  // What's read from a source that has changed mustn't be recorded as good.
  now = @source.stat()
  if now.size != @source_stat.size or now.modified != @source_stat.modified {
    fail @source.error(:changed)
  }

  // A save follows links, and days may have passed since the map's name was checked.
  if io.stat(path) is some(stat)
      and (stat.is_same_file(now) or stat.is_same_file(@destination.stat())) {
    fail io.error(path, :changed)
  }

  // Unlike `io.save`, this refuses a name in /dev, which can't be replaced in one step.
  io.save_with(path, add => add(text))
}
