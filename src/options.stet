// The command line, and the plan that it asks for.
import cli
import settings
import ./byte_ranges { Range, RangeSet }
import ./device { ByteCount, Geometry }
import ./file_copy { MapOptions }
import ./plan { Plan }
import ./simulated { Speed }

const default_sector = 512
const default_block = 64 << 10

// Copies SOURCE to DEST through simulated devices, reading and writing at once.
// A SIZE is in bytes, or has a binary unit, as in 4K or 1M.
pub data Options {
  source: cli.File,
  dest: cli.File,
  source_sector: SizeOption?,     // reads are aligned to this (default: 512)
  source_block: SizeOption?,      // the largest read, in whole sectors (default: 64K)
  source_latency: Duration = 0s,  // the delay for each read
  source_rate: SizeOption?,       // bytes read per second (default: no limit)
  bad: List<RangeOption>,         // make the sectors that these bytes touch unreadable
  dest_sector: SizeOption?,       // writes are aligned to this (default: 512)
  dest_block: SizeOption?,        // the size of a write or a hole, in whole sectors (default: 64K)
  dest_latency: Duration = 0s,    // the delay for each write
  dest_rate: SizeOption?,         // bytes written per second (default: no limit)
  no_holes: Bool,                 // write blocks of zeros too
  ring: SizeOption?,              // the ring's size (default: 1536K, 4M with delays, or 4 blocks)
  map: cli.File?,                 // record progress in this file, and resume from it
  retry: Bool,                    // read the map's bad ranges again
  reread: List<RangeOption>,      // read these bytes again, whatever the map says of them
  brief: Bool,                    // print only the bad ranges, and those not reread
}

pub Options is cli.Cli {
  source as "SOURCE",
  dest as "DEST",
  source_sector as "--source-sector SIZE",
  source_block as "--source-block SIZE",
  source_rate as "--source-rate SIZE",
  bad as "--bad START..END",
  dest_sector as "--dest-sector SIZE",
  dest_block as "--dest-block SIZE",
  dest_rate as "--dest-rate SIZE",
  ring as "--ring SIZE",
  map as "--map FILE",
  reread as "--reread START..END"
}

pub data SizeOption { bytes: ByteCount }

SizeOption is Shown {
  fn text(self) -> Text { "{@bytes}" }
}

SizeOption is FromText {
  misfit = "must be a size of at least one byte, such as 512 or 64K"

  fn read(text: Str) -> SizeOption? { SizeOption { bytes: try ByteCount.of(try parse_size(text)) } }
}

pub data RangeOption { range: Range }

RangeOption is Shown {
  fn text(self) -> Text { "{@range.start}..{@range.end}" }
}

RangeOption is FromText {
  misfit = "must be START..END, with START below END, such as 4096..8K"

  fn read(text: Str) -> RangeOption? {
    (left, right) = text.cut_text("..")
    (start, end) = (try parse_size(left), try parse_size(try right))
    if start < end { RangeOption { range: Range { start, end } } } else { none }
  }
}

fn parse_size(text: Str) -> Int? { settings.SizeBase.binary.parse_size(text) }

pub data InvalidOptions { message: Text }

pub fn Options.plan(self) -> Plan {
  claim every offset: Int {
    if succeeds {
      result.bad_spots.has(offset)
        == any spot in @bad { spot.range.start <= offset < spot.range.end }
    }
  }

  if @retry and @map is none { fail InvalidOptions { message: "--retry needs --map" } }
  if not @reread.is_empty() and @map is none {
    fail InvalidOptions { message: "--reread needs --map" }
  }

  source = geometry("--source", @source_sector, @source_block)
  destination = geometry("--dest", @dest_sector, @dest_block)
  source_speed = Speed { latency: @source_latency, bytes_per_second: @source_rate?.bytes }
  destination_speed = Speed { latency: @dest_latency, bytes_per_second: @dest_rate?.bytes }
  larger_block = max(source.block, destination.block)
  Plan {
    source,
    destination,
    ring_size: @ring?.bytes else default_ring(larger_block, [source_speed, destination_speed]),
    leaves_holes: not @no_holes,
    source_speed,
    destination_speed,
    bad_spots: RangeSet.of(@bad.map(spot => spot.range)),
  }
}

pub fn Options.map_options(self) -> MapOptions? {
  claim (result is none) == (@map is none)
  claim if result is some(map) {
    every offset: Int {
      map.rereads.has(offset) == any stretch in @reread { stretch.range.has(offset) }
    }
  }

  file = try @map
  rereads = RangeSet.of(@reread.map(stretch => stretch.range))
  MapOptions { path: file.path(), retries: @retry, rereads }
}

// A larger ring evens out slow devices, but without delays it makes a copy no faster.
fn default_ring(larger_block: ByteCount, speeds: [Speed]) -> Int {
  usual = if speeds.all(speed => speed.is_unlimited()) { 1536 << 10 } else { 4 << 20 }
  max(usual, 4 * larger_block)
}

fn geometry(prefix: Str, sector_option: SizeOption?, block_option: SizeOption?) -> Geometry {
  sector = sector_option?.bytes else default_sector
  block = block_option?.bytes else default_block.round_up(sector)
  if block % sector != 0 {
    fail InvalidOptions {
      message: "{prefix}-block has to be a multiple of {prefix}-sector, which is {sector}",
    }
  }

  Geometry { sector, block }
}
