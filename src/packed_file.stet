// Writes and reads the aircraft's file, whose layout is in FORMAT.md.
import crc
import cursor { Cursor }
import ./airspace { Area, Fix, Heights, Hours, Minute, MinuteOrMidnight, Name, Outline, Window }
import ./geometry { Bounds, Coordinate, Point, metre }
import ./outlines
import ./plane { Place, is_proper }
import ./proofs/inside

// A corner count is one byte, and an offset is two.
pub const max_corners = 255
pub const max_bytes = 65_535

const magic = "ASP1"
const header_size = 6
const index_entry_size = 18
const checksum_size = 4

pub const empty_size = header_size + checksum_size
pub const corner_size = 8

// An area, and the box that the index gives for it.
pub type Entry { bounds: Bounds, pub readonly area: Area }
  claim every corner in @area.outline { @bounds.has(corner) }
  claim is_proper(@area.outline)

pub table Unreadable | message: Str {
  wrong_kind         | "it isn't a packed airspace file"
  damaged            | "it's damaged"
}

// What a query has to find: every area that restricts the fix, in the file's order.
pub spec fn restricting(entries: [Entry], fix: Fix) -> [Area] {
  entries
    .filter(entry => entry.area.is_restricted(Place.of(fix.position), fix.height, fix.minute))
    .map(entry => entry.area)
}

pub fn restrictions_at(entries: [Entry], fix: Fix) -> List<Area> {
  claim result == restricting(entries, fix)

  entries.filter(entry => entry.restricts(fix)).map(entry => entry.area)
}

fn Entry.restricts(self, fix: Fix) -> Bool {
  claim result == @area.is_restricted(Place.of(fix.position), fix.height, fix.minute)

  proof geometry.covers_only_within(@area.outline, @bounds, fix.position)
  proof inside.winds_once_or_not(@area.outline, Place.of(fix.position))
  @bounds.has(fix.position) and @area.restricts(fix)
}

// Returns the bytes that an area adds to a file, apart from its corners.
pub fn overhead(area: Area) -> Int {
  index_entry_size + (1 + area.name.size) + 8 + (1 + 4 * area.hours.size) + 1
}

fn size_of(area: Area) -> Int { overhead(area) + corner_size * area.outline.size }

// The areas have to be in whole metres, and within the format's limits.
pub fn encode(areas: [Area]) -> List<u8> {
  require empty_size + areas.sum(size_of) <= max_bytes

  var bytes = copy magic.bytes
  bytes.put_le16(u16(areas.size))
  var offset = header_size + index_entry_size * areas.size
  for area in areas {
    bounds = Bounds.around(area.outline)
    for side in [bounds.west, bounds.south, bounds.east, bounds.north] {
      put_metres(edit bytes, side)
    }

    bytes.put_le16(u16(offset))
    offset += size_of(area) - index_entry_size
  }

  for area in areas { put_area(edit bytes, area) }
  bytes.put_le32(crc.crc32(0, bytes))
  bytes
}

fn put_area(edit bytes: List<u8>, area: Area) {
  bytes.push(u8(area.name.size))
  bytes.extend(area.name)
  put_metres(edit bytes, area.heights.floor)
  put_metres(edit bytes, area.heights.ceiling)
  bytes.push(u8(area.hours.size))
  for window in area.hours {
    bytes.put_le16(u16(window.from))
    bytes.put_le16(u16(window.until))
  }

  bytes.push(u8(area.outline.size))
  for corner in area.outline {
    put_metres(edit bytes, corner.x)
    put_metres(edit bytes, corner.y)
  }
}

fn put_metres(edit bytes: List<u8>, length: Coordinate) {
  require length % metre == 0

  bytes.put_le32(u32.wrap(length / metre))
}

pub fn decode(bytes: [u8]) -> List<Entry> {
  claim if succeeds {
    end = bytes.size - checksum_size
    empty_size <= bytes.size <= max_bytes and bytes.le32(end) == crc.crc32(0, bytes[..end])
  }

  if not bytes.starts_with(magic) { fail Unreadable.wrong_kind }
  if bytes.size < empty_size or bytes.size > max_bytes { fail Unreadable.damaged }
  body = bytes[..bytes.size - checksum_size]
  if bytes.le32(body.size) != crc.crc32(0, body) { fail Unreadable.damaged }
  read_entries(body) catch _ { fail Unreadable.damaged }
}

// Reads the index and the records side by side, and fails unless they agree.
fn read_entries(body: [u8]) -> List<Entry> {
  var index = cursor.new(body), records = cursor.new(body)
  _ = index.bytes(magic.size)
  count = Int(index.le16())
  _ = records.bytes(header_size + index_entry_size * count)

  var entries = List<Entry>()
  for _ in 0..count {
    bounds = Bounds {
      west: read_metres(edit index),
      south: read_metres(edit index),
      east: read_metres(edit index),
      north: read_metres(edit index),
    }

    if index.le16() != records.position() { fail Unreadable.damaged }
    area = read_area(edit records)
    if bounds != Bounds.around(area.outline) { fail Unreadable.damaged }
    entries.push(Entry { bounds, area })
  }

  if not records.is_at_end() { fail Unreadable.damaged }
  entries
}

fn read_area(edit input: Cursor) -> Area {
  claim if succeeds { is_proper(result.outline) }

  name_size = input.u8()
  text = input.bytes(name_size).utf8() else fail Unreadable.damaged
  name = Name.of(text) else fail Unreadable.damaged
  floor = read_metres(edit input)
  ceiling = read_metres(edit input)
  if floor > ceiling { fail Unreadable.damaged }

  window_count = input.u8()
  windows = List.filled_by(window_count, _ => read_window(edit input))
  hours = Hours.of(windows) else fail Unreadable.damaged

  corner_count = input.u8()
  corners = List.filled_by(corner_count, _ => read_point(edit input))
  outline = Outline.of(corners) else fail Unreadable.damaged
  if outlines.find_clash(outline) is not none { fail Unreadable.damaged }
  if not outlines.runs_counterclockwise(outline) { fail Unreadable.damaged }
  Area { name, outline, heights: Heights { floor, ceiling }, hours }
}

fn read_window(edit input: Cursor) -> Window {
  from = Minute.of(input.le16()) else fail Unreadable.damaged
  until = MinuteOrMidnight.of(input.le16()) else fail Unreadable.damaged
  if from == until { fail Unreadable.damaged }
  Window { from, until }
}

fn read_point(edit input: Cursor) -> Point {
  Point { x: read_metres(edit input), y: read_metres(edit input) }
}

fn read_metres(edit input: Cursor) -> Coordinate {
  Coordinate.of(Int(i32.wrap(input.le32())) * metre) else fail Unreadable.damaged
}
