// Reads the source, which is the JSON file that README.md describes.
import json { Json }
import ./airspace { Area, Heights, Hours, Name, Outline }
import ./corridors { Corridor, Route }
import ./geometry { Bounds, Point, metre }
import ./outlines
import ./plane { enclose_the_same, is_simple }
import ./proofs/clashes
import ./proofs/tidying

pub type Metres = Decimal(3) where -1_000_000_000 <= it <= 1_000_000_000

pub data Source { areas: List<Area>, corridors: List<Corridor> }
pub data Invalid { message: Text }

// Corridors have no default, so that leaving them out can't leave them unprotected.
data WrittenSource is Json { areas: List<WrittenArea>, corridors: List<WrittenCorridor> }

data WrittenArea is Json {
  name: Name,
  outline: List<(Metres, Metres)>,
  floor: Metres,
  ceiling: Metres,
  hours: Hours = [airspace.all_day],
}

data WrittenCorridor is Json {
  name: Name,
  route: List<(Metres, Metres)>,
  width: Metres,
  floor: Metres,
  ceiling: Metres,
  hours: Hours = [airspace.all_day],
}

pub fn parse(text: [u8]) -> Source {
  // No area or corridor is left out or changed.
  claim if succeeds {
    json.decode_strict<WrittenSource>(text) returns written and written.is_read_as(result)
  }

  claim if succeeds { has_simple_outlines(result.areas) }

  written = json.decode_strict<WrittenSource>(text) catch e { fail Invalid { message: "{e}" } }
  require_different("areas", written.areas.map(area => area.name))
  require_different("corridors", written.corridors.map(corridor => corridor.name))
  Source {
    areas: written.areas.map(area => area.checked()),
    corridors: written.corridors.map(corridor => corridor.checked()),
  }
}

pub spec fn has_simple_outlines(areas: [Area]) -> Bool {
  every area in areas { is_simple(area.outline) }
}

spec fn WrittenSource.is_read_as(self, source: Source) -> Bool {
  source.areas.size == @areas.size
    and source.corridors.size == @corridors.size
    and every i, area in @areas { area.is_read_as(source.areas[i]) }
    and every i, corridor in @corridors { corridor.is_read_as(source.corridors[i]) }
}

spec fn WrittenArea.is_read_as(self, area: Area) -> Bool {
  area.name == @name
    and enclose_the_same(written_points(@outline), area.outline)
    and area.heights.floor == @floor.units
    and area.heights.ceiling == @ceiling.units
    and area.hours == @hours
}

spec fn WrittenCorridor.is_read_as(self, corridor: Corridor) -> Bool {
  corridor.name == @name
    and corridor.route == written_points(@route)
    and corridor.width == @width.units
    and corridor.heights.floor == @floor.units
    and corridor.heights.ceiling == @ceiling.units
    and corridor.hours == @hours
}

spec fn written_points(pairs: [(Metres, Metres)]) -> [Point] {
  pairs.map(((x, y)) => Point { x: x.units, y: y.units })
}

pub fn require_different(kind: Str, names: [Name]) {
  var seen = Set<Text>()
  for name in names {
    if seen.has(name) { fail Invalid { message: "two {kind} are named \"{name}\"" } }
    seen.add(name)
  }
}

fn WrittenArea.checked(self) -> Area {
  claim if succeeds { @is_read_as(result) and is_simple(result.outline) }

  subject = "area \"{@name}\""
  Area {
    name: @name,
    outline: checked_outline(subject, @outline),
    heights: checked_heights(subject, @floor, @ceiling),
    hours: @hours,
  }
}

fn WrittenCorridor.checked(self) -> Corridor {
  claim if succeeds { @is_read_as(result) }

  subject = "corridor \"{@name}\""
  route = Route.of(points(@route))
    else fail Invalid { message: "{subject}: its route needs two points" }
  if @width < 0 { fail Invalid { message: "{subject}: its width is negative" } }
  Corridor {
    name: @name,
    route,
    width: @width.units,
    heights: checked_heights(subject, @floor, @ceiling),
    hours: @hours,
  }
}

fn checked_heights(subject: Str, floor: Metres, ceiling: Metres) -> Heights {
  if floor > ceiling {
    fail Invalid { message: "{subject}: its floor is above its ceiling" }
  }

  Heights { floor: floor.units, ceiling: ceiling.units }
}

// Drops repeated corners, and turns the outline to run counterclockwise.
fn checked_outline(subject: Str, written: [(Metres, Metres)]) -> Outline {
  claim if succeeds {
    is_simple(result) and enclose_the_same(written_points(written), result)
  }

  var corners = points(written)
  proof tidying.without_repeats(corners)
  corners.dedup()
  if corners.size > 1 and corners.first() == corners.last() {
    proof tidying.without_closing_corner(corners)
    corners.truncate(corners.size - 1)
  }

  if corners.size < 3 {
    fail Invalid { message: "{subject}: its outline needs three corners" }
  }

  if looks_like_degrees(Bounds.around(corners)) {
    fail Invalid {
      message: "{subject}: its outline looks like degrees, and has to be projected to metres",
    }
  }

  if outlines.find_clash(corners) is some(edge) {
    place = "between {describe(edge.from)} and {describe(edge.to)}"
    fail Invalid { message: "{subject}: its outline crosses or touches itself {place}" }
  }

  proof clashes.simple_backward(corners, corners.reversed())
  proof tidying.turned_around(corners)
  if geometry.double_area(corners) < 0 { corners.reverse() }
  corners
}

// Longitudes and latitudes, if they were taken for metres, would make a speck near the origin.
fn looks_like_degrees(box: Bounds) -> Bool {
  [box.west, box.south, box.east, box.north].all(side => side.abs() <= 180 * metre)
    and box.east - box.west < metre
    and box.north - box.south < metre
}

fn points(written: [(Metres, Metres)]) -> List<Point> {
  written.map(((x, y)) => Point { x: x.units, y: y.units })
}

// Writes a point as the source does.
pub fn describe(point: Point) -> Text { "[{format_metres(point.x)}, {format_metres(point.y)}]" }

pub fn format_metres(length: Int) -> Text { Metres.units(length).text().without_trailing_zeros() }
