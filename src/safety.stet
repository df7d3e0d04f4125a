// The last check of a file before it's written. It reads the bytes as the aircraft would, and takes
// nothing on trust from the search that made them.
import ./airspace { Area, has_proper_outlines, minutes_per_day }
import ./corridors { Corridor, is_open }
import ./geometry { Coordinate, Distance, max_coordinate, metre }
import ./growth { Triangle }
import ./outlines
import ./packed_file
import ./plane { Place }
import ./proofs/enlarging
import ./source { Source, has_simple_outlines }

pub type CornerLimit = Int where 3 <= it <= packed_file.max_corners
pub type ByteLimit = Int where packed_file.empty_size <= it <= packed_file.max_bytes

// What a file is packed for: the limits of the aircraft's memory, and its altimeter's error.
pub data Aircraft {
  max_corners: CornerLimit = packed_file.max_corners,  // for each area
  max_bytes: ByteLimit = packed_file.max_bytes,
  height_margin: Distance = 0,  // how far out the aircraft's altimeter may be
}

// Whatever the source's area restricts, on its outline or inside it, the packed area does too.
// It also restricts all that's within the height margin straight above or below.
spec fn still_restricts(original: Area, height_margin: Distance, packed: Area) -> Bool {
  every place: Place {
    every height: Coordinate {
      every minute in 0..minutes_per_day {
        if original.is_restricted(place, height, minute) {
          every near: Coordinate {
            if (near - height).abs() <= height_margin { packed.is_restricted(place, near, minute) }
          }
        }
      }
    }
  }
}

// Only the outline is simplified. The hours are the source's, and the heights are just moved out by
// the height margin, as far as there are heights, and rounded.
spec fn keeps_heights_and_hours(original: Area, height_margin: Distance, packed: Area) -> Bool {
  floor = max(original.heights.floor - height_margin, -max_coordinate)
  ceiling = min(original.heights.ceiling + height_margin, max_coordinate)
  packed.hours == original.hours
    and (packed.heights.floor - floor).abs() < metre
    and (packed.heights.ceiling - ceiling).abs() < metre
}

spec fn is_safe(source: Source, aircraft: Aircraft, packed: [Area]) -> Bool {
  packed.size == source.areas.size
    and every i in 0..packed.size {
      packed[i].name == source.areas[i].name
        and packed[i].outline.size <= aircraft.max_corners
        and plane.is_proper(packed[i].outline)
        and still_restricts(source.areas[i], aircraft.height_margin, packed[i])
        and keeps_heights_and_hours(source.areas[i], aircraft.height_margin, packed[i])
    }
    and every corridor in source.corridors {
      every i in 0..packed.size { corridor.is_spared(source.areas[i], packed[i]) }
    }
    and every corridor in source.corridors {
      every minute in 0..minutes_per_day {
        if is_open(corridor, source.areas, minute) { is_open(corridor, packed, minute) }
      }
    }
}

pub spec fn is_safe_file(source: Source, aircraft: Aircraft, bytes: [u8]) -> Bool {
  bytes.size <= aircraft.max_bytes
    and read_back(bytes) is some(packed)
    and is_safe(source, aircraft, packed)
}

// Returns none if the file is refused.
pub fn read_back(bytes: [u8]) -> List<Area>? {
  claim if result is some(areas) {
    every area in areas { plane.is_proper(area.outline) }
  }

  entries = packed_file.decode(bytes) catch _ { return none }
  entries.map(entry => entry.area)
}

// `added` has, for each area, the triangles that it's said to have grown by.
pub fn passes(source: Source, aircraft: Aircraft, bytes: [u8], added: [List<Triangle>]) -> Bool {
  require added.size == source.areas.size
  proved require has_simple_outlines(source.areas)
  claim if result { is_safe_file(source, aircraft, bytes) }

  packed = read_back(bytes) else return false
  bytes.size <= aircraft.max_bytes
    and source.areas.all(area => outlines.runs_counterclockwise(area.outline))
    and packed.size == source.areas.size
    and packed.all(area => area.outline.size <= aircraft.max_corners)
    and every i in 0..packed.size {
      is_enlarged(source.areas[i], aircraft.height_margin, added[i], packed[i])
    }
    and source.corridors.all(corridor => is_spared_by_all(corridor, source.areas, packed))
}

fn is_spared_by_all(corridor: Corridor, originals: [Area], packed: [Area]) -> Bool {
  require packed.size == originals.size
  proved require has_proper_outlines(originals), has_proper_outlines(packed)
  claim result == every i in 0..packed.size { corridor.is_spared(originals[i], packed[i]) }

  for i in 0..packed.size {
    if not corridor.allows(originals[i], packed[i]) { return false }
  }

  true
}

fn is_enlarged(original: Area, height_margin: Distance, added: [Triangle], packed: Area) -> Bool {
  claim if result and plane.is_proper(original.outline) {
    packed.name == original.name
      and still_restricts(original, height_margin, packed)
      and keeps_heights_and_hours(original, height_margin, packed)
  }

  proof if plane.is_proper(original.outline)
      and enlarging.winds_no_less(original.outline, packed.outline) {
    enlarging.keeps_all_within(original.outline, packed.outline)
  }

  packed.name == original.name
    and packed.hours == original.hours
    and packed.heights == original.heights.widened(height_margin).rounded_outward()
    and growth.is_grown_by(original.outline, added, packed.outline)
}
