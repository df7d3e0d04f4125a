// Rule 2: how near to a corridor each area may grow, measured without the program's own distances.
import random
import ./airspace { Area, is_active, minutes_per_day }
import ./corridors { Corridor }
import ./geometry { Edge, Point }
import ./packer { pack }
import ./safety { Limits }
import ./shapes

fn are_active_together(road: Corridor, area: Area) -> Bool {
  any minute in 0..minutes_per_day {
    is_active(road.hours, minute) and is_active(area.hours, minute)
  }
}

fn is_on_route(road: Corridor, area: Area) -> Bool { Corridor { ..road, width: 0 }.touches(area) }

// Returns the millimetres between the route and an area that isn't on it.
fn distance(road: Corridor, area: Area) -> F64 {
  var least = F64.infinity()
  for leg in road.legs() {
    for edge in geometry.edges(area.outline) {
      for (point, other) in [(edge.from, leg), (leg.from, edge), (leg.to, edge)] {
        least = min(least, distance_to(other, point))
      }
    }
  }

  least
}

fn distance_to(edge: Edge, point: Point) -> F64 {
  (x, y) = (F64(point.x - edge.from.x), F64(point.y - edge.from.y))
  (east, north) = (F64(edge.to.x - edge.from.x), F64(edge.to.y - edge.from.y))
  part = ((x * east + y * north) / max(east * east + north * north, 1.0)).clamp(0.0, 1.0)
  ((x - part * east).powi(2) + (y - part * north).powi(2)).sqrt()
}

test "each area keeps its distance from each corridor, whatever the others do" (seed: u32) {
  var rng = random.new(seed)
  source = shapes.random_grazed_source(edit rng)
  limits = each(Limits {}, Limits { max_corners: 4 + rng.below(5) }, Limits { max_bytes: 300 })
  packed = pack(source, limits) catch _ { return }
  for road in source.corridors {
    for i, original in source.areas {
      if not are_active_together(road, original) { continue }
      if not road.touches(original) {
        expect not road.touches(packed.areas[i])
      } else if not is_on_route(road, original) {
        expect not is_on_route(road, packed.areas[i])
        expect distance(road, original) - distance(road, packed.areas[i]) < 2000.501
      }
    }
  }
}
