// Rule 2: how near to a corridor each area may grow, measured without the program's own distances.
import random
import ./airspace { Area, is_active, minutes_per_day }
import ./corridors { Corridor }
import ./geometry { Edge, Point }
import ./packer { Refusal, Trouble, pack }
import ./safety { Aircraft }
import ./shapes { area, corridor, in_metres, in_millimetres, rectangle }
import ./source { Source }

fn are_active_together(road: Corridor, area: Area) -> Bool {
  any minute in 0..minutes_per_day {
    is_active(road.hours, minute) and is_active(area.hours, minute)
  }
}

fn is_on_route(road: Corridor, area: Area) -> Bool { Corridor { ..road, width: 0 }.touches(area) }

// Returns the millimetres between the route and an area that isn't on it.
fn distance(road: Corridor, area: Area) -> F64 {
  var least = F64.infinity()
  for leg in road.legs() {
    for edge in geometry.edges(area.outline) {
      for (point, other) in [(edge.from, leg), (leg.from, edge), (leg.to, edge)] {
        least = min(least, distance_to(other, point))
      }
    }
  }

  least
}

fn distance_to(edge: Edge, point: Point) -> F64 {
  (x, y) = (F64(point.x - edge.from.x), F64(point.y - edge.from.y))
  (east, north) = (F64(edge.to.x - edge.from.x), F64(edge.to.y - edge.from.y))
  part = ((x * east + y * north) / max(east * east + north * north, 1.0)).clamp(0.0, 1.0)
  ((x - part * east).powi(2) + (y - part * north).powi(2)).sqrt()
}

test "each area keeps its distance from each corridor, whatever the others do" (seed: u32) {
  var rng = random.new(seed)
  source = shapes.random_grazed_source(edit rng)
  aircraft =
    each(Aircraft {}, Aircraft { max_corners: 4 + rng.below(5) }, Aircraft { max_bytes: 300 })
  packed = pack(source, aircraft) catch _ { return }
  for road in source.corridors {
    for i, original in source.areas {
      if not are_active_together(road, original) { continue }
      if not road.touches(original) {
        expect not road.touches(packed.areas[i])
      } else if not is_on_route(road, original) {
        expect not is_on_route(road, packed.areas[i])
        expect distance(road, original) - distance(road, packed.areas[i]) < 2000.501
      }
    }
  }
}

// The area's southern notch is the cheaper one to fill. Its mouth is `gap` millimetres north of a
// route's end, and is so wide that filling it brings the area nearer by just under its depth.
fn fills_southern_notch(depth: Int, gap: Int) -> Bool {
  outline = in_metres([(-9000, 0), (0, depth), (9000, 0), (9000, 900), (0, 500), (-9000, 900)])
  road = shapes.corridor_along("C", in_millimetres([(0, -gap), (0, -900_000)]), 100)
  source = Source { areas: [area("A", outline)], corridors: [road] }
  not pack(source, Aircraft { max_corners: 5 }).areas[0].outline.has(outline[1])
}

test "a change is passed over if it comes over 2 m nearer to a route, or onto it" {
  expect fills_southern_notch(2, each(1, 40_000))
  expect not fills_southern_notch(3, 40_000)
  expect not fills_southern_notch(each(1, 2), 0)
}

test "rounding may bring an area nearer to a route, but not onto it" {
  square = area("A", in_millimetres([(0, 900), (9000, 900), (9000, 9000), (0, 9000)]))
  beside = Source { areas: [square], corridors: [corridor("C", [(-90, -1), (90, -1)], 100)] }
  expect pack(beside, Aircraft {}).areas[0].outline == rectangle(0, 0, 9, 9)

  nearer = Source { ..beside, corridors: [corridor("C", [(-90, 0), (90, 0)], 100)] }
  expect pack(nearer, Aircraft {}) fails Refusal.unfit_areas([
    Trouble { area: "A", reason: :outline_closes(["C"]) },
  ])
}
