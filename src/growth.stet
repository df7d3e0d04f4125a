// Shows that one outline winds around every place at least as often as another.
//
// Every change to an outline adds triangles to it. Given those triangles, the check here needs no
// geometry: the old outline's edges and the triangles' edges have to cancel out, leaving only the
// new outline's. Then the new outline winds around each point as often as the old one and the
// triangles do together, and a counterclockwise triangle never takes anything away.
import ./geometry { Edge, Point, edges, turn }
import ./plane { Place, Segment, Spot, winding }
import ./proofs/enlarging { winds_no_less }
import ./proofs/windings

pub data Triangle { a: Point, b: Point, c: Point }

// This is negative if the triangle runs clockwise.
pub fn Triangle.double_area(self) -> i128 { turn(@a, @b, @c) }

// Whether `after` is `before` with exactly these triangles added.
pub fn is_grown_by(before: [Point], added: [Triangle], after: [Point]) -> Bool {
  claim if result { winds_no_less(before, after) }

  if added.any(triangle => triangle.double_area() < 0) { return false }
  all_cancel(edges(before) + sides(added) + reversed(edges(after)))
}

// Returns the triangles' edges.
fn sides(triangles: [Triangle]) -> List<Edge> {
  require every triangle in triangles { triangle.double_area() >= 0 }
  claim every place: Place { winding(result, place) >= 0 }

  var all = List<Edge>()
  for triangle in triangles {
    Triangle { a, b, c } = triangle
    prove every place: Place { triangle_winding(a, b, c, place) >= 0 } by {
      never_winds_backward(a, b, c, place)
    }

    all.push(Edge { from: a, to: b })
    all.push(Edge { from: b, to: c })
    all.push(Edge { from: c, to: a })
  }

  all
}

// Whether each edge can be paired with one that runs the other way.
fn all_cancel(list: [Edge]) -> Bool {
  claim if result {
    every place: Place { winding(list, place) == 0 }
  }

  backward = reversed(list)
  spec unsorted_backward = backward
  sorted_forward = list.sorted()
  sorted_backward = backward.sorted()
  prove every place: Place {
    winding(sorted_forward, place) == winding(list, place)
      and winding(sorted_backward, place) == winding(unsorted_backward, place)
  } by {
    // Sorting changes neither sum, so if the lists match, the winding is its own negative.
    permutation_sum(
      sorted_forward,
      list,
      edge => Segment.of(edge, place.scale).crossing(place.spot),
    )
    permutation_sum(
      sorted_backward,
      unsorted_backward,
      edge => Segment.of(edge, place.scale).crossing(place.spot),
    )
  }

  sorted_forward == sorted_backward
}

fn reversed(list: [Edge]) -> List<Edge> {
  claim every place: Place { winding(result, place) == -winding(list, place) }

  list.map(edge => Edge { from: edge.to, to: edge.from })
}

spec fn triangle_winding(a: Point, b: Point, c: Point, place: Place) -> Int {
  Segment.of(Edge { from: a, to: b }, place.scale).crossing(place.spot)
    + Segment.of(Edge { from: b, to: c }, place.scale).crossing(place.spot)
    + Segment.of(Edge { from: c, to: a }, place.scale).crossing(place.spot)
}

proof fn never_winds_backward(a: Point, b: Point, c: Point, place: Place) {
  require turn(a, b, c) >= 0
  claim triangle_winding(a, b, c, place) >= 0

  windings.left_turn_winds_forward(
    Spot.of(a, place.scale),
    Spot.of(b, place.scale),
    Spot.of(c, place.scale),
    place.spot,
  )
}
