// Shows that one outline surrounds all that another does.
//
// Every change to an outline adds triangles to it. Given those triangles, the check here needs no
// geometry: the old outline's edges and the triangles' edges have to cancel out, leaving only the
// new outline's. Then the new outline winds around each point as often as the old one and the
// triangles do together, and a counterclockwise triangle never takes anything away.
import ./geometry { Edge, Point, edges, surrounds, turn }

pub data Triangle { a: Point, b: Point, c: Point }

// This is negative if the triangle runs clockwise.
pub fn Triangle.double_area(self) -> i128 { turn(@a, @b, @c) }

// Whether `after` is `before` with exactly these triangles added.
pub fn is_grown_by(before: [Point], added: [Triangle], after: [Point]) -> Bool {
  claim if result {
    every point: Point {
      if surrounds(before, point) { surrounds(after, point) }
    }
  }

  if added.any(triangle => triangle.double_area() < 0) { return false }
  all_cancel(edges(before) + sides(added) + reversed(edges(after)))
}

// Returns the triangles' edges.
fn sides(triangles: [Triangle]) -> List<Edge> {
  require every triangle in triangles { triangle.double_area() >= 0 }
  claim every point: Point { winding(result, point) >= 0 }

  var all = List<Edge>()
  for triangle in triangles {
    invariant every point: Point { winding(all, point) >= 0 }

    Triangle { a, b, c } = triangle
    prove every point: Point { triangle_winding(a, b, c, point) >= 0 } by {
      never_winds_backward(a, b, c, point)
    }

    all.push(Edge { from: a, to: b })
    all.push(Edge { from: b, to: c })
    all.push(Edge { from: c, to: a })
  }

  all
}

// Whether each edge can be paired with one that runs the other way.
fn all_cancel(list: [Edge]) -> Bool {
  claim if result {
    every point: Point { winding(list, point) == 0 }
  }

  backward = reversed(list)
  spec unsorted_backward = backward
  sorted_forward = list.sorted()
  sorted_backward = backward.sorted()
  prove every point: Point {
    winding(sorted_forward, point) == winding(list, point)
      and winding(sorted_backward, point) == winding(unsorted_backward, point)
  } by {
    permutation_sum(sorted_forward, list, edge => edge.crossing(point))

    // Sorting changes neither sum, so if the lists match, the winding is its own negative.
    permutation_sum(sorted_backward, unsorted_backward, edge => edge.crossing(point))
  }

  sorted_forward == sorted_backward
}

fn reversed(list: [Edge]) -> List<Edge> {
  claim every point: Point { winding(result, point) == -winding(list, point) }

  list.map(edge => Edge { from: edge.to, to: edge.from })
}

// How many times the edges go counterclockwise around the point.
spec fn winding(list: [Edge], point: Point) -> Int { list.sum(edge => edge.crossing(point)) }

spec fn triangle_winding(a: Point, b: Point, c: Point, point: Point) -> Int {
  Edge { from: a, to: b }.crossing(point)
    + Edge { from: b, to: c }.crossing(point)
    + Edge { from: c, to: a }.crossing(point)
}

proof fn never_winds_backward(a: Point, b: Point, c: Point, point: Point) {
  require turn(a, b, c) >= 0
  claim triangle_winding(a, b, c, point) >= 0
}
