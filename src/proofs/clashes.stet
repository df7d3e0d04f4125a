// An outline whose edges don't clash is simple, whichever way it runs.
import /src/geometry { Edge, Point }
import /src/plane { Place, Segment, Spot, after, edge_of, is_joint, is_on, is_simple }
import ./segments { dot, product_sign, side_is_between }

pub spec fn has_no_clash(outline: [Point]) -> Bool {
  every j in 0..outline.size {
    every i in 0..j { not edge_of(outline, i).clashes(edge_of(outline, j)) }
  }
}

// Whether the path from a through b to c turns straight back at b.
pub spec fn doubles_back(a: Spot, b: Spot, c: Spot) -> Bool {
  Segment { from: a, to: b }.side(c) == 0 and dot(b, a, c) >= 0
}

pub proof fn simple_without_clashes(outline: [Point]) {
  require outline.size >= 3, has_no_clash(outline)
  claim is_simple(outline)

  prove every i in 0..outline.size {
    every j in 0..outline.size {
      every place: Place {
        if i != j and is_on(edge_of(outline, i), place) and is_on(edge_of(outline, j), place) {
          is_joint(outline, i, j, place) or is_joint(outline, j, i, place)
        }
      }
    }
  } by {
    share_only_a_joint(outline, min(i, j), max(i, j), place)
  }
}

proof fn has_length(outline: [Point], i: Int) {
  require outline.size >= 3, has_no_clash(outline), 0 <= i < outline.size
  claim outline[i] != outline[after(outline, i)]
}

proof fn corners_differ(outline: [Point], i: Int, j: Int) {
  require outline.size >= 3, has_no_clash(outline), 0 <= i < outline.size, 0 <= j < outline.size
  claim i == j or outline[i] != outline[j]

  if i != j and outline[i] == outline[j] {
    has_length(outline, i)
    has_length(outline, j)
    shared = Place { spot: Spot.of(outline[i], 1), scale: 1 }
    prove is_on(edge_of(outline, i), shared) and is_on(edge_of(outline, j), shared)
    prove not edge_of(outline, min(i, j)).clashes(edge_of(outline, max(i, j)))
  }
}

proof fn share_only_a_joint(outline: [Point], i: Int, j: Int, place: Place) {
  require outline.size >= 3, has_no_clash(outline), 0 <= i < j < outline.size
  require is_on(edge_of(outline, i), place), is_on(edge_of(outline, j), place)
  claim is_joint(outline, i, j, place) or is_joint(outline, j, i, place)

  first = edge_of(outline, i)
  second = edge_of(outline, j)
  prove not first.clashes(second)
  corners_differ(outline, after(outline, i), j)
  corners_differ(outline, after(outline, j), i)
  if first.to == second.from {
    share_only_their_corner(first, second, place)
  } else if second.to == first.from {
    share_only_their_corner(second, first, place)
  }
}

proof fn share_only_their_corner(first: Edge, second: Edge, place: Place) {
  require first.to == second.from, is_on(first, place), is_on(second, place)
  require not doubles_back(Spot.of(first.from, 1), Spot.of(first.to, 1), Spot.of(second.to, 1))
  claim place.spot == Spot.of(second.from, place.scale)

  a = Segment.of(first, place.scale)
  b = Segment.of(second, place.scale)
  if place.spot != b.from {
    side_is_between(b, place.spot, a)
    prove a.side(b.to) == 0

    // Both far ends lie the same way from the corner as the spot does.
    product_sign(a.from.x - b.from.x, b.to.x - b.from.x)
    product_sign(a.from.y - b.from.y, b.to.y - b.from.y)
    product_sign(a.to.x - a.from.x, b.to.y - b.from.y)
    product_sign(a.to.y - a.from.y, b.to.x - b.from.x)
    prove a.side(b.to)
      == (a.to.x - a.from.x) * (b.to.y - b.from.y) - (a.to.y - a.from.y) * (b.to.x - b.from.x)
    prove dot(b.from, a.from, b.to) >= 0

    square = place.scale * place.scale
    small_dot = dot(Spot.of(first.to, 1), Spot.of(first.from, 1), Spot.of(second.to, 1))
    small_side = Segment.of(first, 1).side(Spot.of(second.to, 1))
    prove dot(b.from, a.from, b.to) == square * small_dot and a.side(b.to) == square * small_side
    product_sign(square, small_dot)
    product_sign(square, small_side)
  }
}

// This is what other proofs use of `is_simple`.
pub proof fn only_joints_are_shared(outline: [Point], i: Int, j: Int, place: Place) {
  require is_simple(outline), 0 <= i < outline.size, 0 <= j < outline.size
  claim outline.size >= 3 and outline[i] != outline[after(outline, i)]
  claim if i != j and is_on(edge_of(outline, i), place) and is_on(edge_of(outline, j), place) {
    is_joint(outline, i, j, place) or is_joint(outline, j, i, place)
  }
}

pub proof fn simple_backward(outline: [Point], backward: [Point]) {
  require is_simple(outline), backward == outline.reversed()
  claim is_simple(backward)

  prove every i in 0..backward.size {
    every j in 0..backward.size {
      every place: Place {
        if i != j and is_on(edge_of(backward, i), place) and is_on(edge_of(backward, j), place) {
          is_joint(backward, i, j, place) or is_joint(backward, j, i, place)
        }
      }
    }
  } by {
    same_edge_backward(outline, backward, i, place)
    only_joints_are_shared(outline, mirrored(outline, i), mirrored(outline, j), place)
  }
}

// The number that an edge has when the outline runs the other way.
spec fn mirrored(outline: [Point], i: Int) -> Int { outline.size - 1 - after(outline, i) }

proof fn same_edge_backward(outline: [Point], backward: [Point], i: Int, place: Place) {
  require backward == outline.reversed(), 0 <= i < outline.size

  spec edge = edge_of(outline, mirrored(outline, i))
  claim edge_of(backward, i) == Edge { from: edge.to, to: edge.from }
  claim is_on(edge_of(backward, i), place) == is_on(edge, place)
}
