// Rule 6: rounding never shuts a gate of 3 m or more, whatever its shape, angle and place.
import math { tau }
import random
import ./geometry { Point, covers, metre }
import ./packer { pack }
import ./safety { Aircraft }
import ./shapes { area, at, corridor, in_metres, in_millimetres, turned }
import ./source { Source }

type Post = pointed | flat | jagged

// Turning an outline moves its corners by under a millimetre.
const half_gate = 1501

// Returns the east side of a gate, going south from `outer` metres north to `inner`.
fn Post.corners(self, edit rng: random.Rng, outer: Int, inner: Int) -> List<Point> {
  middle = (outer + inner) * metre / 2
  match self {
    :pointed => [Point { x: half_gate, y: middle }]
    :flat => [outer, inner].map(north => Point { x: half_gate, y: north * metre })
    :jagged => {
      step = 20 + rng.below(200)
      List.filled_by(20, i => Point {
        x: half_gate + rng.below(60).pow(2),
        y: middle + (10 - i) * step,
      })
    }
  }
}

// Returns a square camp around a yard at the origin, with a gate to the north. The yard's south
// wall may have a slit that's too narrow to keep, with a bay behind it.
fn random_camp(edit rng: random.Rng, east: Post, west: Post, has_slit: Bool) -> List<Point> {
  yard = [10, 50, 500, 10_000][rng.below(4)]
  wall = 2 * yard
  var outline = in_metres([(-wall, -wall), (wall, -wall), (wall, wall)])
  outline.extend(east.corners(edit rng, wall, yard) + [at(yard, yard), at(yard, -yard)])
  if has_slit {
    depth = yard * metre
    side = in_millimetres([(200, -depth), (200, -depth - 1000), (4000, -depth - 8000)])
    outline.extend(side + mirrored(side))
  }

  outline.extend([at(-yard, -yard), at(-yard, yard)])
  outline + mirrored(west.corners(edit rng, wall, yard)) + [at(-wall, wall)]
}

fn mirrored(points: [Point]) -> List<Point> {
  points.map(point => Point { ..point, x: -point.x }).reversed()
}

// Returns a round wall with a gate to the east, drawn with many corners.
fn random_round_camp(edit rng: random.Rng) -> List<Point> {
  radius = 5.0 + 40.0 * rng.float()
  corners = 12 + rng.below(100)
  arc(radius + 0.3 + 9.0 * rng.float(), corners) + arc(radius, corners).reversed()
}

fn arc(radius: F64, corners: Int) -> List<Point> {
  gap = (F64(half_gate + 1) / 1000.0 / radius).asin()
  List.filled_by(corners + 1, i => {
    shapes.polar(radius, gap + (tau - 2.0 * gap) * F64(i) / F64(corners))
  })
}

// The yard is at the origin. This turns and shifts the camp, and starts it from any corner.
fn expect_yard_stays_open(edit rng: random.Rng, camp: [Point]) {
  shift = shapes.random_point(edit rng, 500)
  first = rng.below(camp.size)
  outline = turned(camp[first..] + camp[..first], tau * rng.float())
    .map(point => Point { x: point.x + shift.x, y: point.y + shift.y })

  clinic = [corridor("Clinic", [(0, 0), (0, 0)], 2)]
  for corridors in [clinic[..0], clinic[..]] {
    packed = pack(Source { areas: [area("Camp", outline)], corridors }, Aircraft {})
    expect not covers(packed.areas[0].outline, at(0, 0))
  }
}

test "a yard stays open behind a gate of 3 m" (seed: u32, east: Post, west: Post, has_slit: Bool) {
  var rng = random.new(seed)
  for _ in 0..10 {
    expect_yard_stays_open(edit rng, random_camp(edit rng, east, west, has_slit))
  }
}

test "a yard stays open behind a gate of 3 m in a round wall" (seed: u32) {
  var rng = random.new(seed)
  for _ in 0..3 {
    expect_yard_stays_open(edit rng, random_round_camp(edit rng))
  }
}

// Rounding makes this wall many times its size, which once made the yard look like the smaller bay.
test "a yard stays open behind a gate in a wall that's millimetres thick" {
  outer = in_millimetres([(-5519, -5874), (6485, -5889), (6499, 6114), (4294, 6343), (3478, 6118)])
  post = in_millimetres([(3511, 5820), (3835, 5988), (3914, 6116), (4070, 5939), (4261, 5871)])
  inner = in_millimetres([(4295, 6310), (4336, 6005), (6497, 6113), (6483, -5887), (-5517, -5873)])
  outline = outer + post + inner + [Point { x: -5503, y: 6127 }]
  packed = pack(Source { areas: [area("Camp", outline)], corridors: [] }, Aircraft {})
  expect not covers(packed.areas[0].outline, at(0, 0))
}
