import random
import ./corridors { Corridor }
import ./shapes { corridor, in_metres, in_millimetres, is_simple, rectangle }
import ./growth

fn rounded(take outline: List<Point>, all: [Corridor] = []) -> List<Point> {
  area = shapes.area("A", outline)
  round_outward(area.outline, shapes.clearance_of(area, all)).outline()
}

fn plot() -> List<Point> {
  in_millimetres([(-100, 900), (99_500, 900), (99_500, 50_001), (-100, 50_001)])
}

// The top edge passes just above the last corner, so that one needn't go up to 51.
const rounded_plot = in_metres([(-1, 0), (100, 0), (100, 51), (-1, 50)])

test "whole corners stay, and others move outward" {
  expect rounded(rectangle(0, 0, 5, 5)) == rectangle(0, 0, 5, 5)
  expect rounded(plot()) == rounded_plot
}

test "an area inside one square metre is kept" {
  speck = in_millimetres([(500, 500), (501, 500), (500, 501)])
  expect speck.all(corner => geometry.covers(rounded(speck), corner))
  expect geometry.double_area(rounded(speck)) <= 2 * shapes.square_metre
}

test "a needle gets no longer, and a narrow notch isn't filled" {
  needle = in_millimetres([(0, 0), (1_000_500, 2_300), (0, 1000)])
  expect geometry.Bounds.around(rounded(needle)).east <= 1_002_000

  notched = in_millimetres([(0, 0), (99_000, 0), (99_000, 900_000), (50_500, 9_500), (0, 900_000)])
  expect not geometry.covers(rounded(notched), shapes.at(50, 40))
}

test "a bay behind a gap of under a metre is filled, and no other" {
  // The gap is from 50.2 to 50.8 m along the top, and the bottom has a shallow notch.
  var outline = in_millimetres([
    (0, 0),
    (50_000, 2_000),
    (100_000, 0),
    (100_000, 100_000),
    (50_800, 100_000),
    (50_800, 90_000),
    (90_000, 50_000),
    (10_000, 50_000),
    (50_200, 90_000),
    (50_200, 100_000),
    (0, 100_000),
  ])

  expect geometry.covers(rounded(outline), shapes.at(50, 70))
  expect not geometry.covers(rounded(outline), shapes.at(50, 1))
}

test "a corridor that leaves no room for a whole metre is named" {
  expect rounded(plot(), [corridor("Far", [(0, 53), (9, 53)], 2)]) == rounded_plot
  expect rounded(plot(), [corridor("Near", [(-200, 52), (200, 52)], 2)]) fails WouldClose {
    corridors: ["Near"],
  }
}

test "any outline can be rounded, if no corridor is near" (seed: u32) {
  var rng = random.new(seed)
  area = shapes.random_area(edit rng, "A", each(500, 3_000, 20_000, 1_000_000))
  clearance = shapes.clearance_of(area, [])
  closest = round_for_least_reach(area.outline, clearance)
  ring = each(round_outward(area.outline, clearance), closest)
  expect ring.outline().all(corner => corner.is_whole()) and is_simple(ring.outline())
  expect growth.is_grown_by(area.outline, ring.added, ring.outline())
}

// Judging a bay by its direction alone once sent the filling around the whole outline.
test "a ragged edge is smoothed, and the large notch beside it stays" (seed: u32) {
  var rng = random.new(seed)
  var outline = List.filled_by(300, i => Point { x: 60 * i, y: rng.below(4000) })
  outline.extend(in_metres([(100, 2), (100, 100), (50, 50), (-100, 100), (-100, 2)]))
  expect not geometry.covers(rounded(outline), shapes.at(50, 60))
}
