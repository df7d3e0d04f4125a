import ./shapes { rectangle }

const square = `"outline": [[0, 0], [9, 0], [9, 9], [0, 9]]`

fn with_area(fields: Str) -> Text { `{"corridors": [], "areas": [{` + fields + `}]}` }

fn with_corridor(fields: Str) -> Text { `{"areas": [], "corridors": [{` + fields + `}]}` }

fn with_outline(corners: Str) -> Text {
  with_area(`"name": "A", "floor": 0, "ceiling": 100, "outline": ` + corners)
}

fn refusal(text: Str) -> Text {
  _ = parse(text) catch e { return e.message }
  "accepted"
}

test "an area is read to the millimetre" {
  text = with_area(
    `"name": "Ishuri", "floor": -0.001, "ceiling": 1.5e3, "hours": ["22:00-06:00"],`
      + `"outline": [[0, 0], [9.125, 0], [0, 9]]`
  )

  expect parse(text).areas == [
    Area {
      name: "Ishuri",
      outline: [Point { x: 0, y: 0 }, Point { x: 9125, y: 0 }, Point { x: 0, y: 9000 }],
      heights: Heights { floor: -1, ceiling: 1_500_000 },
      hours: shapes.hours("22:00-06:00"),
    },
  ]
}

test "an outline may run either way, and repeat a corner" {
  corners =
    each("[[0, 0], [9, 0], [9, 0], [9, 9], [0, 9], [0, 0]]", "[[0, 9], [9, 9], [9, 0], [0, 0]]")

  expect parse(with_outline(corners)).areas == [shapes.area("A", rectangle(0, 0, 9, 9))]
}

test "an outline has to have one clear inside" {
  expect refusal(with_outline(each("[]", "[[1, 1]]", "[[0, 0], [1, 1], [0, 0]]")))
    == `area "A": its outline needs three corners`

  crossed = "[[0, 0], [9.5, 9], [9, 0], [0, 9]]"
  flat = "[[0, 0], [9.5, 9], [19, 18]]"
  pinched = "[[0, 0], [9.5, 9], [20, 0], [20, 20], [9.5, 9], [0, 20]]"
  expect refusal(with_outline(each(crossed, flat, pinched)))
    == `area "A": its outline crosses or touches itself between [0, 0] and [9.5, 9]`
}

test "a number is never rounded on the way in" {
  expect refusal(with_outline("[[0, 0], [9.0001, 0], [0, 9]]"))
    == `"areas[0].outline[1][0]": must have at most 3 digits after the point`
  expect refusal(with_outline("[[0, 0], [1000000000.001, 0], [0, 9]]"))
    == `"areas[0].outline[1][0]": must be -1000000000 to 1000000000`
}

test "a mistake in an area's name, heights, hours or fields is named" {
  plain = `"name": "A", "floor": 0, "ceiling": 100, ` + square
  expect refusal(with_area(plain + "}, \{" + plain)) == `two areas are named "A"`
  expect refusal(with_area(`"name": "A", "floor": 5, "ceiling": 4, ` + square))
    == `area "A": its floor is above its ceiling`
  expect refusal(with_area(plain + `, "hours": []`))
    == `"areas[0].hours": must have 1 to 255 windows`
  expect refusal(with_area(plain + `, "hours": ["8-9"]`))
    == `"areas[0].hours[0]": must be two different times, as in 22:00-06:00`
  expect refusal(with_area(plain + `, "hour": ["08:00-09:00"]`))
    == `"areas[0]": line 1: hour isn't allowed here. Did you mean hours?`
  expect refusal(with_area(plain.replace(`"A"`, `"A\nB"`)))
    == `"areas[0].name": can't have control characters`
}

test "a corridor is read and checked" {
  plain = `"name": "C", "route": [[0, 0], [9, 9]], "width": 4, "floor": 0, "ceiling": 100`
  expect parse(with_corridor(plain)).corridors == [shapes.corridor("C", [(0, 0), (9, 9)], 4)]
  expect refusal(with_corridor(plain.replace(", [9, 9]", "")))
    == `corridor "C": its route needs two points`
  expect refusal(with_corridor(plain.replace("4", "-4"))) == `corridor "C": its width is negative`
  expect refusal(with_corridor(plain + "}, \{" + plain)) == `two corridors are named "C"`
  expect refusal(`{"areas": []}`).contains("corridors")
}

// Writes a diamond that's so many thousandths wide and high, with this at its south-west.
fn diamond(west: Int, south: Int, width: Int, height: Int) -> Text {
  corners = shapes.in_millimetres([
    (west, south + height / 2),
    (west + width / 2, south),
    (west + width, south + height / 2),
    (west + width / 2, south + height),
  ])

  with_outline("[{corners.map(describe).join(", ")}]")
}

type Span = Int where 2 <= it < 1000

test "a place under a degree across is refused, anywhere on Earth and with either axis first" (
  width: Span,
  height: Span,
  east: u32,
  north: u32,
) {
  west = each(-180_000, 180_000 - width, Int(east) % (360_000 - width) - 180_000)
  south = each(-180_000, 180_000 - height, Int(north) % (360_000 - height) - 180_000)
  expect refusal(diamond(west, south, width, height))
    == `area "A": its outline looks like degrees, and has to be projected to metres`
}

test "an area is in metres if it's a metre across either way, or goes beyond 180" (
  width: Span,
  height: Span,
) {
  text = each(
    diamond(0, 0, 1000, height),
    diamond(0, 0, width, 1000),
    diamond(-180_001, 0, width, height),
    diamond(0, -180_001, width, height),
    diamond(180_001 - width, 0, width, height),
    diamond(0, 180_001 - height, width, height),
  )

  expect refusal(text) == "accepted"
}
