import ./shapes { at, rectangle }

test "a window is active from its start, for as long as it lasts" (window: Window) {
  var minute = window.from
  var is_inside = true
  for _ in 0..minutes_per_day {
    expect is_active([window], minute) == is_inside
    minute = (minute + 1) % minutes_per_day
    if minute == window.until % minutes_per_day { is_inside = false }
  }
}

test "a window reads back from its text" (window: Window) {
  expect Window.read("{window}") == window
}

test "windows that make no sense are refused" {
  expect Window.read("22:00-06:30") == Window { from: 1320, until: 390 }
  expect Window.read("00:00-24:00") == all_day
  expect Window.read(each("", "08:00", "8:00-09:00", "08:60-10:00", "+8:00-09:00")) is none
  expect Window.read(each("08:00-08:00", "24:00-06:00", "08:00-24:01")) is none
}

test "an area restricts only where its outline, heights and hours all apply" {
  school = Area {
    name: "School",
    outline: rectangle(0, 0, 10, 10),
    heights: shapes.heights(20, 50),
    hours: shapes.hours("07:00-12:00 13:00-17:00"),
  }

  inside = Fix { position: at(5, 10), height: each(20_000, 50_000), minute: each(420, 719, 780) }
  expect school.restricts(inside)
  expect not school.restricts(Fix { ..inside, position: at(5, 11) })
  expect not school.restricts(Fix { ..inside, height: each(19_999, 50_001) })
  expect not school.restricts(Fix { ..inside, minute: each(419, 720, 1020) })
}

expect Heights { floor: -1, ceiling: 1 }.rounded_outward() == shapes.heights(-1, 1)
