const plain = `"name": "Blood", "depart": "12:30", "waypoints": [[0, 0, 0, 0], [1, 2, 3, 4]]`

fn with_flight(fields: Str) -> Text { `{"flights": [{` + fields + `}]}` }

fn refusal(fields: Str) -> Text {
  _ = parse(with_flight(fields)) catch e { return e.message }
  "accepted"
}

fn with_times(times: Str) -> Text {
  waypoints = times.words().map(time => "[0, 0, 0, {time}]").join(", ")
  `"name": "Blood", "depart": "12:30", "waypoints": [` + waypoints + "]"
}

test "a flight is read to the millimetre" {
  text = with_flight(
    `"name": "Blood", "depart": "23:59", "margin": 0.125,`
      + `"waypoints": [[1.5, -2, -0.001, 0], [0, 1e9, 7, 80.0], [0, 0, 0, 86400]]`
  )

  expect parse(text) == [
    Flight {
      name: "Blood",
      depart: 1439,
      drift: 125,
      waypoints: [
        Waypoint { position: Point { x: 1500, y: -2000 }, height: -1, time: 0 },
        Waypoint { position: Point { x: 0, y: 1_000_000_000_000 }, height: 7000, time: 80 },
        Waypoint { position: Point { x: 0, y: 0 }, height: 0, time: 86_400 },
      ],
    },
  ]
}

test "the margin may be left out, and the list may be empty" {
  expect parse(with_flight(plain))[0].drift == 0
  expect parse(`{"flights": []}`).is_empty()
}

test "bad waypoint times name the flight" {
  expect refusal(with_times(each("", "0"))) == `flight "Blood": it needs two waypoints`
  expect refusal(with_times("1 2")) == `flight "Blood": its first waypoint isn't at 0 seconds`
  expect refusal(with_times(each("0 10 10", "0 10 9")))
    == `flight "Blood": waypoint 3 isn't later than the one before`
  expect refusal(with_times(each("0 -1", "0 86401")))
    == `flight "Blood": waypoint 2: "[3]": must be 0 to 86400`
  expect refusal(with_times(each("0 1.5", "0 1.0000000000000000001", "0 1e99", `0 "5"`, "0 null")))
    .starts_with(`flight "Blood": waypoint 2: "[3]": `)
}

test "a mistake in a flight's name, margin, departure, positions or fields is named" {
  expect refusal(plain + "}, \{" + plain) == `two flights are named "Blood"`
  expect refusal(plain + `, "margin": -0.001`) == `flight "Blood": its margin is negative`
  expect refusal(plain + `, "margin": 0.0001`)
    == `"flights[0].margin": must have at most 3 digits after the point`
  expect refusal(plain + `, "margins": 5`)
    == `"flights[0]": line 1: margins isn't allowed here. Did you mean margin?`
  expect refusal(plain.replace("12:30", each("24:00", "8:00", "12:30:00")))
    == `"flights[0].depart": must be a time from 00:00 to 23:59`
  expect refusal(plain.replace(`"depart": "12:30", `, "")).contains("depart")
  expect refusal(plain.replace("Blood", "")) == `"flights[0].name": must have 1 to 255 bytes`
  expect refusal(plain.replace("[1, 2", "[1, 1000000000.001"))
    == `flight "Blood": waypoint 2: "[1]": must be -1000000000 to 1000000000`
  expect refusal(plain.replace("3, 4]", each("3]", "3, 4, 5]")))
    .starts_with(`flight "Blood": waypoint 2: `)
  expect parse("\{}") fails Invalid { .. }
}
