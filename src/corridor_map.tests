import ./airspace { is_active }

test "the active minutes are just those of the windows" (hours: List<Window>) {
  minutes = active_minutes(hours)
  expect every minute in 0..minutes_per_day { minutes.has(minute) == is_active(hours, minute) }
  expect minutes.first_from(minutes_per_day) is none
}
