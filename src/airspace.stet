// Restricted areas, and what it means to be restricted.
import ./geometry { Coordinate, Distance, Point, max_coordinate, metre }
import ./plane { Place, is_proper, is_within }
import ./proofs/inside

pub const minutes_per_day = 24 * 60

// The file stores the size of a name, and the number of an area's windows, in one byte each.
pub type Name = Text
  where 1 <= it.size <= 255, "must have 1 to 255 bytes",
    not it.chars.any(c => c.is_unsafe_to_print()), "can't have control characters"

pub type Hours = List<Window> where 1 <= it.size <= 255, "must have 1 to 255 windows"

pub type Outline = List<Point> where it.size >= 3
pub type Minute = Int where 0 <= it < minutes_per_day
pub type MinuteOrMidnight = Int where 0 <= it <= minutes_per_day

// A part of every day, which includes `from` but not `until`. It may run past midnight.
pub data Window { from: Minute, until: MinuteOrMidnight } where from != until

// Both ends are included.
pub data Heights { floor: Coordinate, ceiling: Coordinate } where floor <= ceiling

// The outline runs counterclockwise.
pub data Area { name: Name, outline: Outline, heights: Heights, hours: Hours }

// Where a drone is, and when.
pub data Fix { position: Point, height: Coordinate, minute: Minute }

pub const all_day = Window { from: 0, until: minutes_per_day }

pub spec fn has_proper_outlines(areas: [Area]) -> Bool {
  every area in areas { is_proper(area.outline) }
}

// What the claims mean by "restricted". It covers the outline itself, and doesn't depend on which
// way that runs.
pub spec fn Area.is_restricted(self, place: Place, height: Coordinate, minute: Minute) -> Bool {
  @heights.floor <= height <= @heights.ceiling
    and is_during(@hours, minute)
    and is_within(@outline, place)
}

pub fn Area.restricts(self, fix: Fix) -> Bool {
  claim if is_proper(@outline) {
    result == @is_restricted(Place.of(fix.position), fix.height, fix.minute)
  }

  proof if is_proper(@outline) { inside.winds_once_or_not(@outline, Place.of(fix.position)) }
  @heights.has(fix.height)
    and is_active(@hours, fix.minute)
    and geometry.covers(@outline, fix.position)
}

// What the claims mean by "active": counting on from some window's start, the minute comes before
// that window's end does.
pub spec fn is_during(hours: [Window], minute: Minute) -> Bool {
  any window in hours {
    (minute - window.from).floor_mod(minutes_per_day)
      <= (window.until - 1 - window.from).floor_mod(minutes_per_day)
  }
}

pub fn is_active(hours: [Window], minute: Minute) -> Bool {
  claim result == is_during(hours, minute)

  hours.any(window => window.has(minute))
}

pub fn share_a_minute(a: [Window], b: [Window]) -> Bool {
  claim result == any minute in 0..minutes_per_day { is_during(a, minute) and is_during(b, minute) }

  // If two windows overlap, one of them starts during the other.
  a.any(window => is_active(b, window.from)) or b.any(window => is_active(a, window.from))
}

// Whether the window has any minute from `first` to `last`. They may count on into later days.
pub fn Window.has_any(self, first: Size, last: Size) -> Bool {
  require first <= last
  claim result == any minute in first..=last { is_during([self], minute % minutes_per_day) }

  spec opening = first + (@from - first).floor_mod(minutes_per_day)
  prove is_during([self], opening % minutes_per_day)
  @has(first % minutes_per_day) or (@from - first).floor_mod(minutes_per_day) <= last - first
}

fn Window.has(self, minute: Minute) -> Bool {
  if @from < @until { @from <= minute < @until } else { minute >= @from or minute < @until }
}

pub fn Heights.has(self, height: Coordinate) -> Bool { @floor <= height <= @ceiling }

pub fn Heights.meets(self, other: Heights) -> Bool {
  claim result == any height: Coordinate { @has(height) and other.has(height) }

  @floor <= other.ceiling and other.floor <= @ceiling
}

// Lowers the floor and raises the ceiling, as far as there are heights.
pub fn Heights.widened(self, height_margin: Distance) -> Heights {
  claim if height_margin == 0 { result == self }

  Heights {
    floor: max(@floor - height_margin, -max_coordinate),
    ceiling: min(@ceiling + height_margin, max_coordinate),
  }
}

// Rounds the floor down and the ceiling up, to whole metres.
pub fn Heights.rounded_outward(self) -> Heights {
  claim result.floor % metre == 0 and @floor - metre < result.floor <= @floor
  claim result.ceiling % metre == 0 and @ceiling <= result.ceiling < @ceiling + metre

  Heights { floor: @floor.floor_div(metre) * metre, ceiling: @ceiling.ceil_div(metre) * metre }
}

// Reads a time from 00:00 to 24:00.
pub fn parse_time(text: Str) -> MinuteOrMidnight? {
  (hour_digits, some(minute_digits)) = text.cut(':') else return none
  if hour_digits.size != 2 or minute_digits.size != 2 { return none }
  hour = try hour_digits.parse_digits(10)
  minute = try minute_digits.parse_digits(10)
  if minute >= 60 { return none }
  MinuteOrMidnight.of(hour * 60 + minute)
}

pub fn format_time(time: MinuteOrMidnight) -> Text {
  "{(time / 60).zero_pad(2)}:{(time % 60).zero_pad(2)}"
}

pub Window is Shown, FromText {
  misfit = "must be two different times, as in 22:00-06:00"

  fn text(self) -> Text { "{format_time(@from)}-{format_time(@until)}" }

  fn read(text: Str) -> Window? {
    (start, some(end)) = text.cut('-') else return none
    from = try Minute.of(try parse_time(start))
    until = try parse_time(end)
    if from == until { return none }
    Window { from, until }
  }
}

pub data ClockTime { minute: Minute }

pub ClockTime is Shown, FromText {
  misfit = "must be a time from 00:00 to 23:59"

  fn text(self) -> Text { format_time(@minute) }

  fn read(text: Str) -> ClockTime? { ClockTime { minute: try Minute.of(try parse_time(text)) } }
}
