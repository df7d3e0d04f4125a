// Finds the part of a leg that's flown within some heights and times. Its ends are exact fractions.
import ./airspace { Heights }
import ./flights { Instant, Leg, max_seconds }
import ./geometry { max_coordinate }
import ./proofs/instants { lead }

// A number of seconds since departure, which may be the end of a flight's last minute.
pub type TimeLimit = Int where 0 <= it <= max_seconds + 60

// The difference between two heights, or two times.
type Gap = Int where -2 * max_coordinate <= it <= 2 * max_coordinate
type Weight = Int where 0 <= it <= 2 * max_coordinate

// A point of a leg, which divides it in the ratio of `behind` to `ahead`.
pub data Mark { behind: Weight, ahead: Weight } where behind + ahead > 0

// A span includes its start. If it doesn't include its end, it has all that comes just before.
pub data Span { start: Mark, end: Mark, has_end: Bool }

pub const whole_leg = Span {
  start: Mark { behind: 0, ahead: 1 },
  end: Mark { behind: 1, ahead: 0 },
  has_end: true,
}

pub spec fn Mark.instant(self) -> Instant { Instant { behind: @behind, ahead: @ahead } }

pub spec fn Span.has(self, instant: Instant) -> Bool {
  past_end = lead(instant, @end.instant())
  lead(instant, @start.instant()) >= 0 and (past_end < 0 or (past_end == 0 and @has_end))
}

pub spec fn Span.has_start(self) -> Bool { @has(@start.instant()) }

pub fn Mark.scale(self) -> Int { @behind + @ahead }

// Takes a quantity that changes steadily from `first` to `last` along the leg. Returns its value at
// the mark, times the mark's scale.
pub fn Mark.mix(self, first: i128, last: i128) -> i128 { first * @ahead + last * @behind }

// Returns the part of the leg that's within the heights, at `from` or later, and before `until`.
pub fn Span.of(leg: Leg, heights: Heights, from: TimeLimit, until: TimeLimit) -> Span? {
  claim if result is some(span) { span.has_start() }
  claim every instant: Instant {
    (result is some(span) and span.has(instant))
      == (leg.is_level_with(heights, instant) and leg.is_timed(from, until, instant))
  }

  Heights { floor, ceiling } = heights
  above = try whole_leg.not_negative(leg.from.height - floor, leg.to.height - floor)
  within = try above.not_negative(ceiling - leg.from.height, ceiling - leg.to.height)
  begun = try within.not_negative(leg.from.time - from, leg.to.time - from)
  begun.still_positive(until - leg.from.time, until - leg.to.time)
}

// Keeps the part where a steadily changing quantity is 0 or more.
fn Span.not_negative(self, first: Gap, last: Gap) -> Span? {
  proved require @has_end, @has_start()
  claim if result is some(span) { span.has_end and span.has_start() }
  claim every instant: Instant {
    (result is some(span) and span.has(instant))
      == (@has(instant) and instant.mix(first, last) >= 0)
  } by {
    instants.signs_along(first, last, @start.instant(), instant, @end.instant())
  }

  match (@start.mix(first, last) >= 0, @end.mix(first, last) >= 0) {
    (true, true) => self
    (true, false) => Span { ..self, end: zero_of(first, last) }
    (false, true) => Span { ..self, start: zero_of(first, last) }
    (false, false) => none
  }
}

// Keeps the part where a steadily falling quantity is more than 0.
fn Span.still_positive(self, first: Gap, last: Gap) -> Span? {
  proved require @has_end, @has_start()
  claim if result is some(span) { span.has_start() }
  claim every instant: Instant {
    if first > last {
      (result is some(span) and span.has(instant))
        == (@has(instant) and instant.mix(first, last) > 0)
    }
  } by {
    instants.signs_along(first, last, @start.instant(), instant, @end.instant())
  }

  if @start.mix(first, last) <= 0 { return none }
  if @end.mix(first, last) > 0 { return self }
  Span { start: @start, end: zero_of(first, last), has_end: false }
}

// Returns where a quantity is 0, if it reaches or passes 0 on the leg.
fn zero_of(first: Gap, last: Gap) -> Mark { Mark { behind: first.abs(), ahead: last.abs() } }
