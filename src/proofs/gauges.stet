// Being near a corner and being near an edge's line both come down to one test: whether the square
// of a steadily changing quantity is within a limit. That square falls and then rises, so if it's
// ever within the limit during a span, it is at an end of the span, or where the quantity is 0.
import /src/flights { Instant }
import /src/spans { Span }
import ./instants { has_zero, in_order, lead, zero_of }
import ./segments { product_sign, sign, sign_of, size_of }

pub spec data Gauge { first: Int, last: Int, limit: Int }

pub spec fn Gauge.at(self, instant: Instant) -> Int { instant.mix(@first, @last) }

pub spec fn Gauge.excess(self, instant: Instant) -> Int {
  @at(instant) * @at(instant) - @limit * instant.scale() * instant.scale()
}

// -1, 0 or 1, as the square is below the limit, on it, or above it.
pub spec fn Gauge.level(self, instant: Instant) -> Int {
  opaque

  sign(@excess(instant))
}

// -1 while the square is falling, and 1 while it's rising.
pub spec fn Gauge.trend(self, instant: Instant) -> Int { sign_of(@last - @first, @at(instant)) }

pub proof fn Gauge.follows_trend(self, early: Instant, late: Instant) {
  require lead(late, early) >= 0
  claim @trend(early) <= @trend(late)
  claim if lead(late, early) == 0 { @level(early) == @level(late) }
  claim if @trend(early) >= 0 { @level(early) <= @level(late) }
  claim if @trend(late) <= 0 { @level(late) <= @level(early) }
  claim if @trend(late) <= 0 and @first != @last and lead(late, early) > 0 and @level(early) <= 0 {
    @level(late) < 0
  }

  a = @at(early) * late.scale()
  b = @at(late) * early.scale()
  prove b - a == (@last - @first) * lead(late, early)
  product_sign(@last - @first, lead(late, early))
  product_sign(@at(late), early.scale())
  @compares_squares(early, late)
}

proof fn Gauge.compares_squares(self, a: Instant, b: Instant) {
  spec change = size_of(@at(b) * a.scale()) - size_of(@at(a) * b.scale())
  claim if change == 0 { @level(a) == @level(b) }
  claim if change > 0 { @level(a) < 0 or @level(b) > 0 }
  claim if change > 0 { @level(a) <= @level(b) }
  claim if change < 0 { (@level(b) < 0 or @level(a) > 0) and @level(b) <= @level(a) }

  x = @at(a) * b.scale()
  y = @at(b) * a.scale()
  left = @excess(a) * (b.scale() * b.scale())
  right = @excess(b) * (a.scale() * a.scale())
  prove right - left == y * y - x * x
  squares_in_order(x, y)
  product_sign(@excess(a), b.scale() * b.scale())
  product_sign(@excess(b), a.scale() * a.scale())
}

proof fn squares_in_order(x: Int, y: Int) {
  claim sign(y * y - x * x) == sign(size_of(y) - size_of(x))
}

pub spec fn Gauge.changes_sign(self, span: Span) -> Bool {
  sign_of(@at(span.start.instant()), @at(span.end.instant())) < 0
}

// Whether the instant shows that the gauge is within its limit during the span. An end that the
// span leaves out does, if the gauge is below the limit there.
pub spec fn Gauge.dips_at(self, span: Span, instant: Instant) -> Bool {
  lead(instant, span.start.instant()) >= 0
    and lead(span.end.instant(), instant) >= 0
    and (@level(instant) < 0 or (@level(instant) == 0 and span.has(instant)))
}

pub proof fn Gauge.zero_is_inside(self, span: Span) {
  require span.has_start(), @changes_sign(span)
  claim has_zero(@first, @last)

  spec zero = zero_of(@first, @last)
  claim lead(zero, span.start.instant()) > 0 and lead(span.end.instant(), zero) > 0
  claim @at(zero) == 0 and @level(zero) == -sign(@limit)

  instants.signs_along(@first, @last, span.start.instant(), span.end.instant(), span.end.instant())
}

// Returns an end of the span or the gauge's zero, where it dips too.
pub spec fn Gauge.lowest(self, span: Span, instant: Instant) -> Instant {
  opaque

  require span.has_start(), @dips_at(span, instant)
  claim @dips_at(span, result)
  claim result == span.start.instant()
    or result == span.end.instant()
    or (@changes_sign(span) and @at(result) == 0 and @limit >= 0)

  start = span.start.instant()
  end = span.end.instant()
  proof @follows_trend(start, instant)
  proof @follows_trend(instant, end)
  if @trend(start) >= 0 { return start }
  if @trend(end) <= 0 { return end }
  proof @zero_is_inside(span)
  proof @limit_is_not_negative(instant)
  zero_of(@first, @last)
}

pub proof fn Gauge.limit_is_not_negative(self, instant: Instant) {
  require @level(instant) <= 0
  claim @limit >= 0
}

// The gauge dips all the way between two instants where it does.
pub proof fn Gauge.dips_between(self, span: Span, early: Instant, middle: Instant, late: Instant) {
  require @dips_at(span, early),
    @dips_at(span, late),
    lead(middle, early) >= 0,
    lead(late, middle) >= 0
  claim @dips_at(span, middle)

  @follows_trend(early, middle)
  @follows_trend(middle, late)
  in_order(span.start.instant(), early, middle)
  in_order(middle, late, span.end.instant())
}

// The greater the weight, the nearer this is to the span's end.
pub spec fn near_end(span: Span, weight: Int) -> Instant {
  require weight >= 0

  Instant {
    behind: span.start.behind + weight * span.end.behind,
    ahead: span.start.ahead + weight * span.end.ahead,
  }
}

pub proof fn has_near_end(span: Span, weight: Int) {
  require span.has_start(), weight >= 0
  claim span.has(near_end(span, weight))
}

spec fn Gauge.cross_term(self, a: Instant, b: Instant) -> Int {
  2 * (@at(a) * @at(b) - @limit * a.scale() * b.scale())
}

// From this weight on, `near_end` is within the limit if the end is below it.
pub spec fn Gauge.enough_weight(self, span: Span) -> Int {
  claim result >= 0

  size_of(@excess(span.start.instant()))
    + size_of(@cross_term(span.start.instant(), span.end.instant()))
    + 1
}

pub proof fn Gauge.dips_near_end(self, span: Span, weight: Int) {
  require @level(span.end.instant()) < 0, weight >= @enough_weight(span)
  claim @level(near_end(span, weight)) <= 0

  start = span.start.instant()
  end = span.end.instant()
  prove @excess(near_end(span, weight))
    == @excess(start) + weight * (@cross_term(start, end) + weight * @excess(end))
  square_term_wins(@excess(start), @cross_term(start, end), @excess(end), weight)
}

proof fn square_term_wins(a: Int, b: Int, c: Int, weight: Int) {
  require c < 0, weight > size_of(a) + size_of(b)
  claim a + weight * (b + weight * c) <= 0
}

pub proof fn positive_near_end(first: Int, last: Int, span: Span, weight: Int) {
  require span.end.instant().mix(first, last) > 0,
    weight > size_of(span.start.instant().mix(first, last))
  claim near_end(span, weight).mix(first, last) > 0

  prove near_end(span, weight).mix(first, last)
    == span.start.instant().mix(first, last) + weight * span.end.instant().mix(first, last)
}

// The program's test.
pub spec fn Gauge.dips(self, span: Span) -> Bool {
  at_end = @level(span.end.instant())
  @level(span.start.instant()) <= 0
    or at_end < 0
    or (at_end == 0 and span.has_end)
    or (@changes_sign(span) and @limit >= 0)
}

pub proof fn Gauge.dip_is_found(self, span: Span, instant: Instant) {
  require span.has_start(), @dips_at(span, instant)
  claim @dips(span)

  prove @dips_at(span, @lowest(span, instant))
}

// Returns an instant of the span at which the gauge is within its limit.
pub spec fn Gauge.witness(self, span: Span) -> Instant {
  opaque

  require span.has_start(), @dips(span)
  claim span.has(result) and @level(result) <= 0

  if @level(span.start.instant()) <= 0 { return span.start.instant() }
  if @level(span.end.instant()) == 0 and span.has_end { return span.end.instant() }
  if @level(span.end.instant()) < 0 {
    proof has_near_end(span, @enough_weight(span))
    proof @dips_near_end(span, @enough_weight(span))
    return near_end(span, @enough_weight(span))
  }

  proof @zero_is_inside(span)
  zero_of(@first, @last)
}
