// The order of a leg's instants, and how a steadily changing quantity follows it.
import /src/flights { Instant }
import ./segments { sign, sign_of, size_of }

// This is positive if `a` is later than `b`, and 0 if they're the same instant.
pub spec fn lead(a: Instant, b: Instant) -> Int { a.behind * b.ahead - b.behind * a.ahead }

// What the leads among any three instants have to be like.
pub spec fn are_ordered(a: Instant, b: Instant, c: Instant) -> Bool {
  ab = lead(b, a)
  bc = lead(c, b)
  (ab > 0 and bc < 0) or (ab < 0 and bc > 0) or sign(lead(c, a)) == sign(ab + bc)
}

pub proof fn in_order(a: Instant, b: Instant, c: Instant) {
  claim are_ordered(a, b, c)

  prove lead(c, a) * b.scale() == lead(c, b) * a.scale() + lead(b, a) * c.scale()
}

// Whether the quantity is 0 at some instant, and not at all of them.
pub spec fn has_zero(first: Int, last: Int) -> Bool { sign(first) != sign(last) }

pub spec fn zero_of(first: Int, last: Int) -> Instant {
  require has_zero(first, last)

  Instant { behind: size_of(first), ahead: size_of(last) }
}

// A quantity has one sign before its zero, and the other after it.
pub spec fn follows_order(first: Int, last: Int, instant: Instant) -> Bool {
  sign(instant.mix(first, last))
    == if has_zero(first, last) {
      sign_of(last - first, lead(instant, zero_of(first, last)))
    } else {
      sign(first)
    }
}

// All that follows from the order of three instants and a quantity's zero.
pub proof fn signs_along(first: Int, last: Int, a: Instant, b: Instant, c: Instant) {
  claim follows_order(first, last, a)
    and follows_order(first, last, b)
    and follows_order(first, last, c)
  claim if has_zero(first, last) {
    zero = zero_of(first, last)
    are_ordered(a, b, zero) and are_ordered(b, c, zero) and are_ordered(a, c, zero)
  }

  // Any two of the instants are in order with the zero.
  if has_zero(first, last) {
    in_order(a, b, zero_of(first, last))
    in_order(b, c, zero_of(first, last))
    in_order(a, c, zero_of(first, last))
  }
}

pub proof fn zero_is_between(first: Int, last: Int, a: Instant, b: Instant) {
  require a.mix(first, last) > 0, b.mix(first, last) <= 0
  claim has_zero(first, last)

  spec zero = zero_of(first, last)
  claim zero.mix(first, last) == 0
  claim (lead(zero, a) > 0 and lead(b, zero) >= 0) or (lead(a, zero) > 0 and lead(zero, b) >= 0)
}
