// Rounds an F64 to a code. It only uses integers, so the chosen rounding is the only one.

part of anyfloat

// What storing a value did to it.
// - `exact`: nothing, unless it was -0.0 and the format has no sign
// - `rounded`: it became one of the format's values on either side of it, other than 0
// - `vanished`: it was too small, and became 0
// - `overflowed`: it was outside the format's range, and became an infinity or the end of the range
pub type Outcome = exact | rounded | vanished | overflowed

pub data Encoded { code: u64, outcome: Outcome }

// The format has no code for NaN, and a number in its place would pass for real data.
pub type NoNan {}

pub NoNan is Shown {
  fn text(self) -> Text { "the format can't hold a NaN" }
}

// Returns the code for a value, and what that did to it.
pub fn Format.encode(self, value: F64, rounding: Round = :half_even) -> Encoded fails NoNan {
  if not @can_hold(value) { fail NoNan {} }
  @encode_bits(value.bits(), rounding)
}

// Returns what a value becomes when it's encoded and then decoded.
pub fn Format.round(self, value: F64, rounding: Round = :half_even) -> F64 fails NoNan {
  @decode(@encode(value, rounding).code)
}

fn Format.can_hold(self, value: F64) -> Bool { @has_nan() or not value.is_nan() }

fn Format.encode_bits(self, bits: u64, rounding: Round) -> Encoded {
  is_negative = bits >= f64_sign
  magnitude = if is_negative { bits - f64_sign } else { bits }
  if magnitude > f64_infinity { return Encoded { code: @nan_code(), outcome: :exact } }
  if is_negative and not @is_signed {
    return Encoded { code: 0, outcome: if magnitude == 0 { :exact } else { :overflowed } }
  }

  Encoded { code, outcome } = @encode_magnitude(magnitude, is_negative, rounding)
  Encoded { code: if is_negative { code + @sign_bit() } else { code }, outcome }
}

fn Format.nan_code(self) -> u64 {
  quiet_bit = if @specials is :ieee { (u64(1) << @fraction_bits) / 2 } else { 0 }
  @largest_code() + 1 + quiet_bit
}

fn Format.encode_magnitude(self, magnitude: u64, is_negative: Bool, rounding: Round) -> Encoded {
  if magnitude == f64_infinity {
    outcome: Outcome = if @has_infinity() { :exact } else { :overflowed }
    return Encoded { code: @largest_code() + u64(@has_infinity()), outcome }
  }

  place = @locate(magnitude)
  code = place.below + u64(place.rounds_outward(is_negative, rounding))
  if code > @largest_code() {
    is_infinite = @has_infinity() and not is_inward(is_negative, rounding)
    return Encoded { code: @largest_code() + u64(is_infinite), outcome: :overflowed }
  }

  Encoded {
    code,
    outcome: if place.twice_past == 0 { :exact } else if code == 0 { :vanished } else { :rounded },
  }
}

// Where a magnitude lies among a format's values, if its exponents went on without end. `below` is
// the last code that isn't above it. The others only say how far it is toward the next code: it's
// on the code if `twice_past` is 0, and halfway if that equals `gap`.
data Place { below: u64, twice_past: u64, gap: u64 }

fn Format.locate(self, magnitude: u64) -> Place {
  if not @has_subnormals and magnitude < @magnitude_of(1) {
    twice = magnitude + min(magnitude, f64_leading_one)
    return Place { below: 0, twice_past: twice, gap: @magnitude_of(1) }
  }

  // Taking the offset from the exponent field leaves the code, with more fraction bits after it. If
  // the value is subnormal here, the field stops at 1, and the rest of the offset becomes a shift.
  spare = max(Int(magnitude >> f64_fraction_bits) - 1, 0)
  taken = if @has_subnormals { min(spare, @field_offset()) } else { @field_offset() }
  long_code = magnitude - u64(taken) * f64_leading_one

  // A shift of 63 already leaves less than half of the smallest code, as any longer one would.
  shift = min(@dropped_bits() + @field_offset() - taken, 63)
  gap = u64(1) << shift
  Place { below: long_code >> shift, twice_past: 2 * (long_code & (gap - 1)), gap }
}

// Returns whether the rounding chooses the code that's farther from 0.
fn Place.rounds_outward(self, is_negative: Bool, rounding: Round) -> Bool {
  match rounding {
    :half_even => @twice_past + (@below & 1) > @gap
    :half_up => @twice_past >= @gap
    :half_down => @twice_past > @gap
    :up | :down | :ceiling | :floor => @twice_past > 0 and not is_inward(is_negative, rounding)
  }
}

// Returns whether the rounding always goes toward 0, for a value of this sign.
fn is_inward(is_negative: Bool, rounding: Round) -> Bool {
  match rounding {
    :down => true
    :ceiling => is_negative
    :floor => not is_negative
    :up | :half_even | :half_up | :half_down => false
  }
}
