// Rounds an F64 to a code. It only uses integers, so the chosen rounding is the only one.

part of anyfloat

// What storing a value did to it.
// - `exact`: nothing, unless it was -0.0 and the format has no sign
// - `rounded`: it became one of the format's values on either side of it, other than 0
// - `vanished`: it was too small, and became 0, which a format with an offset doesn't have
// - `overflowed`: it was outside the format's range, and became an infinity or the end of the range
pub type Outcome = exact | rounded | vanished | overflowed

pub data Encoded { code: u64, outcome: Outcome }

// The format has no code for NaN, and a number in its place would pass for real data.
pub type NoNan {}

pub NoNan is Shown {
  fn text(self) -> Text { "the format can't hold a NaN" }
}

// Returns the code for a value, and what that did to it.
pub fn Format.encode(self, value: F64, rounding: Round = :half_even) -> Encoded fails NoNan {
  claim fails == (value.is_nan() and not @has_nan())
  claim if succeeds { @encodes_as(value, rounding, result.code, result.outcome) }

  if not @can_hold(value) { fail NoNan {} }
  stored = @store(value, rounding)
  Encoded { code: stored.code, outcome: stored.outcome() }
}

// Returns what a value becomes when it's encoded and then decoded.
pub fn Format.round(self, value: F64, rounding: Round = :half_even) -> F64 fails NoNan {
  claim fails == (value.is_nan() and not @has_nan())
  claim if succeeds { @stands_for(@encode(value, rounding).code, result) }

  if not @can_hold(value) { fail NoNan {} }
  @load(@store(value, rounding).code)
}

fn Format.can_hold(self, value: F64) -> Bool { @has_nan() or not value.is_nan() }

// An Encoded whose outcome is in flags, of which at most one is set. A vector loop can't
// work with the variant.
data Stored {
  code: u64,
  is_rounded: Bool = false,
  has_vanished: Bool = false,
  has_overflowed: Bool = false,
}

fn Stored.outcome(self) -> Outcome {
  if @has_overflowed { return :overflowed }
  if @has_vanished { return :vanished }
  if @is_rounded { :rounded } else { :exact }
}

spec fn Stored.has_one_outcome(self) -> Bool {
  Int(@is_rounded) + Int(@has_vanished) + Int(@has_overflowed) <= 1
}

inline fn Format.store(self, value: F64, rounding: Round) -> Stored {
  claim if @can_hold(value) { @encodes_as(value, rounding, result.code, result.outcome()) }
  claim if @can_hold(value) { @has_code(result.code) }
  claim result.has_one_outcome()
  claim never panics

  if @has_offset() {
    @store_from_offset(value, rounding)
  } else {
    @store_from_zero(value, rounding)
  }
}

inline fn Format.store_from_zero(self, value: F64, rounding: Round) -> Stored {
  proved require not @has_offset()
  claim if @can_hold(value) { @encodes_as(value, rounding, result.code, result.outcome()) }
  claim if @can_hold(value) { @has_code(result.code) }
  claim result.has_one_outcome()

  is_negative = value.bits() >= f64_sign
  magnitude = f64_magnitude(value)
  unsigned = @store_magnitude(magnitude, is_negative, rounding)
  if magnitude > f64_infinity { return Stored { code: @nan_code() } }
  if is_negative and not @is_signed { return Stored { code: 0, has_overflowed: magnitude > 0 } }

  // -0.0 keeps its sign, or the code of minus zero wouldn't survive decoding and encoding.
  if @has_plain_zeros and unsigned.code == 0 and magnitude > 0 { return unsigned }
  Stored { ..unsigned, code: unsigned.code + if is_negative { @sign_bit() } else { 0 } }
}

inline fn Format.store_from_offset(self, value: F64, rounding: Round) -> Stored {
  proved require @has_offset()
  claim if @can_hold(value) { @encodes_as(value, rounding, result.code, result.outcome()) }
  claim if @can_hold(value) { @has_code(result.code) }
  claim result.has_one_outcome()

  is_negative = value.bits() >= f64_sign
  magnitude = f64_magnitude(value)
  stored = @store_magnitude(@distance_from_offset(magnitude), is_negative, rounding)
  is_short = (is_negative != (@offset_units < 0)) | (magnitude < @offset_magnitude())
  proof {
    f64_size_rises(magnitude, @offset_magnitude())
    far_sizes_overflow_alike(self, size_of(value) - @offset_size(), is_negative, rounding)
  }

  if magnitude > f64_infinity { return Stored { code: @nan_code() } }
  if is_short { Stored { code: 0, has_overflowed: true } } else { stored }
}

inline fn Format.nan_code(self) -> u64 {
  quiet_bit = (u64(@has_infinity()) << @fraction_bits) / 2
  @largest_code() + 1 + quiet_bit
}

inline fn Format.store_magnitude(
  self,
  magnitude: u64,
  is_negative: Bool,
  rounding: Round,
) -> Stored {
  proved require magnitude < f64_sign
  claim if magnitude < f64_infinity {
    @rounds_to(f64_size(magnitude), is_negative, rounding, result.code, result.outcome())
  }

  claim result.code <= @largest_code() + Int(@has_infinity()) and result.has_one_outcome()

  place = @locate(magnitude)
  proof place_decides_rounding(self, f64_size(magnitude), place, is_negative, rounding)
  code = place.below + u64(place.rounds_outward(is_negative, rounding))
  if magnitude == f64_infinity {
    return Stored {
      code: @largest_code() + u64(@has_infinity()),
      has_overflowed: not @has_infinity(),
    }
  }

  if code > @largest_code() {
    is_infinite = @has_infinity() and not is_inward(is_negative, rounding)
    return Stored { code: @largest_code() + u64(is_infinite), has_overflowed: true }
  }

  is_changed = place.twice_past > 0
  is_zero = code == 0 and not @has_offset()
  Stored { code, is_rounded: is_changed and not is_zero, has_vanished: is_changed and is_zero }
}

// Where a magnitude lies among a format's values, if its exponents went on without end. `below` is
// the last code that isn't above it. The others only say how far it is toward the next code: it's
// on the code if `twice_past` is 0, and halfway if that equals `gap`.
data Place { below: u64, twice_past: u64, gap: u64 }

spec fn Format.is_place(self, size: Int, below: Int, twice_past: Int, gap: Int) -> Bool {
  (low, high) = (@code_size(below), @code_size(below + 1))
  low <= size < high
    and (twice_past == 0) == (size == low)
    and (twice_past < gap) == (2 * size < low + high)
    and (twice_past > gap) == (2 * size > low + high)
}

inline fn Format.locate(self, magnitude: u64) -> Place {
  proved require magnitude < f64_sign
  claim @is_place(f64_size(magnitude), result.below, result.twice_past, result.gap)
  claim result.below < f64_sign and result.twice_past < u64.max_value()

  // Without subnormals, there's a wide gap between 0 and the smallest value.
  smallest = u64(@bias_difference()) * f64_leading_one + (u64(1) << @dropped_bits())
  if magnitude < smallest and not @has_subnormals {
    twice = magnitude + min(magnitude, f64_leading_one)
    proof place_below_smallest(self, magnitude)
    return Place { below: 0, twice_past: twice, gap: smallest }
  }

  // Taking the difference of the biases from the exponent field leaves the code, with more fraction
  // bits after it. If the value is subnormal here, the field stops at 1, and the rest of that
  // difference becomes a shift.
  spare = max(Int(magnitude >> f64_fraction_bits) - Int(@has_subnormals), 0)
  taken = min(spare, @bias_difference())
  long_code = magnitude - u64(taken) * f64_leading_one

  // A shift of 63 already leaves less than half of the smallest code, as any longer one would.
  shift = min(@dropped_bits() + @bias_difference() - taken, 63)
  gap = u64(1) << shift
  proof shift_is_division(long_code, shift)
  proof place_by_division(self, magnitude, taken, shift)
  Place { below: long_code >> shift, twice_past: 2 * (long_code & (gap - 1)), gap }
}

// Returns whether the rounding chooses the code that's farther from 0.
inline fn Place.rounds_outward(self, is_negative: Bool, rounding: Round) -> Bool {
  tie_break = (@below & u64(rounding is :half_even)) + u64(rounding is :half_up)
  is_past_half = @twice_past + tie_break > @gap
  (@twice_past > 0 and is_outward(is_negative, rounding))
    or (is_past_half and not is_inward(is_negative, rounding))
}

// These two return whether the rounding always goes toward 0, or away from it, for a sign.
inline fn is_inward(is_negative: Bool, rounding: Round) -> Bool {
  (rounding is :down)
    | (is_negative and rounding is :ceiling)
    | (not is_negative and rounding is :floor)
}

inline fn is_outward(is_negative: Bool, rounding: Round) -> Bool {
  (rounding is :up)
    | (is_negative and rounding is :floor)
    | (not is_negative and rounding is :ceiling)
}
