// What the claims mean, in exact arithmetic: a code's value, each rounding, and last the formats
// that a proposal chooses among and their order. None of this runs.
//
// A *size* is a number's absolute value in units of 2^-1074, the smallest F64, so it's always
// whole.

part of anyfloat

pub spec fn has_minus(value: F64) -> Bool { value.bits() >= 1 << 63 }

pub spec fn magnitude_bits(value: F64) -> Int { value.bits() % (1 << 63) }

pub spec fn size_of(value: F64) -> Int { f64_size(magnitude_bits(value)) }

pub spec fn signed_size(value: F64) -> Int {
  if has_minus(value) { -size_of(value) } else { size_of(value) }
}

pub spec fn distance(a: F64, b: F64) -> Int {
  max(signed_size(a) - signed_size(b), signed_size(b) - signed_size(a))
}

// The size of an F64, from its bits without the sign, as IEEE 754 defines it.
pub spec fn f64_size(magnitude: Int) -> Int {
  opaque

  one = 1 << 52
  (field, fraction) = (magnitude / one, magnitude % one)
  if field == 0 { fraction } else { (one + fraction) * pow2(field - 1) }
}

// The size of a code without its sign or the offset. It carries on past the largest code, as if
// there were no specials and the exponent field had no end.
pub spec fn Format.code_size(self, code: Int) -> Int {
  opaque

  one = pow2(@fraction_bits)
  (field, fraction) = (code / one, code % one)
  if field == 0 and (@has_subnormals or fraction == 0) {
    fraction * pow2(1 - @bias - @fraction_bits + 1074)
  } else {
    (one + fraction) * pow2(field - @bias - @fraction_bits + 1074)
  }
}

// How many codes there are without a sign, which is also what the sign adds to one.
pub spec fn Format.unsigned_count(self) -> Int { 1 << (@exponent_bits + @fraction_bits) }

// How many of those are finite. They come first.
pub spec fn Format.finite_count(self) -> Int {
  finite_count_of(@exponent_bits, @fraction_bits, @specials)
}

pub spec fn finite_count_of(
  exponent_bits: ExponentBits,
  fraction_bits: FractionBits,
  specials: Specials,
) -> Int {
  all = 1 << (exponent_bits + fraction_bits)
  match specials {
    :ieee => all - (1 << fraction_bits)
    :nan_only => all - 1
    :finite => all
  }
}

// Whether every normal value of such a format would have an exponent that a normal F64 can have.
pub spec fn has_f64_exponents(
  exponent_bits: ExponentBits,
  fraction_bits: FractionBits,
  bias: Int,
  specials: Specials,
  has_subnormals: Bool,
) -> Bool {
  every code in 1..finite_count_of(exponent_bits, fraction_bits, specials) {
    field = code / pow2(fraction_bits)
    is_subnormal = has_subnormals and field == 0
    is_subnormal or -1022 <= field - bias <= 1023
  }
}

// A unit is 2^(1 - bias - fraction bits), or half of that without subnormals.
pub spec fn Format.unit_size(self) -> Int {
  pow2(1 - @bias - @fraction_bits - Int(not @has_subnormals) + 1074)
}

pub spec fn Format.offset_size(self) -> Int {
  opaque

  claim result >= 0 and (result == 0) == (@offset_units == 0)

  max(@offset_units, -@offset_units) * @unit_size()
}

// Whether the offset is negative, so that all of the values are.
pub spec fn Format.runs_negative(self) -> Bool { @offset_units < 0 }

// Whether an offset of this size would leave every finite value less than 2^53 units from zero,
// and less than 2^1024, where an F64's range ends.
pub spec fn Format.has_room_for(self, size: Int) -> Bool {
  farthest = size + @code_size(@finite_count() - 1)
  not @is_signed and farthest < (1 << 53) * @unit_size() and farthest < pow2(1024 + 1074)
}

pub spec fn Format.can_start_at(self, offset: F64) -> Bool {
  offset.is_finite() and size_of(offset) % @unit_size() == 0 and @has_room_for(size_of(offset))
}

// Whether two formats differ in nothing but their offsets and plain zeros.
pub spec fn Format.has_same_codes(self, other: Format) -> Bool {
  @is_signed == other.is_signed
    and @exponent_bits == other.exponent_bits
    and @fraction_bits == other.fraction_bits
    and @bias == other.bias
    and @specials == other.specials
    and @has_subnormals == other.has_subnormals
}

// Whether the offset is this number, rounded toward 0 to a whole number of units.
pub spec fn Format.starts_near(self, start: F64) -> Bool {
  has_minus(start) == @runs_negative()
    and @offset_size() <= size_of(start) < @offset_size() + @unit_size()
}

pub spec fn Format.without_sign(self, code: Int) -> Int {
  if code >= @unsigned_count() { code - @unsigned_count() } else { code }
}

pub spec fn Format.stands_for(self, code: Int, value: F64) -> Bool {
  unsigned = @without_sign(code)
  has_right_sign = has_minus(value) == (code >= @unsigned_count() or @runs_negative())
  if unsigned < @finite_count() {
    value.is_finite() and has_right_sign and size_of(value) == @offset_size() + @code_size(unsigned)
  } else if unsigned == @finite_count() and @specials is :ieee {
    not value.is_finite() and not value.is_nan() and has_right_sign
  } else {
    value.is_nan()
  }
}

// Whether a size is rounded to something beyond this code.
pub spec fn Format.goes_past(
  self,
  code: Int,
  size: Int,
  is_negative: Bool,
  rounding: Round,
) -> Bool {
  opaque

  (low, high) = (@code_size(code), @code_size(code + 1))
  match rounding {
    :up => size > low
    :down => size >= high
    :ceiling => if is_negative { size >= high } else { size > low }
    :floor => if is_negative { size > low } else { size >= high }
    :half_up => 2 * size >= low + high
    :half_down => 2 * size > low + high
    :half_even => 2 * size > low + high or 2 * size == low + high and code % 2 == 1
  }
}

// Whether a finite size, counted from the offset, gets this code without a sign, and this outcome.
pub spec fn Format.rounds_to(
  self,
  size: Int,
  is_negative: Bool,
  rounding: Round,
  code: Int,
  outcome: Outcome,
) -> Bool {
  largest = @finite_count() - 1
  if @goes_past(largest, size, is_negative, rounding) {
    is_toward_zero = rounding == :down or rounding == if is_negative { :ceiling } else { :floor }
    is_infinite = @specials is :ieee and not is_toward_zero
    return outcome == :overflowed and code == largest + Int(is_infinite)
  }

  is_zero = code == 0 and @offset_units == 0
  0 <= code <= largest
    and (code == 0 or @goes_past(code - 1, size, is_negative, rounding))
    and not @goes_past(code, size, is_negative, rounding)
    and outcome
      == if size == @code_size(code) { :exact } else if is_zero { :vanished } else { :rounded }
}

// Whether a number has a sign that the format doesn't, or is nearer to 0 than the offset.
pub spec fn Format.is_short_of_range(self, value: F64) -> Bool {
  not @is_signed and has_minus(value) != @runs_negative()
    or value.is_finite() and size_of(value) < @offset_size()
}

pub spec fn Format.encodes_as(
  self,
  value: F64,
  rounding: Round,
  code: Int,
  outcome: Outcome,
) -> Bool {
  if value.is_nan() {
    // IEEE 754's quiet NaN has just the highest fraction bit set.
    quiet_bit = if @specials is :ieee { (1 << @fraction_bits) / 2 } else { 0 }
    return outcome == :exact
      and code == @finite_count() + quiet_bit
      and code < @unsigned_count()
      and @stands_for(code, value)
  }

  is_negative = has_minus(value)
  if @is_short_of_range(value) {
    is_kept = value == 0.0 and @offset_units == 0
    return code == 0 and outcome == if is_kept { :exact } else { :overflowed }
  }

  // With plain zeros, the code 0 takes the place of minus zero, for any value but -0.0.
  is_plain = @has_plain_zeros and value != 0.0
  if is_plain and code == @unsigned_count() { return false }
  has_sign = is_negative and @is_signed and not (is_plain and code == 0)
  unsigned = if has_sign { code - @unsigned_count() } else { code }
  if value.is_finite() {
    @rounds_to(size_of(value) - @offset_size(), is_negative, rounding, unsigned, outcome)
  } else if @specials is :ieee {
    unsigned == @finite_count() and outcome == :exact
  } else {
    unsigned == @finite_count() - 1 and outcome == :overflowed
  }
}

// Whether a finite value came back on the side that the rounding goes to. A half rounding has none.
pub spec fn is_on_side(value: F64, stored: F64, rounding: Round) -> Bool {
  not value.is_finite() or match rounding {
    :floor => stored <= value
    :ceiling => stored >= value
    :down => 0.0 <= stored <= value or value <= stored <= 0.0
    :up => value == 0.0 or 0.0 < value <= stored or stored <= value < 0.0
    :half_even | :half_up | :half_down => true
  }
}

// Whether a proposal for these values is weighed against this format. One with plain zeros counts,
// though it's never proposed.
pub spec fn Format.is_candidate(self, values: [F64], may_use_offset: Bool) -> Bool {
  @offset_units == 0 or may_use_offset and @starts_at_nearest(values)
}

// Whether no finite value is short of the offset, and one of them is less than a unit past it.
pub spec fn Format.starts_at_nearest(self, values: [F64]) -> Bool {
  (every value in values { not value.is_finite() or not @is_short_of_range(value) })
    and any value in values {
      value.is_finite() and size_of(value) < @offset_size() + @unit_size()
    }
}

// Whether this would be proposed before another format of its width, if both would do.
pub spec fn Format.is_preferred_to(self, other: Format) -> Bool {
  if @shape() == other.shape() {
    @bias_distance() < other.bias_distance()
      or @bias_distance() == other.bias_distance() and @bias < other.bias
  } else {
    @shape().preference() < other.shape().preference()
  }
}

// How far the bias is from the standard one.
pub spec fn Format.bias_distance(self) -> Int {
  standard_bias = (1 << (@exponent_bits - 1)) - 1
  max(@bias - standard_bias, standard_bias - @bias)
}

// Orders the shapes of one width, with the best lowest: by having no offset, then exponent bits,
// then specials, then subnormals, and then a sign. Each term outweighs all of those after it.
spec fn Shape.preference(self) -> Int {
  specials = match @specials {
    :ieee => 0
    :nan_only => 1
    :finite => 2
  }

  144 * Int(@has_offset)
    + 12 * @exponent_bits
    + 4 * specials
    + 2 * Int(not @has_subnormals)
    + Int(not @is_signed)
}

spec fn Format.shape(self) -> Shape {
  Shape {
    is_signed: @is_signed,
    exponent_bits: @exponent_bits,
    fraction_bits: @fraction_bits,
    specials: @specials,
    has_subnormals: @has_subnormals,
    has_offset: @has_offset(),
  }
}
