// Moves a magnitude out by a format's offset, and back.
//
// The offset and every value are whole numbers of units below 2^53, so their sums are F64s too. A
// *scale* is the exponent of a step, counted from the smallest F64's: a step is 2^(scale - 1074).
//
// The inline functions here run in vector loops, as decoding's do. Each of those loops is built
// twice, in the two arms of an `if @has_offset()`, which settles the same test inside it. That
// keeps it vectorized, and a format with no offset pays nothing.

part of anyfloat

// An F64 holds any whole number of steps that has up to this many bits.
const f64_precision = 53

// A step of this scale is 1.
const scale_of_one = 1074

// A step of this scale is 2^1024, which is just beyond an F64's range.
const infinite_scale = scale_of_one + max_exponent + 1

type Scale = Int where 0 <= it <= infinite_scale

// Returns where the format's values start, which is 0 if it has no offset.
pub fn Format.offset(self) -> F64 {
  claim result.is_finite() and size_of(result) == @offset_size()
  claim has_minus(result) == @runs_negative()

  F64.from_bits(@offset_magnitude() +% @offset_sign())
}

inline fn Format.has_offset(self) -> Bool { @offset_units != 0 }

inline fn Format.offset_sign(self) -> u64 { u64(@offset_units < 0) * f64_sign }

inline fn Format.offset_magnitude(self) -> u64 {
  claim result < f64_infinity and f64_size(result) == @offset_size()

  proof {
    offset_is_finite(self)
    sizes_end_at_infinity()
  }

  magnitude_of_steps(u64(@offset_units.abs()), @unit_scale())
}

inline fn Format.unit_scale(self) -> Scale {
  claim pow2(result) == @unit_size()

  unbiased_unit_scale(@fraction_bits, @has_subnormals) - @bias
}

// Returns the scale that a unit has if the bias is 0. Any other bias is taken from it.
inline fn unbiased_unit_scale(fraction_bits: FractionBits, has_subnormals: Bool) -> Int {
  scale_of_one + Int(has_subnormals) - fraction_bits
}

// Returns the format with an offset that isn't 0, if it can have just that one.
fn Format.starting_at(self, offset: F64) -> Format? {
  proved require offset != 0.0
  claim (result is not none) == @can_start_at(offset)
  claim if result is some(moved) { moved.has_same_codes(self) and moved.offset() == offset }

  if not offset.is_finite() { return none }
  moved = try @starting_near(offset)
  proof sizes_are_in_order(offset, moved.offset())
  if moved.offset() == offset { moved } else { none }
}

// Returns the format with a finite offset, which is first rounded toward 0 to a whole number of
// units. There's none if that leaves 0, or an offset that the format can't have.
fn Format.starting_near(self, offset: F64) -> Format? {
  spec size = size_of(offset) / @unit_size() * @unit_size()

  proved require offset.is_finite()
  claim (result is not none) == (size > 0 and @has_room_for(size))
  claim if result is some(moved) {
    moved.has_same_codes(self)
      and moved.offset_size() == size
      and moved.runs_negative() == has_minus(offset)
  }

  units = steps_in(f64_magnitude(offset), @unit_scale())
  span = steps_in(@magnitude_of(@largest_code()), @unit_scale())
  limit = u64(1) << min(f64_precision, infinite_scale - @unit_scale())
  proof {
    codes_are_whole_units(self, @largest_code())
    room_in_units(self, size_of(offset) / @unit_size())
  }

  if @is_signed or units == 0 or units + span >= limit { return none }
  Format { ..self, offset_units: if offset < 0.0 { -Int(units) } else { Int(units) } }
}

// Returns the magnitude of a finite code's value, with the offset added.
inline fn Format.magnitude_from_offset(self, code: u64) -> u64 {
  proved require code <= @largest_code()
  claim result < f64_infinity and f64_size(result) == @offset_size() + @code_size(code)

  magnitude = @magnitude_of(code)
  if not @has_offset() { return magnitude }
  proof {
    value_in_units(self, code)
    sizes_end_at_infinity()
  }

  units = steps_in(magnitude, @unit_scale()) +% u64(@offset_units.abs())
  magnitude_of_steps(units, @unit_scale())
}

// Returns the magnitude of how far a value is past the offset. That's exact up to 2^53 units, and
// stops there, since anything from there on overflows alike. For a value that's short of the
// offset, the result means nothing.
inline fn Format.distance_from_offset(self, magnitude: u64) -> u64 {
  spec distance = f64_size(magnitude) - @offset_size()

  proved require magnitude < f64_sign
  claim result < f64_sign
  claim if magnitude >= f64_infinity {
    result == magnitude
  } else if distance >= 0 {
    result < f64_infinity and f64_size(result) == min(distance, (1 << 53) * @unit_size())
  }

  // Both are whole numbers of steps this small, so nothing is rounded.
  scale = min(scale_of(magnitude), @unit_scale())
  start = u64(@offset_units.abs()) <<% min(@unit_scale() - scale, 63)
  steps = min(steps_in(magnitude, scale) -% start, 1 << f64_precision)
  finite = magnitude_of_steps(steps, scale)
  proof {
    distance_by_steps(self, magnitude, scale, steps)
    sizes_end_at_infinity()
  }

  if magnitude < f64_infinity { finite } else { magnitude }
}

// Returns the scale of an F64's last bit.
inline fn scale_of(magnitude: u64) -> Int { max(Int(magnitude >> f64_fraction_bits) - 1, 0) }

// Returns how many whole steps a magnitude has. Counts of 2^54 or more aren't told apart.
inline fn steps_in(magnitude: u64, scale: Scale) -> u64 {
  claim min(result, 1 << 54) == min(f64_size(magnitude) / pow2(scale), 1 << 54)
  claim result < 1 << 55

  own_scale = scale_of(magnitude)
  significand = magnitude -% u64(own_scale) *% f64_leading_one
  proof steps_by_shifting(significand, own_scale, scale)
  (significand <<% (own_scale - scale).clamp(0, 2)) >> (scale - own_scale).clamp(0, 63)
}

// Returns the magnitude of this many steps.
inline fn magnitude_of_steps(count: u64, scale: Scale) -> u64 {
  proved require count <= 1 << f64_precision
  claim f64_size(result) == count * pow2(scale)

  lift = min(max(f64_precision - count.bit_width(), 0), scale)
  proof lifted_count(count, scale, lift)
  if count == 0 { 0 } else { (count <<% lift) +% u64(scale - lift) *% f64_leading_one }
}
