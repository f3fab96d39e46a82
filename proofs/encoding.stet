// Lemmas that show that `locate` finds a value's place, and that the place decides its rounding.

part of anyfloat

proof fn shift_is_division(n: u64, shift: Int) {
  require 0 <= shift < 64
  claim u64(1) << shift == pow2(shift)
  claim n >> shift == n / pow2(shift) and n & ((u64(1) << shift) - 1) == n % pow2(shift)

  pow2_is_shift(shift)
}

spec fn Format.first_normal(self) -> Int {
  @bias_difference() * f64_leading_one + (1 << @dropped_bits())
}

proof fn place_below_smallest(format: Format, magnitude: Int) {
  spec twice = magnitude + min(magnitude, f64_leading_one)

  require not format.has_subnormals, 0 <= magnitude < format.first_normal()

  claim format.is_place(f64_size(magnitude), 0, twice, format.first_normal())

  pow2_is_shift(format.dropped_bits())
  normal_code_size(format, 1)

  // This doubles a subnormal's fraction, or adds 1 to a normal value's exponent.
  prove f64_size(twice) == 2 * f64_size(magnitude)
  f64_size_rises(magnitude, format.first_normal())
  f64_size_rises(twice, format.first_normal())
}

// A multiple of `step` and the next one have no multiple of `count * step` strictly between them.
proof fn steps_stay_in_block(n: Int, step: Int, count: Int, block: Int) {
  require step > 0, n >= 0, block * count * step <= n < (block + 1) * count * step
  claim block * count * step <= n / step * step
  claim (n / step + 1) * step <= (block + 1) * count * step
}

proof fn place_of_normal(format: Format, long_code: Int) {
  spec gap = pow2(format.dropped_bits())
  spec size = f64_size(long_code + format.bias_difference() * f64_leading_one)

  require long_code >= if format.has_subnormals { Int(f64_leading_one) } else { gap }

  claim format.is_place(size, long_code / gap, 2 * (long_code % gap), gap)

  (below, past) = (long_code / gap, long_code % gap)
  field = long_code / f64_leading_one
  fraction_and_dropped_bits(format)
  steps_stay_in_block(long_code, gap, pow2(format.fraction_bits), field)
  normal_code_size(format, below)
  normal_code_size(format, below + 1)

  // The value and both of its neighbors lie between the same powers of two, so their bits are
  // spaced as their sizes are.
  scale = field + format.bias_difference() - 1
  low = below * gap - (field - 1) * f64_leading_one
  f64_size_is_linear(low, scale)
  f64_size_is_linear(low + past, scale)
  f64_size_is_linear(low + gap, scale)
}

proof fn place_of_subnormal(format: Format, significand: Int, scale: Int) {
  spec gap = pow2(format.dropped_bits() + format.bias_difference() - scale)
  spec size = significand * pow2(scale)

  require format.has_subnormals, 0 <= scale <= format.bias_difference()
  require 0
    <= significand
    < if scale < format.bias_difference() { 2 * f64_leading_one } else { f64_leading_one }

  claim format.is_place(size, significand / gap, 2 * (significand % gap), gap)

  (below, past) = (significand / gap, significand % gap)
  fraction_and_dropped_bits(format)
  pow2_of_sum(format.dropped_bits() + format.bias_difference() - scale, scale)
  pow2_grows(format.dropped_bits(), format.dropped_bits() + format.bias_difference() - scale)
  subnormal_code_size(format, below)
}

proof fn place_by_division(format: Format, magnitude: Int, taken: Int, shift: Int) {
  spec long_code = magnitude - taken * f64_leading_one
  spec gap = pow2(shift)

  require magnitude >= if format.has_subnormals { 0 } else { format.first_normal() }
  require taken == min(
    max(magnitude / f64_leading_one - Int(format.has_subnormals), 0),
    format.bias_difference(),
  )
  require shift == min(format.dropped_bits() + format.bias_difference() - taken, 63)

  claim format.is_place(f64_size(magnitude), long_code / gap, 2 * (long_code % gap), gap)

  if not format.has_subnormals
      or taken == format.bias_difference() and long_code >= f64_leading_one {
    place_of_normal(format, long_code)
  } else {
    f64_size_is_linear(long_code, taken)
    place_of_subnormal(format, long_code, taken)
    full_shift = format.dropped_bits() + format.bias_difference() - taken
    if full_shift > 63 { pow2_grows(63, full_shift) }
  }
}

// A size goes past every code whose next one it has reached, and past none that it hasn't exceeded.
proof fn goes_past_bounds(
  format: Format,
  code: Int,
  size: Int,
  is_negative: Bool,
  rounding: Round,
) {
  require code >= 0
  claim if size >= format.code_size(code + 1) {
    format.goes_past(code, size, is_negative, rounding)
  }

  claim if size <= format.code_size(code) {
    not format.goes_past(code, size, is_negative, rounding)
  }

  code_size_rises_by_one(format, code)
}

proof fn place_decides_rounding(
  format: Format,
  size: Int,
  place: Place,
  is_negative: Bool,
  rounding: Round,
) {
  spec code = place.below + Int(place.rounds_outward(is_negative, rounding))

  require format.is_place(size, place.below, place.twice_past, place.gap)
  require place.twice_past < u64.max_value()

  claim code == 0 or format.goes_past(code - 1, size, is_negative, rounding)
  claim not format.goes_past(code, size, is_negative, rounding)
  claim (code > format.largest_code())
    == format.goes_past(format.largest_code(), size, is_negative, rounding)
  claim (place.twice_past == 0) == (size == format.code_size(code))

  prove place.rounds_outward(is_negative, rounding)
    == format.goes_past(place.below, size, is_negative, rounding)

  code_size_rises(format, format.largest_code(), place.below + 1)
  code_size_rises(format, place.below, format.largest_code() + 1)
}

proof fn codes_fit_width(format: Format) {
  claim every code: u64 {
    if format.has_code(code) { code % pow2(format.width()) == code }
  }

  pow2_is_shift(format.width())
}
