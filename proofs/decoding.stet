// Lemmas on the sizes of codes and F64s. A code that's shifted up to have 52 fraction bits
// is *aligned*.

part of anyfloat

// From one power of two to the next, inclusive, an F64's size is linear in its bits.
proof fn f64_size_is_linear(significand: Int, scale: Int) {
  require scale >= 0, 0 <= significand <= 2 * f64_leading_one
  require significand >= f64_leading_one or scale == 0
  claim f64_size(significand + scale * f64_leading_one) == significand * pow2(scale)
}

proof fn f64_size_rises(low: Int, high: Int) {
  require 0 <= low, 0 <= high
  decreases low + high
  claim (low < high) == (f64_size(low) < f64_size(high))
  claim (low == high) == (f64_size(low) == f64_size(high))

  if low < high {
    f64_size_rises(low, high - 1)
  } else if high < low {
    f64_size_rises(low - 1, high)
  }
}

proof fn fraction_and_dropped_bits(format: Format) {
  claim pow2(format.fraction_bits) * pow2(format.dropped_bits()) == f64_leading_one

  pow2_of_sum(format.fraction_bits, format.dropped_bits())
}

proof fn subnormal_code_size(format: Format, code: Int) {
  require format.has_subnormals, 0 <= code, code * pow2(format.dropped_bits()) <= f64_leading_one
  claim format.code_size(code) == code * pow2(format.dropped_bits() + format.bias_difference())

  fraction_and_dropped_bits(format)
}

// A normal code has the size of the F64 that has its fraction and its exponent.
proof fn normal_code_size(format: Format, code: Int) {
  spec aligned = code * pow2(format.dropped_bits())

  require code > 0, not format.has_subnormals or aligned >= f64_leading_one

  claim format.code_size(code) == f64_size(aligned + format.bias_difference() * f64_leading_one)

  fraction_and_dropped_bits(format)
  one = pow2(format.fraction_bits)
  step = pow2(format.dropped_bits())
  (field, fraction) = (code / one, code % one)
  prove aligned == field * f64_leading_one + fraction * step
  scale = field + format.bias_difference() - 1
  pow2_of_sum(format.dropped_bits(), scale)
}

proof fn zero_has_no_size(format: Format) { claim format.code_size(0) == 0 and f64_size(0) == 0 }

proof fn code_size_rises_by_one(format: Format, code: Int) {
  require code >= 0
  claim 0 <= format.code_size(code) < format.code_size(code + 1)

  step = pow2(format.dropped_bits())
  base = format.bias_difference() * f64_leading_one
  if format.has_subnormals and code < pow2(format.fraction_bits) {
    fraction_and_dropped_bits(format)

    // Subnormals are evenly spaced, up to and including the first normal value.
    subnormal_code_size(format, code)
    subnormal_code_size(format, code + 1)
  } else if code > 0 {
    // Normal values rise as the F64s that they equal do.
    f64_size_rises(code * step + base, (code + 1) * step + base)
  }
}

proof fn code_size_rises(format: Format, low: Int, high: Int) {
  require 0 <= low, 0 <= high
  decreases low + high
  claim (low < high) == (format.code_size(low) < format.code_size(high))
  claim (low == high) == (format.code_size(low) == format.code_size(high))

  if low < high {
    code_size_rises_by_one(format, high - 1)
    code_size_rises(format, low, high - 1)
  } else if high < low {
    code_size_rises(format, low - 1, high)
  }
}

proof fn largest_code_is_finite_count(format: Format) {
  spec fields = pow2(format.exponent_bits)
  spec one = pow2(format.fraction_bits)

  claim format.sign_bit() == fields * one
  claim format.largest_code() + 1 == match format.specials {
    :ieee => (fields - 1) * one
    :nan_only => fields * one - 1
    :finite => fields * one
  }

  pow2_of_sum(format.exponent_bits, format.fraction_bits)
  pow2_is_shift(format.exponent_bits + format.fraction_bits)
  pow2_is_shift(format.fraction_bits)
}

proof fn aligned_code_fits(format: Format, code: u64) {
  spec aligned = code * pow2(format.dropped_bits())

  require code <= format.largest_code()

  claim aligned + format.bias_difference() * f64_leading_one < f64_infinity
  claim code <<% format.dropped_bits() == aligned

  largest_code_is_finite_count(format)
  fraction_and_dropped_bits(format)
  pow2_is_shift(format.dropped_bits())
  fields = pow2(format.exponent_bits) - Int(format.specials is :ieee)
  mul_monotonic(code + 1, fields * pow2(format.fraction_bits), pow2(format.dropped_bits()))
}

proof fn lifting_keeps_within_leading_one(aligned: u64, lift: Int) {
  require aligned > 0, 0 <= lift <= 53 - aligned.bit_width()
  claim aligned <<% lift == aligned * pow2(lift) and aligned * pow2(lift) < 2 * f64_leading_one
  claim if lift == 53 - aligned.bit_width() { aligned * pow2(lift) >= f64_leading_one }

  pow2_is_shift(lift)
  prove aligned <<% lift == aligned << lift
  prove aligned <<% lift < 2 * f64_leading_one
}

proof fn lifted_code(format: Format, code: u64, aligned: u64, lift: Int) {
  spec magnitude = (aligned <<% lift) + (format.bias_difference() - lift) * f64_leading_one

  require code <= format.largest_code(), aligned == code <<% format.dropped_bits()
  require lift
    == min(max(53 - aligned.bit_width(), 0), Int(format.has_subnormals) * format.bias_difference())

  claim format.code_size(0) == 0 and f64_size(0) == 0
  claim if code > 0 {
    magnitude < f64_infinity and f64_size(magnitude) == format.code_size(code)
  }

  aligned_code_fits(format, code)
  if code > 0 {
    if format.has_subnormals and aligned < f64_leading_one {
      lifting_keeps_within_leading_one(aligned, lift)
      subnormal_code_size(format, code)
      f64_size_is_linear(aligned * pow2(lift), format.bias_difference() - lift)
      pow2_of_sum(lift, format.bias_difference() - lift)
      pow2_of_sum(format.dropped_bits(), format.bias_difference())
    } else {
      normal_code_size(format, code)
    }
  }
}
