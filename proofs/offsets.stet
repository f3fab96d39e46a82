// Lemmas that show that adding and subtracting an offset is exact.

part of anyfloat

proof fn size_by_scale(magnitude: u64) {
  spec significand = magnitude - scale_of(magnitude) * f64_leading_one

  claim f64_size(magnitude) == significand * pow2(scale_of(magnitude))
  claim 0 <= significand < 2 * f64_leading_one
  claim significand >= f64_leading_one or scale_of(magnitude) == 0
}

proof fn dividing_by_finer(count: Int, scale: Int, finer: Int) {
  require count >= 0, 0 <= finer <= scale
  claim count * pow2(scale) / pow2(finer) == count * pow2(scale - finer)
  claim count * pow2(scale) == count * pow2(scale - finer) * pow2(finer)
}

proof fn dividing_by_coarser(count: Int, scale: Int, coarser: Int) {
  require count >= 0, 0 <= scale <= coarser
  claim count * pow2(scale) / pow2(coarser) == count / pow2(coarser - scale)
}

proof fn steps_by_shifting(significand: u64, own_scale: Int, scale: Int) {
  spec steps = (significand <<% (own_scale - scale).clamp(0, 2)) >> (scale - own_scale).clamp(0, 63)

  require 0 <= own_scale < 4096, 0 <= scale < 4096, significand < 2 * f64_leading_one
  require significand >= f64_leading_one or own_scale == 0

  claim min(steps, 1 << 54) == min(significand * pow2(own_scale) / pow2(scale), 1 << 54)

  if own_scale >= scale {
    dividing_by_finer(significand, own_scale, scale)
  } else {
    dividing_by_coarser(significand, own_scale, scale)
    shift_is_division(significand, min(scale - own_scale, 63))
    if scale - own_scale > 63 { pow2_grows(63, scale - own_scale) }
  }
}

proof fn lifted_count(count: u64, scale: Int, lift: Int) {
  require count <= 1 << 53, 0 <= scale <= infinite_scale
  require lift == min(max(53 - count.bit_width(), 0), scale)
  claim f64_size(0) == 0
  claim if count > 0 {
    count <<% lift <= 1 << 53
      and f64_size((count <<% lift) + (scale - lift) * f64_leading_one) == count * pow2(scale)
  }

  if 0 < count < 1 << 53 {
    lifting_keeps_within_leading_one(count, lift)
    f64_size_is_linear(count * pow2(lift), scale - lift)
    pow2_of_sum(lift, scale - lift)
  }
}

proof fn sizes_end_at_infinity() {
  claim every magnitude: u64 {
    (magnitude < f64_infinity) == (f64_size(magnitude) < pow2(infinite_scale))
  } by {
    f64_size_rises(magnitude, f64_infinity)
  }
}

spec fn Format.code_units(self, code: Int) -> Int {
  opaque

  one = pow2(@fraction_bits)
  (field, fraction) = (code / one, code % one)
  if field == 0 and (@has_subnormals or fraction == 0) {
    fraction
  } else {
    (one + fraction) * pow2(field - Int(@has_subnormals))
  }
}

proof fn codes_are_whole_units(format: Format, code: Int) {
  require code >= 0
  claim format.code_size(code) == format.code_units(code) * format.unit_size()
  claim format.code_size(code) / format.unit_size() == format.code_units(code) >= 0

  field = code / pow2(format.fraction_bits)
  if field >= Int(format.has_subnormals) {
    pow2_of_sum(field - Int(format.has_subnormals), format.unit_scale())
  }
}

proof fn products_are_in_order(a: Int, b: Int, step: Int) {
  require step > 0
  claim (a < b) == (a * step < b * step) and (a == b) == (a * step == b * step)
}

proof fn room_in_units(format: Format, units: Int) {
  spec farthest = units + format.code_units(format.largest_code())
  spec limit = u64(1) << min(53, infinite_scale - format.unit_scale())

  claim format.has_room_for(units * format.unit_size())
    == (not format.is_signed and farthest < limit)

  spare = infinite_scale - format.unit_scale()
  codes_are_whole_units(format, format.largest_code())
  pow2_of_sum(spare, format.unit_scale())
  pow2_is_shift(min(53, spare))
  pow2_grows(min(53, spare), max(53, spare))
  products_are_in_order(farthest, pow2(spare), format.unit_size())
}

// Each finite value is a count of units that an F64 can hold.
proof fn value_in_units(format: Format, code: Int) {
  spec units = format.offset_units.abs() + format.code_units(code)

  require format.has_offset(), 0 <= code < format.finite_count()

  claim format.code_size(code) / format.unit_size() == format.code_units(code) >= 0
  claim units * format.unit_size() == format.offset_size() + format.code_size(code)
  claim units < 1 << 53 and units * format.unit_size() < pow2(infinite_scale)

  codes_are_whole_units(format, code)
  code_size_rises(format, format.largest_code(), code)
}

proof fn offset_is_finite(format: Format) {
  claim format.offset_size() == format.offset_units.abs() * format.unit_size()
  claim format.offset_size() < pow2(infinite_scale)
}

// Where a value's last bit is no more than a unit, the offset is a whole number of those bits.
proof fn distance_in_fine_steps(format: Format, magnitude: u64) {
  spec scale = scale_of(magnitude)
  spec start = u64(format.offset_units.abs()) <<% min(format.unit_scale() - scale, 63)
  spec steps = f64_size(magnitude) / pow2(scale)

  require scale <= format.unit_scale(), f64_size(magnitude) >= format.offset_size()

  claim start <= steps < 1 << 53
  claim (steps - start) * pow2(scale) == f64_size(magnitude) - format.offset_size()
  claim f64_size(magnitude) < (1 << 53) * format.unit_size()

  units = format.offset_units.abs()
  shift = format.unit_scale() - scale
  significand = magnitude - scale * f64_leading_one
  size_by_scale(magnitude)
  dividing_by_finer(significand, scale, scale)
  dividing_by_finer(units, format.unit_scale(), scale)
  products_are_in_order(significand, units * pow2(shift), pow2(scale))
  pow2_grows(scale, format.unit_scale())
  if units > 0 {
    mul_monotonic(1, units, pow2(shift))
    pow2_is_shift(shift)
  }
}

// Otherwise the value is a whole number of units.
proof fn distance_in_units(format: Format, magnitude: u64) {
  spec unit = format.unit_size()
  spec steps = f64_size(magnitude) / unit - format.offset_units.abs()

  require scale_of(magnitude) > format.unit_scale()

  claim steps >= 0
  claim min(steps, 1 << 53) * unit
    == min(f64_size(magnitude) - format.offset_size(), (1 << 53) * unit)

  significand = magnitude - scale_of(magnitude) * f64_leading_one
  size_by_scale(magnitude)
  offset_is_finite(format)
  dividing_by_finer(significand, scale_of(magnitude), format.unit_scale())
}

proof fn distance_by_steps(format: Format, magnitude: u64, scale: Scale, steps: u64) {
  spec distance = f64_size(magnitude) - format.offset_size()
  spec start = u64(format.offset_units.abs()) <<% min(format.unit_scale() - scale, 63)

  require scale == min(scale_of(magnitude), format.unit_scale())
  require steps == min(steps_in(magnitude, scale) -% start, 1 << 53)

  claim if distance >= 0 {
    steps * pow2(scale) == min(distance, (1 << 53) * format.unit_size())
  }

  if distance >= 0 {
    if scale_of(magnitude) <= format.unit_scale() {
      distance_in_fine_steps(format, magnitude)
    } else {
      distance_in_units(format, magnitude)
    }
  }
}

// 2^53 units would be a code's size if the exponents went on, so the range has ended by then.
proof fn range_ends_by_limit(format: Format) {
  require format.has_offset()
  claim format.code_size(format.finite_count()) <= (1 << 53) * format.unit_size()

  one = pow2(format.fraction_bits)
  field = 53 + Int(format.has_subnormals) - format.fraction_bits
  pow2_of_sum(format.fraction_bits, 53 - format.fraction_bits)
  prove field * one / one == field and field * one % one == 0
  codes_are_whole_units(format, field * one)
  code_size_rises(format, format.largest_code(), field * one)
  code_size_rises(format, field * one, format.finite_count())
}

proof fn far_sizes_overflow_alike(format: Format, size: Int, is_negative: Bool, rounding: Round) {
  spec limit = (1 << 53) * format.unit_size()

  require format.has_offset()

  claim if size > limit {
    format.goes_past(format.finite_count() - 1, size, is_negative, rounding)
      and format.goes_past(format.finite_count() - 1, limit, is_negative, rounding)
  }

  range_ends_by_limit(format)
}

// Only one whole number of units is a size rounded down.
proof fn rounding_down_is_unique(size: Int, units: Int, unit: Int) {
  require size >= 0, unit > 0
  claim (units == size / unit) == (units * unit <= size < units * unit + unit)
}

// An offset's unit is the place of one of the 53 bits of the F64 that it's rounded from.
proof fn unit_is_among_53_bits(format: Format, start: F64) {
  spec scale = scale_of(f64_magnitude(start))

  claim if format.has_offset() and format.starts_near(start) {
    scale <= format.unit_scale() < scale + 53
  }

  offset_is_finite(format)
  if format.unit_scale() < scale {
    // The F64 is then at least 2^53 units.
    pow2_grows(format.unit_scale(), scale)
  } else if format.unit_scale() >= scale + 53 and format.has_offset() {
    // The F64 is then less than one unit.
    pow2_of_sum(53, scale)
    pow2_grows(53 + scale, format.unit_scale())
  }
}

proof fn same_codes_start_alike(format: Format, offset: F64) {
  claim every other: Format {
    if other.has_same_codes(format) { other.can_start_at(offset) == format.can_start_at(offset) }
  }
}
