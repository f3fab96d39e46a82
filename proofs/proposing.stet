// Lemmas that show that the search skips no format that could meet the tolerance.

part of anyfloat

proof fn higher_bias_is_smaller(format: Format, other: Format, code: Int) {
  require other.shape() == format.shape(), other.bias >= format.bias, code >= 0
  claim other.code_size(code) <= format.code_size(code)

  one = pow2(format.fraction_bits)
  (field, fraction) = (code / one, code % one)
  is_subnormal = field == 0 and (format.has_subnormals or fraction == 0)
  scale = (if is_subnormal { 1 } else { field }) - format.fraction_bits + 1074
  pow2_grows(scale - other.bias, scale - format.bias)
  mul_monotonic(
    pow2(scale - other.bias),
    pow2(scale - format.bias),
    if is_subnormal { fraction } else { one + fraction },
  )
}

proof fn nearer_is_allowed(tolerance: Tolerance, value: F64, near: F64, far: F64) {
  require value.is_finite(), far <= near <= value or value <= near <= far
  require value >= 0.0 and far >= 0.0 or value <= 0.0 and far <= 0.0
  claim if tolerance.allows(value, far) { tolerance.allows(value, near) }
}

// A finite value of a format is 0, or else lies between the sizes of its first and last codes.
proof fn stored_size_is_in_range(format: Format, code: u64) {
  spec value = format.load(code)

  require value.is_finite(), not format.has_offset()

  claim size_of(value) <= format.code_size(format.largest_code())
  claim value == 0.0 or size_of(value) >= format.code_size(1)

  code_size_rises(format, format.largest_code(), format.without_sign(code))
  code_size_rises(format, format.without_sign(code), 1)
}

// With a wider range, a value that's still beyond it gets no farther off, and doesn't become
// infinite.
proof fn wider_range_keeps(
  format: Format,
  other: Format,
  value: F64,
  tolerance: Tolerance,
  rounding: Round,
) {
  require not format.has_offset(), other.shape() == format.shape(), other.bias >= format.bias
  require not format.has_plain_zeros, not other.has_plain_zeros
  require value.is_finite(), value.abs() > format.largest(), format.is_signed or value > 0.0
  require other.keeps(value, tolerance, rounding)
  claim format.keeps(value, tolerance, rounding)

  last = format.largest_code()
  (size, is_negative) = (size_of(value), has_minus(value))
  (stored, other_stored) = (format.store(value, rounding), other.store(value, rounding))
  (loaded, other_loaded) = (format.load(stored.code), other.load(other_stored.code))
  (code, other_code) = (format.without_sign(stored.code), other.without_sign(other_stored.code))
  higher_bias_is_smaller(format, other, last)
  higher_bias_is_smaller(format, other, last + 1)
  sizes_are_in_order(value, format.largest())
  prove size > format.code_size(last)
  prove if format.goes_past(last, size, is_negative, rounding) {
    other.goes_past(last, size, is_negative, rounding)
  }

  prove format.rounds_to(size, is_negative, rounding, code, stored.outcome())
  prove other.rounds_to(size, is_negative, rounding, other_code, other_stored.outcome())
  code_size_rises(format, last, code + 1)
  goes_past_bounds(format, code, size, is_negative, rounding)
  prove code == last
  stored_size_is_in_range(other, other_stored.code)
  sizes_are_in_order(other_loaded, loaded)
  sizes_are_in_order(loaded, value)
  prove 0.0 <= other_loaded <= loaded < value or value < loaded <= other_loaded <= 0.0
  nearer_is_allowed(tolerance, value, loaded, other_loaded)
}

proof fn higher_biases_miss_too(format: Format, value: F64, tolerance: Tolerance, rounding: Round) {
  spec high = format.largest()
  spec low = if format.is_signed { -high } else { 0.0 }

  require not format.has_offset(), not (low <= value <= high)

  claim every other: Format {
    if other.shape() == format.shape()
        and other.bias >= format.bias
        and other.keeps(value, tolerance, rounding) {
      format.keeps(value, tolerance, rounding)
    }
  } by {
    if value.is_finite() and (format.is_signed or value > 0.0) {
      wider_range_keeps(
        format.without_plain_zeros(),
        other.without_plain_zeros(),
        value,
        tolerance,
        rounding,
      )
    }
  }
}

// A value that can't be stored as 0, and is below the range, gets no nearer than its first value.
proof fn lower_bias_is_no_nearer(
  format: Format,
  other: Format,
  limit: F64,
  value: F64,
  tolerance: Tolerance,
  rounding: Round,
) {
  require not format.has_offset(), format.finite_count() > 1, format.stands_for(1, limit)
  require other.shape() == format.shape(), other.bias <= format.bias
  claim if limit > value.abs()
      and not tolerance.may_vanish(value, rounding)
      and other.keeps(value, tolerance, rounding) {
    tolerance.allows(value, if value < 0.0 { -limit } else { limit })
  }

  if limit > value.abs()
      and not tolerance.may_vanish(value, rounding)
      and other.keeps(value, tolerance, rounding) {
    with_signed_zeros = other.without_plain_zeros()
    code = with_signed_zeros.store(value, rounding).code
    loaded = with_signed_zeros.load(code)
    stored_size_is_in_range(with_signed_zeros, code)
    higher_bias_is_smaller(with_signed_zeros, format, 1)
    sizes_are_in_order(loaded, limit)
    prove loaded != 0.0
    prove has_minus(loaded) == has_minus(value)
    nearer_is_allowed(tolerance, value, if value < 0.0 { -limit } else { limit }, loaded)
  }
}

proof fn lower_biases_miss_too(demand: Demand, format: Format, limit: F64) {
  spec (size, tolerance, rounding) = (demand.survey.smallest, demand.tolerance, demand.rounding)

  require not format.has_offset(), format.finite_count() > 1, format.stands_for(1, limit)

  claim every other: Format {
    if other.shape() == format.shape()
        and other.bias <= format.bias
        and limit > size
        and demand.is_met_by(other) {
      tolerance.allows(size, limit) or tolerance.allows(-size, -limit)
    }
  } by {
    prove every value in demand.values {
      if value.abs() == size and not tolerance.may_vanish(value, rounding) {
        tolerance.allows(size, limit) or tolerance.allows(-size, -limit)
      }
    } by {
      lower_bias_is_no_nearer(format, other, limit, value, tolerance, rounding)
    }
  }
}

// Only an overflow can be stored on the wrong side.
proof fn only_overflows_go_astray(format: Format, value: F64, rounding: Round) {
  spec stored = format.store(value, rounding)

  require not format.has_plain_zeros

  claim stored.has_overflowed or is_on_side(value, format.load(stored.code), rounding)

  if value.is_finite() and not stored.has_overflowed {
    loaded = format.load(stored.code)
    code = format.without_sign(stored.code)
    size = size_of(value) - format.offset_size()
    sizes_are_in_order(value, loaded)

    // In range, the rounding chooses the neighbor on its own side.
    if not format.is_short_of_range(value) {
      rounded_size_is_closest(format, size, has_minus(value), rounding, code, 0)
    }
  }
}

proof fn binary64_keeps_any(value: F64, tolerance: Tolerance, rounding: Round) {
  claim binary64.keeps(value, tolerance, rounding)

  code = binary64.store(value, rounding).code
  loaded = binary64.load(code)
  if value.is_finite() {
    magnitude = magnitude_bits(value)
    pow2_is_shift(52)

    // An F64's own bits are its code, whether it's subnormal or normal.
    prove binary64.code_size(magnitude) == size_of(value) by {
      if magnitude < f64_leading_one {
        subnormal_code_size(binary64, magnitude)
        f64_size_is_linear(magnitude, 0)
      } else {
        normal_code_size(binary64, magnitude)
      }
    }

    own_size_is_kept(
      binary64,
      magnitude,
      has_minus(value),
      rounding,
      binary64.without_sign(code),
      binary64.outcome_of(value, rounding),
    )
    f64_size_rises(magnitude, magnitude_bits(loaded))
    prove identical(loaded, value)
  }
}

proof fn binary64_meets_any(demand: Demand) {
  claim demand.is_met_by(binary64)

  prove every value in demand.values {
    binary64.keeps(value, demand.tolerance, demand.rounding)
  } by {
    binary64_keeps_any(value, demand.tolerance, demand.rounding)
  }
}

proof fn dropping_the_sign(format: Format, value: F64, tolerance: Tolerance, rounding: Round) {
  spec unsigned = Format { ..format, is_signed: false, has_plain_zeros: false }

  require not format.has_offset()

  claim if format.keeps(value, tolerance, rounding) {
    unsigned.keeps(value, tolerance, rounding) == not needs_sign(value, tolerance, rounding)
  }

  (code, unsigned_code) = (format.store(value, rounding).code, unsigned.store(value, rounding).code)
  if value.is_nan() {
    prove unsigned.can_hold(value) == format.can_hold(value)
  } else if has_minus(value) {
    prove unsigned_code == 0
    prove identical(unsigned.load(0), 0.0)
  } else {
    prove unsigned_code == code
    prove identical(unsigned.load(code), format.load(code))
  }
}

proof fn candidates_start_near_nearest(format: Format, values: [F64], nearest: F64?) {
  require is_nearest_to_zero(nearest, values)
  claim if format.has_offset() {
    format.starts_at_nearest(values) == (nearest is some(start) and format.starts_near(start))
  }

  if format.has_offset() {
    if nearest is some(start) {
      prove every value in values {
        if value.is_finite() {
          has_minus(value) == has_minus(start) and size_of(value) >= size_of(start)
        }
      } by {
        sizes_are_in_order(value, start)
      }
    }
  }
}

proof fn only_one_offset_is_near(format: Format, demand: Demand) {
  claim every other: Format {
    if other.has_same_codes(format)
        and other.has_offset()
        and demand.start is some(start)
        and other.starts_near(start) {
      size = size_of(start) / format.unit_size() * format.unit_size()
      size > 0 and format.has_room_for(size) and other.offset_size() == size
    }
  } by {
    if demand.start is some(start) {
      rounding_down_is_unique(size_of(start), other.offset_units.abs(), other.unit_size())
    }
  }
}
