// Lemmas that show that the search skips no format that could meet the tolerance.

part of anyfloat

proof fn higher_bias_is_smaller(format: Format, other: Format, code: Int) {
  require other.shape() == format.shape(), other.bias >= format.bias, code >= 0
  claim other.code_size(code) <= format.code_size(code)

  one = pow2(format.fraction_bits)
  (field, fraction) = (code / one, code % one)
  is_subnormal = field == 0 and (format.has_subnormals or fraction == 0)
  scale = (if is_subnormal { 1 } else { field }) - format.fraction_bits + 1074
  pow2_grows(scale - other.bias, scale - format.bias)
  mul_monotonic(
    pow2(scale - other.bias),
    pow2(scale - format.bias),
    if is_subnormal { fraction } else { one + fraction },
  )
}

proof fn nearer_is_allowed(tolerance: Tolerance, value: F64, near: F64, far: F64) {
  require value.is_finite(), far <= near <= value or value <= near <= far
  claim if tolerance.allows(value, far) { tolerance.allows(value, near) }
}

// A finite value of a format is 0, or else lies between the sizes of its first and last codes.
proof fn stored_size_is_in_range(format: Format, code: u64) {
  spec value = format.load(code)

  require value.is_finite(), not format.has_offset()

  claim size_of(value) <= format.code_size(format.largest_code())
  claim value == 0.0 or size_of(value) >= format.code_size(1)

  code_size_rises(format, format.largest_code(), format.without_sign(code))
  code_size_rises(format, format.without_sign(code), 1)
}

proof fn higher_biases_miss_too(format: Format, value: F64, tolerance: Tolerance, rounding: Round) {
  spec limit = format.largest()

  require value.is_finite(), not format.has_offset()

  claim every other: Format {
    if other.shape() == format.shape()
        and other.bias >= format.bias
        and limit < value.abs()
        and other.keeps(value, tolerance, rounding) {
      tolerance.allows(value, with_sign_of(value, limit))
    }
  } by {
    code = other.store(value, rounding).code
    stored_size_is_in_range(other, code)
    higher_bias_is_smaller(format, other, other.largest_code())
    sizes_are_in_order(other.load(code), limit)
    nearer_is_allowed(tolerance, value, with_sign_of(value, limit), other.load(code))
  }
}

proof fn lower_biases_miss_too(
  format: Format,
  limit: F64,
  value: F64,
  tolerance: Tolerance,
  rounding: Round,
) {
  require not format.has_offset(), format.finite_count() > 1, format.stands_for(1, limit)
  require value.is_finite(), not tolerance.allows(value, 0.0)
  claim every other: Format {
    if other.shape() == format.shape()
        and other.bias <= format.bias
        and limit > value.abs()
        and other.keeps(value, tolerance, rounding) {
      tolerance.allows(value, with_sign_of(value, limit))
    }
  } by {
    code = other.store(value, rounding).code
    stored = other.load(code)
    stored_size_is_in_range(other, code)
    higher_bias_is_smaller(other, format, 1)
    sizes_are_in_order(stored, limit)
    if stored <= 0.0 <= value or value <= 0.0 <= stored {
      // This is no nearer than 0, which isn't allowed.
      nearer_is_allowed(tolerance, value, 0.0, stored)
    } else {
      nearer_is_allowed(tolerance, value, with_sign_of(value, limit), stored)
    }
  }
}

proof fn binary64_keeps_any(value: F64, tolerance: Tolerance, rounding: Round) {
  claim binary64.keeps(value, tolerance, rounding)

  code = binary64.store(value, rounding).code
  stored = binary64.load(code)
  if value.is_finite() {
    magnitude = magnitude_bits(value)
    pow2_is_shift(52)

    // An F64's own bits are its code, whether it's subnormal or normal.
    prove binary64.code_size(magnitude) == size_of(value) by {
      if magnitude < f64_leading_one {
        subnormal_code_size(binary64, magnitude)
        f64_size_is_linear(magnitude, 0)
      } else {
        normal_code_size(binary64, magnitude)
      }
    }

    own_size_is_kept(
      binary64,
      magnitude,
      has_minus(value),
      rounding,
      binary64.without_sign(code),
      binary64.outcome_of(value, rounding),
    )
    f64_size_rises(magnitude, magnitude_bits(stored))
    prove identical(stored, value)
  }
}

proof fn binary64_meets_any(demand: Demand) {
  claim demand.is_met_by(binary64)

  prove every value in demand.values {
    binary64.keeps(value, demand.tolerance, demand.rounding)
  } by {
    binary64_keeps_any(value, demand.tolerance, demand.rounding)
  }
}

proof fn dropping_the_sign(format: Format, value: F64, tolerance: Tolerance, rounding: Round) {
  spec unsigned = Format { ..format, is_signed: false, has_plain_zeros: false }

  require not format.has_offset()

  claim if format.keeps(value, tolerance, rounding) {
    unsigned.keeps(value, tolerance, rounding) == not needs_sign(value, tolerance, rounding)
  }

  (code, unsigned_code) = (format.store(value, rounding).code, unsigned.store(value, rounding).code)
  if value.is_nan() {
    prove unsigned.can_hold(value) == format.can_hold(value)
  } else if has_minus(value) {
    prove unsigned_code == 0
    prove identical(unsigned.load(0), 0.0)
  } else {
    prove unsigned_code == code
    prove identical(unsigned.load(code), format.load(code))
  }
}

proof fn candidates_start_near_nearest(format: Format, values: [F64], nearest: F64?) {
  require is_nearest_to_zero(nearest, values)
  claim if format.has_offset() {
    format.starts_at_nearest(values) == (nearest is some(start) and format.starts_near(start))
  }

  if format.has_offset() {
    if nearest is some(start) {
      prove every value in values {
        if value.is_finite() {
          has_minus(value) == has_minus(start) and size_of(value) >= size_of(start)
        }
      } by {
        sizes_are_in_order(value, start)
      }
    }
  }
}

proof fn only_one_offset_is_near(format: Format, demand: Demand) {
  claim every other: Format {
    if other.has_same_codes(format)
        and other.has_offset()
        and demand.start is some(start)
        and other.starts_near(start) {
      size = size_of(start) / format.unit_size() * format.unit_size()
      size > 0 and format.has_room_for(size) and other.offset_size() == size
    }
  } by {
    if demand.start is some(start) {
      rounding_down_is_unique(size_of(start), other.offset_units.abs(), other.unit_size())
    }
  }
}
