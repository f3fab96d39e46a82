// The rules that take more than one call to state. Each holds for every format and rounding, with
// or without an offset or plain zeros, unless it says otherwise.

part of anyfloat

pub proof fn finite_codes_survive(format: Format, code: u64, rounding: Round) {
  require format.has_code(code), format.decode(code).is_finite()
  claim format.encode(format.decode(code), rounding) == Encoded { code, outcome: :exact }

  value = format.decode(code)
  encoded = format.encode(value, rounding)
  own_size_is_kept(
    format,
    format.without_sign(code),
    has_minus(value),
    rounding,
    format.without_sign(encoded.code),
    encoded.outcome,
  )
}

// A code's value is exactly the offset, plus or minus what the code would stand for without it.
pub proof fn offset_adds_no_error(format: Format, from_zero: Format, code: u64) {
  spec (value, past) = (format.decode(code), from_zero.decode(code))
  spec offset = format.offset()

  require format.has_same_codes(from_zero), from_zero.offset() == 0.0, format.has_code(code)

  claim if past.is_finite() {
    value.is_finite()
      and signed_size(value)
        == signed_size(offset) + if offset < 0.0 { -signed_size(past) } else { signed_size(past) }
  } else {
    identical(value, if offset < 0.0 { -past } else { past })
  }
}

// With an offset, nothing vanishes, and a value that's short of it is reported in every rounding.
pub proof fn short_values_overflow_to_offset(format: Format, value: F64, rounding: Round) {
  spec offset = format.offset()
  spec outcome = format.encode(value, rounding).outcome

  require offset != 0.0, not value.is_nan()

  claim outcome != :vanished
  claim if offset > 0.0 and value < offset or offset < 0.0 and value > offset {
    format.round(value, rounding) == offset and outcome == :overflowed
  }

  zero_has_no_size(format)
  sizes_are_in_order(format.round(value, rounding), offset)
}

// With plain zeros, whatever vanishes has the code of all zeros, and only -0.0 comes back as -0.0.
pub proof fn plain_zeros_have_no_sign(format: Format, value: F64, rounding: Round) {
  spec encoded = format.encode(value, rounding)
  spec stored = format.round(value, rounding)

  require format.has_plain_zeros, format.has_nan() or not value.is_nan()

  claim if encoded.outcome == :vanished { encoded.code == 0 and identical(stored, 0.0) }
  claim identical(stored, -0.0) == identical(value, -0.0)

  // Only the code 0 has no size.
  zero_has_no_size(format)
  code_size_rises(format, 0, format.without_sign(encoded.code))
  f64_size_rises(0, magnitude_bits(stored))
  goes_past_bounds(format, 0, size_of(value), has_minus(value), rounding)
}

// Plain zeros change a code just when it's minus zero's and the value isn't -0.0. They never change
// an outcome, or the number that comes back.
pub proof fn plain_zeros_only_change_minus_zero(format: Format, value: F64, rounding: Round) {
  spec plain = format.with_plain_zeros()
  spec (encoded, stored) = (format.encode(value, rounding), format.round(value, rounding))
  spec loses_sign = identical(stored, -0.0) and not identical(value, -0.0)

  require format.has_nan() or not value.is_nan()

  claim plain.encode(value, rounding)
    == if loses_sign { Encoded { ..encoded, code: 0 } } else { encoded }
  claim identical(plain.round(value, rounding), if loses_sign { 0.0 } else { stored })
}

pub proof fn plain_zeros_decode_alike(format: Format, code: u64) {
  spec plain = format.with_plain_zeros()

  require format.has_code(code)

  claim plain.width() == format.width() and identical(plain.decode(code), format.decode(code))
}

pub proof fn plain_zeros_meet_the_same_tolerances(
  format: Format,
  values: [F64],
  tolerance: Tolerance,
  rounding: Round,
) {
  claim format.with_plain_zeros().meets(values, tolerance, rounding)
    == format.meets(values, tolerance, rounding)
}

pub proof fn rounding_keeps_order(format: Format, low: F64, high: F64, rounding: Round) {
  require low <= high
  claim format.round(low, rounding) <= format.round(high, rounding)

  (a, b) = (format.encode(low, rounding), format.encode(high, rounding))
  encodings_keep_order(format, low, high, rounding, a, b)
  decodings_keep_order(
    format,
    a.code,
    b.code,
    format.round(low, rounding),
    format.round(high, rounding),
  )
}

// The report can be trusted: a value is called exact just when it comes back.
pub proof fn exact_means_unchanged(format: Format, value: F64, rounding: Round) {
  require not value.is_nan()
  claim (format.encode(value, rounding).outcome == :exact)
    == (format.round(value, rounding) == value)

  encoded = format.encode(value, rounding)
  stored = format.round(value, rounding)
  f64_size_rises(magnitude_bits(value), magnitude_bits(stored))
  goes_past_bounds(
    format,
    format.largest_code(),
    size_of(value) - format.offset_size(),
    has_minus(value),
    rounding,
  )
}

// Whatever `goes_past` says, a value that's in range must never be rounded the wrong way, or past
// one of the format's values, or to one that's farther than another when the nearest was asked for.
pub proof fn rounding_does_no_harm(format: Format, value: F64, rounding: Round, other_code: u64) {
  spec stored = format.round(value, rounding)
  spec other = format.decode(other_code)

  require value.abs() <= format.largest().abs()
  require if format.offset() < 0.0 {
    value <= format.offset()
  } else {
    format.is_signed or value >= format.offset()
  }

  require format.has_code(other_code), other.is_finite()

  claim stored.is_finite() and not (value <= other < stored) and not (stored < other <= value)
  claim match rounding {
    :floor => stored <= value
    :ceiling => stored >= value
    :down => stored.abs() <= value.abs()
    :up => stored.abs() >= value.abs()
    :half_even | :half_up | :half_down => distance(stored, value) <= distance(other, value)
  }

  encoded = format.encode(value, rounding)
  (code, other_unsigned) = (format.without_sign(encoded.code), format.without_sign(other_code))
  size = size_of(value) - format.offset_size()
  zero_has_no_size(format)
  sizes_are_in_order(value, format.offset())
  f64_size_rises(magnitude_bits(format.largest()), magnitude_bits(value))
  goes_past_bounds(format, format.largest_code(), size, has_minus(value), rounding)
  prove size >= 0 and format.rounds_to(size, has_minus(value), rounding, code, encoded.outcome)
  rounded_size_is_closest(format, size, has_minus(value), rounding, code, other_unsigned)
  rounded_size_is_closest(format, size, has_minus(value), rounding, code, 0)
  sizes_are_in_order(value, other)
  sizes_are_in_order(value, stored)
  sizes_are_in_order(stored, other)
}

pub proof fn unpacking_gives_rounded_values(
  format: Format,
  values: [F64],
  rounding: Round,
  index: Int,
) {
  require 0 <= index < values.size, format.has_nan() or not values.any(value => value.is_nan())
  claim identical(
    format.pack(values, rounding).0.unpack()[index],
    format.round(values[index], rounding),
  )

  unpacked = format.pack(values, rounding).0.unpack()[index]
  f64_size_rises(magnitude_bits(unpacked), magnitude_bits(format.round(values[index], rounding)))
}

// What a user does with a proposal works: packing succeeds, and each value comes back close enough.
pub proof fn proposal_survives_packing(
  values: [F64],
  tolerance: Tolerance,
  rounding: Round,
  may_use_offset: Bool,
  index: Int,
) {
  spec format = propose(values, tolerance, rounding, may_use_offset)

  require 0 <= index < values.size

  claim tolerance.allows(values[index], format.pack(values, rounding).0.unpack()[index])

  unpacking_gives_rounded_values(format, values, rounding, index)
}

// Whatever the margins, and even where it overflows, a proposal gives the bounds that its rounding
// was chosen for.
pub proof fn proposal_gives_bounds(
  values: [F64],
  tolerance: Tolerance,
  rounding: Round,
  may_use_offset: Bool,
  index: Int,
) {
  spec format = propose(values, tolerance, rounding, may_use_offset)
  spec (value, stored) = (values[index], format.pack(values, rounding).0.unpack()[index])
  spec has_crossed_zero = value < 0.0 < stored or stored < 0.0 < value

  require 0 <= index < values.size, not values[index].is_nan()

  claim match rounding {
    :floor => stored <= value
    :ceiling => stored >= value
    :down => stored.abs() <= value.abs() and not has_crossed_zero
    :up => stored.abs() >= value.abs() and not has_crossed_zero
    :half_even | :half_up | :half_down => true
  }

  unpacking_gives_rounded_values(format, values, rounding, index)
}

// A caller who doesn't ask for an offset never gets one. For one who does, the proposal only
// changes if that saves a bit.
pub proof fn offsets_are_only_used_to_save_bits(
  values: [F64],
  tolerance: Tolerance,
  rounding: Round,
) {
  spec without = propose(values, tolerance, rounding)
  spec allowed = propose(values, tolerance, rounding, may_use_offset: true)

  claim without.offset() == 0.0
  claim allowed == without or allowed.offset() != 0.0 and allowed.width() < without.width()
}

// Whether a value is negative, and 0 is too far from it or on the wrong side.
pub spec fn needs_sign(value: F64, tolerance: Tolerance, rounding: Round) -> Bool {
  value < 0.0 and (rounding is :floor | :up or not tolerance.allows(value, 0.0))
}

// The narrowest formats with no offset that meet a tolerance agree on the sign, so preferring one
// never decides.
pub proof fn narrowest_is_signed_only_if_needed(
  format: Format,
  values: [F64],
  tolerance: Tolerance,
  rounding: Round,
) {
  require format.offset() == 0.0, format.meets(values, tolerance, rounding)
  require format.width() == propose(values, tolerance, rounding).width()
  claim format.is_signed == any value in values { needs_sign(value, tolerance, rounding) }

  // If no value needs the sign, this would do as well, and is a bit narrower.
  unsigned = Format { ..format, is_signed: false, has_plain_zeros: false }
  prove every value in values {
    if format.keeps(value, tolerance, rounding) {
      unsigned.keeps(value, tolerance, rounding) == not needs_sign(value, tolerance, rounding)
    }
  } by {
    dropping_the_sign(format, value, tolerance, rounding)
  }
}

pub proof fn zeros_need_one_bit(
  values: [F64],
  tolerance: Tolerance,
  rounding: Round,
  may_use_offset: Bool,
) {
  require every value in values { value == 0.0 }
  claim propose(values, tolerance, rounding, may_use_offset).width() == 1

  one_bit = Format(1, 0, is_signed: false)
  prove every value in values { one_bit.keeps(value, tolerance, rounding) }
}

// Every call that takes a rounding uses `:half_even` if it's left out. This is about their
// signatures, so the prover may note that any body would satisfy it.
pub proof fn rounding_defaults_to_half_even(
  format: Format,
  value: F64,
  values: [F64],
  tolerance: Tolerance,
) {
  claim if format.has_nan() or not value.is_nan() {
    format.encode(value) == format.encode(value, :half_even)
      and identical(format.round(value), format.round(value, :half_even))
  }

  claim if format.has_nan() or not values.any(other => other.is_nan()) {
    identical(format.pack(values), format.pack(values, :half_even))
  }

  claim format.meets(values, tolerance) == format.meets(values, tolerance, :half_even)
  claim propose(values, tolerance) == propose(values, tolerance, :half_even)
}

// Any supported widths make a format, whose options are IEEE 754's if they're left out.
pub proof fn options_default_to_ieee(exponent_bits: ExponentBits, fraction_bits: FractionBits) {
  spec format = Format(exponent_bits, fraction_bits)

  claim format.is_signed and format.specials is :ieee and format.has_subnormals
  claim format.bias == (1 << (exponent_bits - 1)) - 1 and format.offset() == 0.0
  claim not format.has_plain_zeros
}
