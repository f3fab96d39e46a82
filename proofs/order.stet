// Lemmas on how codes, sizes and F64s are ordered, for the laws.

part of anyfloat

proof fn sizes_are_in_order(a: F64, b: F64) {
  require not a.is_nan(), not b.is_nan()
  claim size_of(a) >= 0 and size_of(b) >= 0
  claim (a.abs() < b.abs()) == (size_of(a) < size_of(b))
    and (a.abs() > b.abs()) == (size_of(a) > size_of(b))
  claim (a < b) == (signed_size(a) < signed_size(b))
    and (a > b) == (signed_size(a) > signed_size(b))

  f64_size_rises(magnitude_bits(a), magnitude_bits(b))
}

// What goes past a code also goes past the earlier ones, and so does anything larger.
proof fn going_past_is_ordered(
  format: Format,
  early: Int,
  late: Int,
  small: Int,
  large: Int,
  is_negative: Bool,
  rounding: Round,
) {
  require 0 <= early <= late, small <= large
  claim if format.goes_past(late, small, is_negative, rounding) {
    format.goes_past(early, large, is_negative, rounding)
  }

  if early < late { code_size_rises(format, late, early + 1) }
}

// A size that's rounded to a code lies strictly between that code's neighbors.
proof fn rounded_size_is_closest(
  format: Format,
  size: Int,
  is_negative: Bool,
  rounding: Round,
  code: Int,
  other: Int,
) {
  spec (stored, rival) = (format.code_size(code), format.code_size(other))

  require code >= 0, other >= 0, size >= 0
  require code == 0 or format.goes_past(code - 1, size, is_negative, rounding)
  require not format.goes_past(code, size, is_negative, rounding)

  claim not (size <= rival < stored) and not (stored < rival <= size)
  claim match rounding {
    :down => stored <= size
    :up => stored >= size
    :floor => if is_negative { stored >= size } else { stored <= size }
    :ceiling => if is_negative { stored <= size } else { stored >= size }
    :half_even | :half_up | :half_down =>
      max(stored - size, size - stored) <= max(rival - size, size - rival)
  }

  code_size_rises(format, other, code)
  code_size_rises(format, other, code + 1)
  if code > 0 { code_size_rises(format, code - 1, other) }
}

proof fn own_size_is_kept(
  format: Format,
  own: Int,
  is_negative: Bool,
  rounding: Round,
  code: Int,
  outcome: Outcome,
) {
  spec size = format.code_size(own)

  require 0 <= own < format.finite_count()

  claim if format.rounds_to(size, is_negative, rounding, code, outcome) {
    code == own and outcome == :exact
  }

  code_size_rises(format, format.largest_code(), own)
  if format.rounds_to(size, is_negative, rounding, code, outcome) {
    rounded_size_is_closest(format, size, is_negative, rounding, code, own)
    code_size_rises(format, code, own)
  }
}

// Orders the codes that aren't NaN as their values are ordered.
spec fn Format.rank(self, code: Int) -> Int {
  if code >= @unsigned_count() {
    @unsigned_count() - code
  } else if @runs_negative() {
    -code
  } else {
    code
  }
}

spec fn Format.is_number(self, code: Int) -> Bool {
  @without_sign(code) < @finite_count() + Int(@specials is :ieee)
}

proof fn sizes_round_in_order(
  format: Format,
  small: Int,
  large: Int,
  is_negative: Bool,
  rounding: Round,
  a: Int,
  a_outcome: Outcome,
  b: Int,
  b_outcome: Outcome,
) {
  require small <= large
  require format.rounds_to(small, is_negative, rounding, a, a_outcome)
  require format.rounds_to(large, is_negative, rounding, b, b_outcome)
  claim a <= b

  if a > b {
    going_past_is_ordered(format, b, a - 1, small, large, is_negative, rounding)
  }
}

proof fn encodings_keep_order(
  format: Format,
  low: F64,
  high: F64,
  rounding: Round,
  a: Encoded,
  b: Encoded,
) {
  require low <= high
  require format.encodes_as(low, rounding, a.code, a.outcome),
    format.encodes_as(high, rounding, b.code, b.outcome)
  claim format.is_number(a.code)
    and format.is_number(b.code)
    and format.rank(a.code) <= format.rank(b.code)

  sizes_are_in_order(low, high)
  (low_size, high_size) =
    (size_of(low) - format.offset_size(), size_of(high) - format.offset_size())
  if format.is_short_of_range(low) or format.is_short_of_range(high) { return }
  if low.is_finite() and high.is_finite() and has_minus(low) == has_minus(high) {
    if not has_minus(low) {
      sizes_round_in_order(
        format, low_size, high_size, false, rounding, a.code, a.outcome, b.code, b.outcome,
      )
    } else {
      sizes_round_in_order(
        format,
        high_size,
        low_size,
        true,
        rounding,
        format.without_sign(b.code),
        b.outcome,
        format.without_sign(a.code),
        a.outcome,
      )
    }
  }
}

proof fn decodings_keep_order(format: Format, a: Int, b: Int, low: F64, high: F64) {
  require a >= 0, b >= 0, format.is_number(a), format.is_number(b), format.rank(a) <= format.rank(b)
  require format.is_signed or max(a, b) < format.unsigned_count()
  require format.stands_for(a, low), format.stands_for(b, high)
  claim low <= high

  sizes_are_in_order(low, high)
  code_size_rises(format, format.without_sign(a), format.without_sign(b))
}
