// Finds the values that decide what range a proposal needs, in one pass over the data.

part of anyfloat

data Survey {
  // The ends of the finite values, and the least size of those that can't be stored as 0. Each is
  // infinite if there's no such value.
  low: F64,
  high: F64,
  smallest: F64,
  // The values that a range is likeliest to miss: the finite ends, and each special.
  extremes: List<F64>,
}

simd fn Survey.new(values: [F64], tolerance: Tolerance, rounding: Round) -> Survey {
  claim are_finite_ends(result.low, result.high, values)
  claim is_lasting_size(result.smallest, values, tolerance, rounding)
  claim are_among(result.extremes, values)
  claim every value in values { value.is_finite() or is_among(value, result.extremes) }

  // This compares ordered bits, since a loop that compares floats is slow on sorted data.
  simd512.enable()
  (top, bottom) = (F64.infinity().ordered_bits(), (-F64.infinity()).ordered_bits())
  var low = top, high = bottom, smallest = top
  var has_nan = false, has_plus_infinity = false, has_minus_infinity = false
  for done, value in values {
    invariant bottom <= low <= top and bottom <= high <= top and bottom <= smallest <= top
    invariant are_finite_ends(
      F64.from_ordered_bits(low),
      F64.from_ordered_bits(high),
      values[..done],
    )
    invariant is_lasting_size(F64.from_ordered_bits(smallest), values, tolerance, rounding)

    low = min(low, if value.is_finite() { value.ordered_bits() } else { top })
    high = max(high, if value.is_finite() { value.ordered_bits() } else { bottom })
    size = if tolerance.may_vanish(value, rounding) { top } else { value.abs().ordered_bits() }
    smallest = min(smallest, size)
    has_nan |= value.is_nan()
    has_plus_infinity |= value == F64.infinity()
    has_minus_infinity |= value == -F64.infinity()
  }

  (lowest, highest) = (F64.from_ordered_bits(low), F64.from_ordered_bits(high))
  var extremes = List<F64>()
  if lowest <= highest { extremes.extend([lowest, highest]) }
  if has_nan { extremes.push(F64.nan()) }
  if has_plus_infinity { extremes.push(F64.infinity()) }
  if has_minus_infinity { extremes.push(-F64.infinity()) }
  Survey { low: lowest, high: highest, smallest: F64.from_ordered_bits(smallest), extremes }
}

// Returns the finite value that's nearest to 0, if they're all above 0 or all below it.
fn Survey.nearest_to_zero(self) -> F64? {
  if @low > @high { none } else if @low > 0.0 { @low } else if @high < 0.0 { @high } else { none }
}

spec fn is_among(value: F64, values: [F64]) -> Bool {
  any other in values { identical(other, value) }
}

spec fn are_among(chosen: [F64], values: [F64]) -> Bool {
  every value in chosen { is_among(value, values) }
}

spec fn are_finite_ends(low: F64, high: F64, values: [F64]) -> Bool {
  (every value in values { not value.is_finite() or low <= value <= high })
    and (low == F64.infinity() and high == -F64.infinity()
      or low.is_finite() and high.is_finite() and is_among(low, values) and is_among(high, values))
}

// Whether a size is infinite, or else that of a value which can't be stored as 0.
spec fn is_lasting_size(size: F64, values: [F64], tolerance: Tolerance, rounding: Round) -> Bool {
  size == F64.infinity() or any value in values {
    value.abs() == size and not tolerance.may_vanish(value, rounding)
  }
}

spec fn is_nearest_to_zero(nearest: F64?, values: [F64]) -> Bool {
  if nearest is some(start) {
    start.is_finite() and start != 0.0 and is_among(start, values) and every value in values {
      not value.is_finite() or if start > 0.0 { value >= start } else { value <= start }
    }
  } else {
    (every value in values { not value.is_finite() })
      or (any value in values { value.is_finite() and value <= 0.0 })
        and any value in values { value.is_finite() and value >= 0.0 }
  }
}
