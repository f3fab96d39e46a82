// Narrows down the biases that are worth trying for a shape, without reading the data.
//
// With no offset, it skips those whose range misses a special, the highest or lowest value, or the
// smallest. With one, a bias leaves just one offset to try, and there are only 53 biases for which
// that isn't 0 or too many units.

part of anyfloat

// Whether no format of this shape meets the demand with a bias from `low` up to, but not at, `end`.
spec fn Demand.rules_out(self, shape: Shape, low: Int, end: Int) -> Bool {
  every format: Format {
    if format.shape() == shape and low <= format.bias < end { not @is_met_by(format) }
  }
}

// Returns the first bias that's worth trying, and the one after the last, by two binary searches.
fn possible_biases(shape: Shape, demand: Demand) -> (Int, Int) {
  proved require not shape.has_offset
  claim result.0 >= shape.lowest_bias() and result.1 <= shape.highest_bias() + 1
  claim demand.rules_out(shape, -max_exponent, result.0)
    and demand.rules_out(shape, result.1, max_exponent + 1)

  var low = shape.lowest_bias()
  var end = shape.highest_bias() + 1

  var searched = low
  while searched < end {
    // No bias that has been cut off could work.
    invariant demand.rules_out(shape, end, max_exponent + 1)

    bias = searched + (end - searched) / 2
    if demand.ends_too_low(shape.with_bias(bias)) { end = bias } else { searched = bias + 1 }
  }

  searched = end
  while low < searched {
    bias = low + (searched - low) / 2
    if demand.starts_too_high(shape.with_bias(bias)) { low = bias + 1 } else { searched = bias }
  }

  (low, end)
}

// Returns whether the format fails on a value that's outside its range, which a higher bias only
// shrinks. No margin is wide enough for a special that it lacks, or an overflow to infinity.
fn Demand.ends_too_low(self, format: Format) -> Bool {
  proved require not format.has_offset()
  claim if result {
    every other: Format {
      if other.shape() == format.shape() and other.bias >= format.bias { not @is_met_by(other) }
    }
  }

  high = format.largest()
  low = if format.is_signed { -high } else { 0.0 }
  for value in @survey.extremes {
    if low <= value <= high or format.keeps(value, @tolerance, @rounding) { continue }
    proof higher_biases_miss_too(format, value, @tolerance, @rounding)
    return true
  }

  false
}

// Returns whether the format's range starts too far above a value. A lower bias only raises it.
fn Demand.starts_too_high(self, format: Format) -> Bool {
  proved require not format.has_offset()
  claim if result {
    every other: Format {
      if other.shape() == format.shape() and other.bias <= format.bias { not @is_met_by(other) }
    }
  }

  limit = format.smallest() else return false
  proof lower_biases_miss_too(self, format, limit)

  // The smallest value may have either sign.
  size = @survey.smallest
  limit > size and not (@tolerance.allows(size, limit) or @tolerance.allows(-size, -limit))
}

// Returns the first bias that's worth trying with an offset, and the one after the last. Their
// units are the places of the 53 bits of the F64 that it's rounded from.
fn offset_biases(shape: Shape, demand: Demand) -> (Int, Int) {
  proved require shape.has_offset
  claim result.0 >= shape.lowest_bias() and result.1 <= shape.highest_bias() + 1
  claim demand.rules_out(shape, -max_exponent, result.0)
    and demand.rules_out(shape, result.1, max_exponent + 1)

  (low, end) = (shape.lowest_bias(), shape.highest_bias() + 1)
  start = demand.start else return (low, min(low, end))
  prove every format: Format {
    if format.has_offset() and format.starts_near(start) {
      0 <= format.unit_scale() - scale_of(f64_magnitude(start)) < f64_precision
    }
  } by {
    unit_is_among_53_bits(format, start)
  }

  // With this bias, a unit is the last of those bits. Each lower bias doubles it.
  last_bit = scale_of(f64_magnitude(start))
  finest = unbiased_unit_scale(shape.fraction_bits, shape.has_subnormals) - last_bit
  (max(low, finest + 1 - f64_precision), min(end, finest + 1))
}
