// Tries a shape's biases on the data. It remembers each value that has ruled a format out, and only
// reads all of the data for a format that none of those rules out.

part of anyfloat

fn find_bias(shape: Shape, demand: Demand, edit hard: HardValues) -> Format? {
  proved require hard.are_in(demand)

  // The arms are alike on purpose. Each gets its own copy of the inline functions below, in which
  // `has_offset` is settled. With one copy, a proposal for a few values takes up to 40% longer.
  if shape.has_offset {
    search_biases(shape, demand, edit hard)
  } else {
    search_biases(shape, demand, edit hard)
  }
}

// Works outward from the standard bias, so the first one that's found is the nearest to it, and the
// lower of two.
inline fn search_biases(shape: Shape, demand: Demand, edit hard: HardValues) -> Format? {
  proved require hard.are_in(demand)
  claim hard.are_in(demand)
  claim if result is some(format) {
    format.shape() == shape and not format.has_plain_zeros and demand.is_met_by(format)
  } else {
    demand.rules_out(shape, low: -max_exponent, end: max_exponent + 1)
  }

  claim if result is some(format) {
    every other: Format {
      if other.shape() == shape and other.is_preferred_to(format) { not demand.is_met_by(other) }
    }
  }

  (low, end) = if shape.has_offset {
    offset_biases(shape, demand)
  } else {
    possible_biases(shape, demand)
  }

  if low >= end { return none }

  start = Int(standard_bias(shape.exponent_bits)).clamp(low, end)
  for step in 0..max(end - start, start - low) {
    invariant hard.are_in(demand) and demand.rules_out(shape, start - step, start + step)

    (up, down) = (start + step, start - step - 1)
    if up < end and try_bias(shape, up, demand, edit hard) is some(format) { return format }
    if down >= low and try_bias(shape, down, demand, edit hard) is some(format) { return format }
  }

  none
}

// Returns the candidate that has this shape and bias, if there is one and it meets the demand.
inline fn try_bias(shape: Shape, bias: Bias, demand: Demand, edit hard: HardValues) -> Format? {
  require shape.lowest_bias() <= bias <= shape.highest_bias()
  proved require hard.are_in(demand)
  claim hard.are_in(demand)
  claim if result is some(format) {
    format.shape() == shape
      and format.bias == bias
      and not format.has_plain_zeros
      and demand.is_met_by(format)
  } else {
    demand.rules_out(shape, bias, bias + 1)
  }

  var format = shape.with_bias(bias)
  if shape.has_offset {
    proof only_one_offset_is_near(format, demand)
    format = try format.starting_near(try demand.start)
    prove every other: Format {
      if other.shape() == shape and other.bias == bias and demand.admits(other) { other == format }
    } by {
      offset_is_finite(other)
      offset_is_finite(format)
    }
  }

  if hard.passes(format, demand) { format } else { none }
}

// The values that are likely to rule out a format: the extremes, and then each one that has, in the
// order that they were found. `last_at` is the position of the latest in all of the data.
//
// `all` is the demand's values again, so that the `where` can keep `last_at` inside them. A claim
// wouldn't do, since a caller that must not panic needs those slices safe without the prover.
type HardValues { values: List<F64>, all: [F64], last_at: Size = 0 } where last_at <= all.size

spec fn HardValues.are_in(self, demand: Demand) -> Bool {
  identical(@all, demand.values) and are_among(@values, @all)
}

// Returns whether the format meets the demand, and remembers a value that shows it doesn't.
inline fn HardValues.passes(edit self, format: Format, demand: Demand) -> Bool {
  proved require @are_in(demand), demand.admits(format)
  claim @are_in(demand) and result == demand.is_met_by(format)

  Demand { tolerance, rounding, .. } = demand
  for value in reverse @values {
    if not format.keeps(value, tolerance, rounding) { return false }
  }

  // Hard values often lie together, so this carries on from the last one, and then wraps around.
  @last_at = if format.first_miss(@all[@last_at..], tolerance, rounding) is some(further) {
    @last_at + further
  } else {
    format.first_miss(@all[..@last_at], tolerance, rounding) else return true
  }

  @values.push(@all[@last_at])
  false
}
