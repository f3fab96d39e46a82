// Finds the narrowest format that meets a tolerance on some data.
//
// It tries the formats in order of width. There are millions, so it skips the biases that
// parts/biases.stet rules out. It also remembers each value that has ruled a format out, and only
// reads all of the data for a format that none of those rules out.

part of anyfloat

// Returns a format that meets the tolerance, and is as narrow as any candidate that does. Of those,
// it has no offset if it can, then the fewest exponent bits, then IEEE 754's specials and
// subnormals if it can, and then the bias that's nearest to the standard one, or the lower of two.
//
// The candidates are the formats with no offset. With `may_use_offset`, if the finite values are
// all above 0 or all below it, each unsigned format is also tried with one offset: the finite value
// nearest to 0, rounded toward 0 to a whole number of its units. No other offsets are searched.
pub fn propose(
  values: [F64],
  tolerance: Tolerance,
  rounding: Round = :half_even,
  may_use_offset: Bool = false,
) -> Format {
  claim terminates
  claim not result.has_plain_zeros
  claim result.is_candidate(values, may_use_offset) and result.meets(values, tolerance, rounding)
  claim every other: Format {
    if other.is_candidate(values, may_use_offset) and other.width() < result.width() {
      not other.meets(values, tolerance, rounding)
    }
  }

  claim every other: Format {
    if other.is_candidate(values, may_use_offset)
        and other.width() == result.width()
        and other.is_preferred_to(result) {
      not other.meets(values, tolerance, rounding)
    }
  }

  demand = Demand(values, tolerance, rounding, may_use_offset)
  var hard = HardValues { values: demand.survey.extremes, all: values }
  for width in 1..64 {
    invariant hard.are_in(demand)
    invariant every other: Format {
      if other.width() < width { not demand.is_met_by(other) }
    }

    shapes = shapes_of(width, with_offsets: demand.start is not none)
    for tried, shape in shapes {
      invariant every other: Format {
        if shapes[..tried].has(other.shape()) { not demand.is_met_by(other) }
      }

      if find_bias(shape, demand, edit hard) is some(format) { return format }
    }
  }

  proof binary64_meets_any(demand)
  binary64  // This holds every F64 exactly.
}

// What a proposal has to meet. `start` is what an offset is rounded from, if there may be one.
type Demand { values: [F64], tolerance: Tolerance, rounding: Round, survey: Survey, start: F64? }
  claim are_among(@survey.extremes, @values)
  claim is_lasting_size(@survey.smallest, @values, @tolerance, @rounding)
  claim if @start is some(start) { start.is_finite() }

spec fn Demand.is_met_by(self, format: Format) -> Bool {
  @admits(format) and every value in @values { format.keeps(value, @tolerance, @rounding) }
}

spec fn Demand.admits(self, format: Format) -> Bool {
  format.offset_units == 0 or @start is some(start) and format.starts_near(start)
}

fn Demand.new(
  values: [F64],
  tolerance: Tolerance,
  rounding: Round,
  may_use_offset: Bool,
) -> Demand {
  claim identical(result.values, values)
    and identical(result.tolerance, tolerance)
    and result.rounding == rounding
  claim every format: Format {
    result.admits(format) == format.is_candidate(values, may_use_offset)
  }

  survey = Survey(values, tolerance, rounding)
  start = if may_use_offset { survey.nearest_to_zero() } else { none }
  proof {
    if may_use_offset {
      prove every format: Format {
        if format.has_offset() {
          format.starts_at_nearest(values) == (start is some(value) and format.starts_near(value))
        }
      } by {
        candidates_start_near_nearest(format, values, start)
      }
    }
  }

  Demand { values, tolerance, rounding, survey, start }
}

fn find_bias(shape: Shape, demand: Demand, edit hard: HardValues) -> Format? {
  proved require hard.are_in(demand)

  // The arms are alike on purpose, as parts/offsets.stet explains.
  if shape.has_offset {
    search_biases(shape, demand, edit hard)
  } else {
    search_biases(shape, demand, edit hard)
  }
}

// Works outward from the standard bias, so the first one that's found is the nearest to it, and the
// lower of two.
inline fn search_biases(shape: Shape, demand: Demand, edit hard: HardValues) -> Format? {
  proved require hard.are_in(demand)
  claim hard.are_in(demand)
  claim if result is some(format) {
    format.shape() == shape and not format.has_plain_zeros and demand.is_met_by(format)
  } else {
    demand.rules_out(shape, low: -max_exponent, end: max_exponent + 1)
  }

  claim if result is some(format) {
    every other: Format {
      if other.shape() == shape and other.is_preferred_to(format) { not demand.is_met_by(other) }
    }
  }

  (low, end) = if shape.has_offset {
    offset_biases(shape, demand)
  } else {
    possible_biases(shape, demand)
  }

  if low >= end { return none }

  start = Int(standard_bias(shape.exponent_bits)).clamp(low, end)
  for step in 0..max(end - start, start - low) {
    invariant hard.are_in(demand) and demand.rules_out(shape, start - step, start + step)

    (up, down) = (start + step, start - step - 1)
    if up < end and try_bias(shape, up, demand, edit hard) is some(format) { return format }
    if down >= low and try_bias(shape, down, demand, edit hard) is some(format) { return format }
  }

  none
}

// Returns the candidate that has this shape and bias, if there is one and it meets the demand.
inline fn try_bias(shape: Shape, bias: Bias, demand: Demand, edit hard: HardValues) -> Format? {
  require shape.lowest_bias() <= bias <= shape.highest_bias()
  proved require hard.are_in(demand)
  claim hard.are_in(demand)
  claim if result is some(format) {
    format.shape() == shape
      and format.bias == bias
      and not format.has_plain_zeros
      and demand.is_met_by(format)
  } else {
    demand.rules_out(shape, bias, bias + 1)
  }

  var format = shape.with_bias(bias)
  if shape.has_offset {
    proof only_one_offset_is_near(format, demand)
    format = try format.starting_near(try demand.start)
    prove every other: Format {
      if other.shape() == shape and other.bias == bias and demand.admits(other) { other == format }
    } by {
      offset_is_finite(other)
      offset_is_finite(format)
    }
  }

  if hard.passes(format, demand) { format } else { none }
}

// The values that are likely to rule out a format: the extremes, and then each one that has, in the
// order that they were found. `last_at` is the position of the latest in all of the data.
type HardValues { values: List<F64>, all: [F64], last_at: Size = 0 } where last_at <= all.size

spec fn HardValues.are_in(self, demand: Demand) -> Bool {
  identical(@all, demand.values) and are_among(@values, @all)
}

// Returns whether the format meets the demand, and remembers a value that shows it doesn't.
inline fn HardValues.passes(edit self, format: Format, demand: Demand) -> Bool {
  proved require @are_in(demand), demand.admits(format)
  claim @are_in(demand) and result == demand.is_met_by(format)

  Demand { tolerance, rounding, .. } = demand
  for value in reverse @values {
    if not format.keeps(value, tolerance, rounding) { return false }
  }

  // Hard values often lie together, so this carries on from the last one, and then wraps around.
  @last_at = if format.first_miss(@all[@last_at..], tolerance, rounding) is some(offset) {
    @last_at + offset
  } else {
    format.first_miss(@all[..@last_at], tolerance, rounding) else return true
  }

  @values.push(@all[@last_at])
  false
}
