// Finds the narrowest format that meets a tolerance on some data.
//
// It tries the formats in order of width, and parts/shapes.stet lists each width's. With their
// biases there are millions, so parts/biases.stet rules most of those out, from what
// parts/surveying.stet finds in the data. parts/searching.stet tries the rest.

part of anyfloat

// Returns a format that meets the tolerance, and is as narrow as any candidate that does. Of those,
// it has no offset if it can, then the fewest exponent bits, then IEEE 754's specials and
// subnormals if it can, and then the bias that's nearest to the standard one, or the lower of two.
//
// The candidates are the formats with no offset. With `may_use_offset`, if the finite values are
// all above 0 or all below it, each unsigned format is also tried with one offset: the finite value
// nearest to 0, rounded toward 0 to a whole number of its units. No other offsets are searched.
pub fn propose(
  values: [F64],
  tolerance: Tolerance,
  rounding: Round = :half_even,
  may_use_offset: Bool = false,
) -> Format {
  claim terminates
  claim not result.has_plain_zeros
  claim result.is_candidate(values, may_use_offset) and result.meets(values, tolerance, rounding)
  claim every other: Format {
    if other.is_candidate(values, may_use_offset) and other.width() < result.width() {
      not other.meets(values, tolerance, rounding)
    }
  }

  claim every other: Format {
    if other.is_candidate(values, may_use_offset)
        and other.width() == result.width()
        and other.is_preferred_to(result) {
      not other.meets(values, tolerance, rounding)
    }
  }

  demand = Demand(values, tolerance, rounding, may_use_offset)
  var hard = HardValues { values: demand.survey.extremes, all: values }
  for width in 1..64 {
    invariant hard.are_in(demand)
    invariant every other: Format {
      if other.width() < width { not demand.is_met_by(other) }
    }

    shapes = shapes_of(width, with_offsets: demand.start is not none)
    for tried, shape in shapes {
      invariant every other: Format {
        if shapes[..tried].has(other.shape()) { not demand.is_met_by(other) }
      }

      if find_bias(shape, demand, edit hard) is some(format) { return format }
    }
  }

  proof binary64_meets_any(demand)
  binary64  // This holds every F64 exactly.
}

// What a proposal has to meet. `start` is what an offset is rounded from, if there may be one.
type Demand { values: [F64], tolerance: Tolerance, rounding: Round, survey: Survey, start: F64? }
  claim are_among(@survey.extremes, @values)
  claim is_lasting_size(@survey.smallest, @values, @tolerance, @rounding)
  claim if @start is some(start) { start.is_finite() }

spec fn Demand.is_met_by(self, format: Format) -> Bool {
  @admits(format) and every value in @values { format.keeps(value, @tolerance, @rounding) }
}

spec fn Demand.admits(self, format: Format) -> Bool {
  format.offset_units == 0 or @start is some(start) and format.starts_near(start)
}

fn Demand.new(
  values: [F64],
  tolerance: Tolerance,
  rounding: Round,
  may_use_offset: Bool,
) -> Demand {
  claim identical(result.values, values)
    and identical(result.tolerance, tolerance)
    and result.rounding == rounding
  claim every format: Format {
    result.admits(format) == format.is_candidate(values, may_use_offset)
  }

  survey = Survey(values, tolerance, rounding)
  start = if may_use_offset { survey.nearest_to_zero() } else { none }
  proof {
    if may_use_offset {
      prove every format: Format {
        if format.has_offset() {
          format.starts_at_nearest(values) == (start is some(value) and format.starts_near(value))
        }
      } by {
        candidates_start_near_nearest(format, values, start)
      }
    }
  }

  Demand { values, tolerance, rounding, survey, start }
}
