// Times proposals for data that reaches the ends of an F64's range, in the built package. The
// margins are so wide that they say little about which biases are worth trying.
import anyfloat { Format, Tolerance }

const infinity = F64.infinity()

type Miss { what: Text }

Miss is Shown {
  fn text(self) -> Text { @what }
}

fn propose_in_time(values: [F64], tolerance: Tolerance, rounding: Round) -> Format {
  start = Clock.monotonic()
  format = anyfloat.propose(values, tolerance, rounding)
  took = Clock.monotonic() - start
  if took >= 1s {
    fail Miss { what: "{format} took {took} under {rounding}, with {tolerance}" }
  }

  format
}

// Returns 1, 2, 4 and so on, to the largest F64 and then infinity.
fn doublings() -> List<F64> {
  List.filled_by(1024, i => (1.0).ldexp(i)) + [F64.max_value(), infinity]
}

fn check_format(values: [F64], tolerance: Tolerance, rounding: Round, expected: Str) {
  format = propose_in_time(values, tolerance, rounding)
  if "{format}" != expected { fail Miss { what: "{format} should be {expected}" } }
}

fn check_known_formats() {
  (rising, falling) = (doublings(), doublings().map(x => -x))
  (relative, absolute) = (Tolerance { relative: 1.0 }, Tolerance { absolute: F64.max_value() })
  top = "e1m52, bias -1023, IEEE specials, no subnormals"
  check_format(falling, relative, :half_even, "signed {top}")
  check_format(falling, absolute, :half_even, "signed {top}")
  check_format(rising, relative, :up, "unsigned e10m52, bias -1, IEEE specials, subnormals")
  check_format([F64.nan()] + rising, relative, :half_even, "unsigned {top}")
}

fn main() { check_known_formats() }
