// Times proposals for data that reaches the ends of an F64's range, in the built package. The
// margins are so wide that they say little about which biases are worth trying.
import anyfloat { Format, Tolerance }
import random
import ./helpers/checks { verify }

const infinity = F64.infinity()

fn propose_in_time(
  values: [F64],
  tolerance: Tolerance,
  rounding: Round,
  may_use_offset: Bool = false,
) -> Format {
  start = Clock.monotonic()
  format = anyfloat.propose(values, tolerance, rounding, may_use_offset)
  took = Clock.monotonic() - start
  limit = if values.size < 10_000_000 { 1s } else { 3s }
  verify(took < limit, "{format} took {took} for {values.size} values, {tolerance}, {rounding}")
  format
}

// Returns 1, 2, 4 and so on, to the largest F64 and then infinity.
fn doublings() -> List<F64> {
  List.filled_by(1024, i => (1.0).ldexp(i)) + [F64.max_value(), infinity]
}

// Returns a series that grows from 1, and overflows just before it ends.
fn growth(count: Size) -> List<F64> {
  List.filled_by(count, i => (710.0 * F64(i) / F64(count)).exp())
}

fn check_format(values: [F64], tolerance: Tolerance, rounding: Round, expected: Str) {
  format = propose_in_time(values, tolerance, rounding)
  verify("{format}" == expected, "{format} should be {expected}")
}

fn check_known_formats() {
  (rising, falling) = (doublings(), doublings().map(x => -x))
  (relative, absolute) = (Tolerance { relative: 1.0 }, Tolerance { absolute: F64.max_value() })
  top = "e1m52, bias -1023, IEEE specials, no subnormals"
  check_format(falling, relative, :half_even, "signed {top}")
  check_format(falling, absolute, :half_even, "signed {top}")
  check_format(rising, relative, :up, "unsigned e10m52, bias -1, IEEE specials, subnormals")
  check_format([F64.nan()] + rising, relative, :half_even, "unsigned {top}")
}

fn one_of<T: Copy>(choices: [T], edit rng: random.Rng) -> T {
  rng.choice(choices) else panic("there's a choice")
}

// Draws a series, and then its signs, the specials among it and its order.
fn any_values(all_series: [List<F64>], edit rng: random.Rng) -> List<F64> {
  var values = one_of(all_series, edit rng)
  negative_share = one_of([0.0, 0.5, 1.0], edit rng)
  for edit value in values {
    if rng.chance(negative_share) { value = -value }
  }

  for special in [F64.nan(), infinity, -infinity] {
    if rng.chance(0.25) { values.insert(one_of([0, values.size], edit rng), special) }
  }

  if rng.chance(0.5) { values.reverse() }
  if rng.chance(0.25) { rng.shuffle(edit values) }
  values
}

fn check_drawn_data(edit rng: random.Rng) {
  all_series = [
    doublings(),
    doublings().filter(x => x.is_finite()),
    List.filled_by(72_000, i => (1.01).powi(i)),
    growth(100_000),
    List.filled_by(1100, i => (1.0).ldexp(-i)) + [infinity],
    [5e-324, infinity],
    List.filled_by(1000, _ => F64.from_bits(rng.next() >> 1)),
  ]

  for _ in 0..100 {
    values = any_values(all_series, edit rng)
    tolerance = Tolerance {
      relative: one_of([0.0, 0.001, 0.99, 0.999, 1.0, 1.0, 3.0, infinity], edit rng),
      absolute: one_of([0.0, 0.0, 0.0, 1.0, 1e300, F64.max_value()], edit rng),
    }

    for rounding in Round.all {
      _ = propose_in_time(values, tolerance, rounding, rng.chance(0.5))
    }
  }
}

fn check_ten_million(edit rng: random.Rng) {
  var values = growth(10_000_000)
  for order in 0..3 {
    if order == 1 { values.reverse() }
    if order == 2 { rng.shuffle(edit values) }
    for rounding in Round.all {
      _ = propose_in_time(values, Tolerance { relative: 1.0 }, rounding, rng.chance(0.5))
    }
  }
}

fn main() {
  var rng = random.new(5)
  check_drawn_data(edit rng)
  check_ten_million(edit rng)
  check_known_formats()
}
