import anyfloat { Tolerance, e2m1, propose }
import ../test/helpers/checks { is_on_side }
import ./model

const infinity = F64.infinity()

test "a format's own values bring back that format" {
  values = List.filled_by(16, code => e2m1.decode(u64(code)))
  expect propose(values, Tolerance {}) == e2m1
}

test "a proposal for 0 to 255 has 8 bits and no sign" {
  format = propose(List.filled_by(256, n => F64(n)), Tolerance {})
  expect "{format}" == "unsigned e1m7, bias -6, finite only, subnormals"
}

test "no data needs only one bit" { expect propose([], Tolerance {}).width() == 1 }

test "zeros need only one bit" {
  expect propose([0.0, -0.0], Tolerance {}, each(Round.all)).width() == 1
}

test "specials and signs in the data get codes" {
  expect propose([0.0, 1.0], Tolerance {}).width() == 1
  expect propose([0.0, -1.0], Tolerance {}).width() == 2
  expect "{propose([1.0, 2.0, F64.nan()], Tolerance {})}"
    == "unsigned e1m1, bias 0, NaN only, subnormals"
  expect "{propose([1.0, F64.nan(), -infinity], Tolerance {})}"
    == "signed e1m1, bias 0, IEEE specials, subnormals"
}

test "a lone special gets the fewest bits that have a code for it" {
  (value, name) = each(
    (F64.nan(), "unsigned e1m0, bias 0, NaN only, subnormals"),
    (infinity, "unsigned e1m0, bias 0, IEEE specials, subnormals"),
    (-infinity, "signed e1m0, bias 0, IEEE specials, subnormals"),
  )
  expect "{propose([value], Tolerance {}, may_use_offset: each(false, true))}" == name
}

test "a proposal can need another bit under a rounding that has a direction" {
  values = List.filled_by(90, n => 1.0 + F64(n) / 100.0)
  tolerance = Tolerance { absolute: 0.07 }

  // Steps of 1/8 are close enough only if a value can go to the nearer one.
  expect propose(values, tolerance).width() == 4 and propose(values, tolerance, :down).width() == 5
}

test "a proposal meets the tolerance, and no narrower format does" (
  rounding: Round,
  numerators: [i8; 4],
  scale: u8,
  relative: u8,
  absolute: u8,
) {
  values = numerators.map(n => F64(n).ldexp(Int(scale) - 128))
  tolerance = Tolerance {
    relative: 0.05 + F64(relative) / 500.0,
    absolute: F64(absolute % 8).ldexp(Int(scale) - 128),
  }

  format = propose(values, tolerance, rounding)
  stored = format.pack(values, rounding).0.unpack()
  for i, value in values {
    expect (stored[i] - value).abs() <= max(tolerance.absolute, tolerance.relative * value.abs())
    expect is_on_side(value, stored[i], rounding)
  }

  biases = List.filled_by(2049, i => i - 1024)
  for width in 1..format.width() {
    expect not model.formats_of(width, biases)
      .any(other => other.meets(values, tolerance, rounding))
  }
}

test "a proposal can reach the ends of an F64's range" {
  expect propose([F64.max_value(), 5e-324, -1.0], Tolerance {}) == anyfloat.binary64
  expect "{propose([5e-324], Tolerance {})}"
    == "unsigned e1m52, bias 1023, IEEE specials, subnormals"
  expect "{propose([(1.0).ldexp(1023)], Tolerance {})}"
    == "unsigned e1m0, bias -1022, finite only, subnormals"
}

test "a NaN among values of any size doesn't cost a fraction bit" {
  expect "{propose([1e-300, 1e300, F64.nan()], Tolerance { relative: 0.5 })}"
    == "unsigned e11m0, bias 1023, NaN only, subnormals"

  // These six, 0 and NaN use up three bits, even at the top of an F64's range.
  top = each(0, 1022, 1023)
  values = List.filled_by(6, i => (1.0).ldexp(top - i)) + [F64.nan()]
  expect propose(values, Tolerance {}).width() == 3
}

test "one hard value is found wherever it is" {
  var values = List.filled(1000, 1.0)
  values[each(0, 1, 500, 999)] = 1.0 + 1.0 / 1024.0
  values[700] = 1.25
  expect propose(values, Tolerance {}).fraction_bits == 10
}

test "a format's values never need a wider one" (rounding: Round, count: u8) {
  format = model.any_format()
  values = List.filled_by(count % 8, _ => format.round(model.any_value(format), rounding))
  proposed = propose(values, Tolerance {}, rounding)
  expect proposed.width() <= format.width()
  expect proposed.pack(values, rounding).0.unpack() == values
}

test "of the biases that work, the nearest to the standard one is chosen" {
  // One bit holds 0 and 2^(1 - bias), and its standard bias is 0.
  expect propose([1000.0], Tolerance { relative: 0.5 }).bias == -8
  expect propose([0.001], Tolerance { relative: 0.99 }).bias == 10
}
