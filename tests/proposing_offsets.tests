// Proposals that may use an offset. tests/preferring.tests compares them with a search of every
// candidate.
import anyfloat { Format, Tolerance, propose }
import ./model

const infinity = F64.infinity()

fn from_offset(values: [F64], tolerance: Tolerance = Tolerance {}) -> Format {
  propose(values, tolerance, may_use_offset: true)
}

test "timestamps only pay for how they differ" {
  times = List.filled_by(256, i => 1.8e9 + F64(i))
  expect propose(times, Tolerance {}).width() == 31
  expect "{from_offset(times)}"
    == "unsigned e1m7, bias -6, finite only, subnormals, offset 1800000000"
}

test "with an offset, a lone value takes one bit" {
  expect "{from_offset([1000.25])}"
    == "unsigned e1m0, bias 3, IEEE specials, subnormals, offset 1000.25"
  value = each(0.1, -0.1, F64.max_value(), F64.min_value(), (3.0).ldexp(-1022))
  expect from_offset([value]).width() == 1 and from_offset([value]).offset() == value
}

test "values below 0 get a negative offset, and no sign" {
  longitudes = [-74.006, -73.9857, -73.968, -74.0445, F64.nan()]
  tolerance = Tolerance { absolute: 0.0001 }
  expect propose(longitudes, tolerance).width() == 21
  format = from_offset(longitudes, tolerance)
  expect "{format}" == "unsigned e2m7, bias 7, NaN only, subnormals, offset -73.9678955078125"
  expect "{format.pack(longitudes).0.unpack()}"
    == "[-74.0059814453125, -73.9857177734375, -73.968017578125, -74.0445556640625, NaN]"
}

test "with an offset, a proposal's relative margin is a share of the original value" {
  values = List.filled_by(101, i => 1000.0 + F64(i))
  tolerance = Tolerance { relative: 0.01 }
  expect propose(values, tolerance).width() == 7
  format = from_offset(values, tolerance)
  expect "{format}" == "unsigned e1m2, bias -5, finite only, subnormals, offset 992"
  expect format.round(1000.0) == 992.0 and format.round(1001.0) == 1008.0
}

test "an offset isn't used unless it's narrower, and the values are all on one side of 0" {
  (values, width) = each(
    ([1.0, 2.0, 3.0], 2),
    ([0.0, 1000.0, 1001.0], 10),
    ([-0.0, -1000.0, -1001.0], 11),
    ([-1.0, 1000.0, 1001.0], 11),
    ([infinity, F64.nan(), infinity], 2),
  )
  expect from_offset(values) == propose(values, Tolerance {})
  expect from_offset(values).width() == width
}

test "of two biases that are equally near the standard one, the lower wins" {
  // With the standard bias of 0, the offset is 196 and the unit is 2, so 197.25 becomes infinite.
  (values, tolerance) = ([197.0, 197.25], Tolerance { absolute: 2.0 })
  expect Format(1, 0, bias: 1, is_signed: false, offset: 197.0).meets(values, tolerance)
  expect from_offset(values, tolerance) == Format(1, 0, bias: -1, is_signed: false, offset: 196.0)
}

test "no data gets no offset" { expect from_offset([]) == propose([], Tolerance {}) }

test "an infinity has to be on the offset's side" {
  sign = each(1.0, -1.0)
  expect from_offset([sign * 1001.0, sign * infinity]).offset() == sign * 1001.0
  expect from_offset([sign * 1001.0, -sign * infinity]).offset() == 0.0
}

test "a format's values, with its offset among them, never need a wider one" (
  rounding: Round,
  count: u8,
) {
  format = model.any_format_with_offset()
  values = List.filled_by(count % 8, _ => format.decode(model.any_code(format))) + [format.offset()]
  proposed = propose(values, Tolerance {}, rounding, may_use_offset: true)
  expect proposed.width() <= format.width()
  expect proposed.pack(values, rounding).0.unpack() == values
}
