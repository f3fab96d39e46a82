import anyfloat { Format }

test "a format is like IEEE 754's unless it says otherwise" {
  expect Format(5, 10) == anyfloat.binary16
  expect "{Format(5, 10)}" == "signed e5m10, bias 15, IEEE specials, subnormals"
  expect Format(11, 52).width() == 64
}

test "a format keeps every option that it's given" {
  format = Format(3, 2, bias: -4, is_signed: false, specials: :finite, has_subnormals: false)
  expect "{format}" == "unsigned e3m2, bias -4, finite only, no subnormals"
  expect format.width() == 5
}

test "a format can be rebuilt from its eight settings" {
  moved = Format(2, 2, 1, false, :finite, has_subnormals: false, offset: -1000.125)
  expect "{moved}" == "unsigned e2m2, bias 1, finite only, no subnormals, offset -1000.125"

  format = each(anyfloat.e4m3.with_plain_zeros(), moved)
  expect format == Format(
    format.exponent_bits,
    format.fraction_bits,
    format.bias,
    format.is_signed,
    format.specials,
    format.has_subnormals,
    format.offset(),
    format.has_plain_zeros,
  )
}

test "a width that's out of range is refused" {
  exponent_bits = each(Int.min_value(), 0, 12, Int.max_value())
  expect Format(exponent_bits, 3) fails :exponent_bits(_)
  expect Format(4, each(-1, 53)) fails :fraction_bits(_)
}

test "the exponents have to be among an F64's" {
  expect Format(4, 3, bias: 1023).bias == 1023
  expect Format(4, 3, bias: 1024) fails :bias(1024)
  expect Format(4, 3, bias: 1022, has_subnormals: false).bias == 1022
  expect Format(4, 3, bias: 1023, has_subnormals: false) fails :bias(1023)
  expect Format(4, 3, bias: -1009).bias == -1009
  expect Format(4, 3, bias: -1010) fails :bias(-1010)
  expect Format(4, 3, bias: -1009, specials: :finite) fails :bias(-1009)
  expect Format(11, 3, specials: :finite) fails :bias(1023)
  expect Format(4, 3, bias: each(Int.min_value(), Int.max_value())) fails :bias(_)
}

test "an exponent field that only holds 0 or NaN doesn't count against the range" {
  // With no fraction bits, 0 has the lowest field to itself, and NaN has the highest.
  (low, high) = ((1.0).ldexp(-1022), (1.0).ldexp(1023))
  format = Format(11, 0, specials: each(:ieee, :nan_only), has_subnormals: each(true, false))
  expect format.smallest() == low and format.largest() == high

  expect Format(4, 0, bias: -1009, specials: :nan_only).largest() == high
  expect Format(4, 0, bias: -1010, specials: :nan_only) fails :bias(-1010)
  expect Format(4, 0, bias: 1023, has_subnormals: false).smallest() == low
  expect Format(4, 0, bias: 1024, has_subnormals: false) fails :bias(1024)
}

test "a NaN needs a code of its own" {
  expect Format(4, 1).has_nan() and not Format(4, 0).has_nan()
  expect Format(4, 0, specials: :nan_only).has_nan()
  expect not anyfloat.e2m1.has_nan() and not anyfloat.e4m3.has_infinity()
}

test "the ready-made formats are the standard ones" {
  expect "{anyfloat.binary64}" == "signed e11m52, bias 1023, IEEE specials, subnormals"
  expect "{anyfloat.binary32}" == "signed e8m23, bias 127, IEEE specials, subnormals"
  expect "{anyfloat.binary16}" == "signed e5m10, bias 15, IEEE specials, subnormals"
  expect "{anyfloat.bfloat16}" == "signed e8m7, bias 127, IEEE specials, subnormals"
  expect "{anyfloat.e5m2}" == "signed e5m2, bias 15, IEEE specials, subnormals"
  expect "{anyfloat.e4m3}" == "signed e4m3, bias 7, NaN only, subnormals"
  expect "{anyfloat.e2m1}" == "signed e2m1, bias 1, finite only, subnormals"
}
