// Formats that start at an offset.
import anyfloat { Encoded, Format, Packed }
import ./model

const infinity = F64.infinity()

// With no offset, this has 0 to 2 in units of 0.25, and then 2.5, 3, 3.5, infinity and three NaNs.
fn e2m2(offset: F64) -> Format { Format(2, 2, bias: 1, is_signed: false, offset: offset) }

test "an offset can be read back, and is printed last" {
  expect e2m2(1000.0).offset() == 1000.0 and e2m2(1000.0).width() == 4
  expect "{e2m2(1000.0)}" == "unsigned e2m2, bias 1, IEEE specials, subnormals, offset 1000"
  expect "{e2m2(-0.25)}" == "unsigned e2m2, bias 1, IEEE specials, subnormals, offset -0.25"
}

test "an offset of 0 or -0 is none" {
  zero = each(0.0, -0.0)
  expect e2m2(zero) == Format(2, 2, is_signed: false) and e2m2(zero).offset().bits() == 0
  expect "{e2m2(zero)}" == "unsigned e2m2, bias 1, IEEE specials, subnormals"
  expect Format(11, 52, offset: zero) == anyfloat.binary64
}

test "formats with different offsets are unequal, even as keys" {
  expect e2m2(1000.0) == e2m2(1000.0) and e2m2(1000.0) != e2m2(each(0.0, -1000.0, 1000.25))
  expect Set.of([e2m2(0.0), e2m2(-0.0), e2m2(1.0), e2m2(-1.0), e2m2(1.0)]).size == 3
}

test "an offset has to be finite, and a whole number of units" {
  offset = each(1000.1, 1000.125, 0.125, 5e-324, F64.nan(), infinity, -infinity)
  _ = e2m2(offset) catch :offset(named) {
    expect named.bits() == offset.bits()
    return
  }

  expect false
}

test "without subnormals, a unit is half as large" {
  expect Format(2, 2, is_signed: false, has_subnormals: false, offset: 1000.125).offset()
    == 1000.125
}

test "an offset has to leave every value under 2^53 units, and in an F64's range" {
  sign = each(1.0, -1.0)
  limit = (1.0).ldexp(51)
  expect e2m2(sign * (limit - 3.5)) fails :offset(_)
  expect e2m2(sign * (limit - 3.75)).largest() == sign * (limit - 0.25)

  // This has 0 to 3 units, and 8 units would be 2^1024.
  unit = sign * (1.0).ldexp(1021)
  expect Format(1, 2, bias: -1022, is_signed: false, offset: 4.0 * unit).largest() == 7.0 * unit
  expect Format(1, 2, bias: -1022, is_signed: false, offset: 5.0 * unit) fails :offset(_)
}

test "an offset needs an unsigned format, and any other fault comes first" {
  expect Format(2, 2, offset: 1000.0) fails :offset(_)
  expect Format(12, 2, offset: 0.1) fails :exponent_bits(12)
  expect Format(2, 53, offset: 0.1) fails :fraction_bits(53)
  expect Format(2, 2, bias: 1024, offset: F64.nan()) fails :bias(1024)
}

test "an offset is accepted just when the model says" (_seed: u64) {
  (format, offset) = model.any_format_and_offset()
  if offset == 0.0 or model.accepts(format, offset) {
    expect model.with_offset(format, offset).offset() == offset
  } else {
    expect model.with_offset(format, offset) fails :offset(_)
  }
}

test "values start at the offset, and run away from 0" {
  sign = each(1.0, -1.0)
  format = e2m2(sign * 1000.0)
  expect List.filled_by(9, code => sign * format.decode(u64(code)))
    == [1000.0, 1000.25, 1000.5, 1000.75, 1001.0, 1001.25, 1001.5, 1001.75, 1002.0]
  expect List.filled_by(4, code => sign * format.decode(9 + u64(code)))
    == [1002.5, 1003.0, 1003.5, infinity]
  expect format.decode(each(13, 14, 15)).is_nan()
  expect format.smallest() == sign * 1000.0 and format.largest() == sign * 1003.5
}

test "the offset can be the only finite value" {
  format = Format(1, 0, is_signed: false, offset: -6.0)
  expect format.smallest() == -6.0 and format.largest() == -6.0 and format.decode(1) == -infinity
}

test "with any offset, decoding agrees with the model" (_seed: u64) {
  format = model.any_format_with_offset()
  code = model.any_code(format)
  expect model.exact(format.decode(code)) == model.value_from_offset(format, code)
}

test "packing from an offset gives the bytes and the report worked by hand" {
  format = e2m2(1000.0)
  (packed, report) = format.pack([1000.0, 1000.1, 1001.3, 1003.75, 999.99, F64.nan()])
  expect packed.bytes == [0x00, 0xc5, 0xe0]
  expect "{report}" == "2 exact, 2 rounded, 0 vanished, 2 overflowed"
  expect "{packed.unpack()}" == "[1000, 1000, 1001.25, Infinity, 1000, NaN]"
  expect Packed(format, 6, [0x00, 0xc5, 0xe0]).get(2) == 1001.25
}

test "a tie goes to the even pattern, whatever the offset" {
  format = e2m2(1000.25)
  expect format.round(1000.375) == 1000.25 and format.round(1000.625) == 1000.75
  expect format.round((1000.375).nextafter(infinity)) == 1000.5
}

test "with a negative offset, each rounding goes by the real value" {
  format = e2m2(-1000.0)
  expect format.round(-1001.1, each(:floor, :up)) == -1001.25
  expect format.round(-1001.1, each(:ceiling, :down)) == -1001.0
  expect format.round(-1001.125, :half_up) == -1001.25
  expect format.round(-1001.125, :half_down) == -1001.0
  expect format.encode(-2000.0, :floor) == Encoded { code: 12, outcome: :overflowed }
  expect format.encode(-2000.0, :ceiling) == Encoded { code: 11, outcome: :overflowed }
  expect format.round(-2000.0, :floor) == -infinity and format.round(-2000.0, :ceiling) == -1003.5
}

test "a value that's short of the offset overflows to it" {
  (sign, rounding) = (each(1.0, -1.0), each(Round.all))
  format = e2m2(sign * 1000.0)
  for short in [(1000.0).nextafter(0.0), 999.0, 0.0, -0.0, -1001.0, -infinity] {
    expect format.encode(sign * short, rounding) == Encoded { code: 0, outcome: :overflowed }
  }

  expect format.encode(sign * infinity, rounding) == Encoded { code: 12, outcome: :exact }
}

test "with an offset, a missing infinity or NaN is treated as without one" {
  format = Format(2, 2, is_signed: false, specials: :finite, offset: -1000.0)
  expect format.encode(-infinity) == Encoded { code: 15, outcome: :overflowed }
  expect format.pack([-1000.0, F64.nan()]) fails anyfloat.NanAt { index: 1 }
}

test "a value beyond 2^53 units can still be rounded into the range" {
  // The units are 1, and the values are the offset and the powers of two from 1 to 2^30 past it.
  limit = (1.0).ldexp(53)
  gap = (1.0).ldexp(30)
  format = Format(5, 0, bias: 1, is_signed: false, specials: :finite, offset: limit - gap - 1.0)
  expect format.largest() == limit - 1.0
  expect format.encode(limit + gap / 2.0 - 2.0) == Encoded { code: 31, outcome: :rounded }
  expect format.encode(limit + gap / 2.0) == Encoded { code: 31, outcome: :overflowed }
  expect format.encode(limit + gap - 2.0, :down) == Encoded { code: 31, outcome: :rounded }
  expect format.encode(limit + gap, :down) == Encoded { code: 31, outcome: :overflowed }
}

test "with any offset, encoding agrees with the model" (rounding: Round, _seed: u64) {
  format = model.any_format_with_offset()
  for _ in 0..8 {
    x = model.any_value(format)
    expect format.encode(x, rounding) == model.encode(format, x, rounding)
  }
}

test "with any offset, a finite code survives, and order is kept" (rounding: Round, _seed: u64) {
  format = model.any_format_with_offset()
  code = model.any_code(format)
  expect format.encode(format.decode(code), rounding) == Encoded { code, outcome: :exact }

  x = model.any_value(format)
  for y in [x.nextafter(0.0), model.any_value(format), 0.0, infinity, -infinity] {
    expect format.round(min(x, y), rounding) <= format.round(max(x, y), rounding)
  }
}
