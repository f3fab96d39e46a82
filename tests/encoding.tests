import anyfloat { Encoded, Format, binary16, e2m1, e4m3 }
import half { BF16, F16 }
import ./model

const infinity = F64.infinity()

fn rounded_each(values: [F64], rounding: Round) -> List<F64> {
  values.map(value => e2m1.round(value, rounding))
}

test "each rounding gives the values worked by hand" {
  // The format's values here are 2, 3, 4 and 6, and the codes of 2 and 4 are even.
  values = [2.4, 2.5, 2.6, 3.5, -2.4, -2.5, -3.5]
  expect rounded_each(values, :half_even) == [2.0, 2.0, 3.0, 4.0, -2.0, -2.0, -4.0]
  expect rounded_each(values, :half_up) == [2.0, 3.0, 3.0, 4.0, -2.0, -3.0, -4.0]
  expect rounded_each(values, :half_down) == [2.0, 2.0, 3.0, 3.0, -2.0, -2.0, -3.0]
  expect rounded_each(values, :up) == [3.0, 3.0, 3.0, 4.0, -3.0, -3.0, -4.0]
  expect rounded_each(values, :down) == [2.0, 2.0, 2.0, 3.0, -2.0, -2.0, -3.0]
  expect rounded_each(values, :ceiling) == [3.0, 3.0, 3.0, 4.0, -2.0, -2.0, -3.0]
  expect rounded_each(values, :floor) == [2.0, 2.0, 2.0, 3.0, -3.0, -3.0, -4.0]
}

test "a value overflows if it rounds to more than the largest" {
  expect binary16.encode(65519.9) == Encoded { code: 0x7bff, outcome: :rounded }
  expect binary16.encode(65520.0) == Encoded { code: 0x7c00, outcome: :overflowed }
  expect binary16.encode(65535.9, :down) == Encoded { code: 0x7bff, outcome: :rounded }
  expect binary16.encode(65536.0, :down) == Encoded { code: 0x7bff, outcome: :overflowed }
  expect binary16.round(-1e9, :ceiling) == -65504.0 and binary16.round(-1e9, :floor) == -infinity
}

test "an infinity is kept if the format has one, and otherwise the range ends at its largest" {
  rounding = each(Round.all)
  expect binary16.encode(-infinity, rounding) == Encoded { code: 0xfc00, outcome: :exact }
  expect e4m3.encode(each(1e9, infinity), rounding) == Encoded { code: 0x7e, outcome: :overflowed }
  expect e2m1.round(-infinity, rounding) == -6.0
}

test "a small value vanishes, and keeps its sign" {
  expect e2m1.encode(0.25) == Encoded { code: 0, outcome: :vanished }
  expect e2m1.encode(-5e-324) == Encoded { code: 8, outcome: :vanished }
  expect e2m1.encode(5e-324, :up) == Encoded { code: 1, outcome: :rounded }
  expect e2m1.encode(-0.0) == Encoded { code: 8, outcome: :exact }
}

test "without subnormals, a small value goes to 0 or to the smallest" {
  format = Format(2, 1, has_subnormals: false)
  expect format.round(0.375) == 0.0 and format.round(0.375, :half_up) == 0.75
  expect format.round(0.376) == 0.75 and format.round(0.74, :down) == 0.0
}

test "a negative value is outside an unsigned format's range" {
  format = Format(4, 3, is_signed: false)
  expect format.encode(each(-1e-300, -1.0, -infinity)) == Encoded { code: 0, outcome: :overflowed }
  expect format.encode(-0.0) == Encoded { code: 0, outcome: :exact }
}

test "a NaN is encoded if the format has one, and otherwise refused" {
  expect binary16.encode(F64.nan()) == Encoded { code: 0x7e00, outcome: :exact }
  expect e4m3.encode(F64.nan()).code == 0x7f
  expect e2m1.encode(F64.nan()) fails anyfloat.NoNan {}
  expect Format(4, 0).round(F64.nan()) fails anyfloat.NoNan {}
}

test "a NaN loses its sign and payload" {
  nan = F64.from_bits(each(0x7ff0_0000_0000_0001, 0xfff8_0000_0000_0000, u64.max_value()))
  expect anyfloat.binary64.encode(nan).code == 0x7ff8_0000_0000_0000
  expect anyfloat.binary32.encode(nan).code == 0x7fc0_0000
  expect Format(2, 1, is_signed: false).encode(nan) == Encoded { code: 0b11_1, outcome: :exact }
  expect e4m3.encode(nan).code == 0x7f
}

test "the standard formats encode as the processor and the standard library do" (_seed: u64) {
  x = model.any_value(binary16)
  expect binary16.encode(x).code == F16.from_f64(x).bits()
  y = model.any_value(anyfloat.bfloat16)
  expect anyfloat.bfloat16.encode(y).code == BF16.from_f64(y).bits()
  z = model.any_value(anyfloat.binary32)
  expect anyfloat.binary32.encode(z).code == F32(z).bits()
  expect anyfloat.binary64.encode(z) == Encoded { code: z.bits(), outcome: :exact }
}

test "encoding in any format agrees with the model" (rounding: Round, _seed: u64) {
  format = model.any_format()
  x = model.any_value(format)
  expect format.encode(x, rounding) == model.encode(format, x, rounding)
}

test "every finite code of the narrow formats survives decoding and encoding" {
  formats = model.formats_of(each(1..=6), [-1000, 0, 3, 1022, 1023])
  for format in formats + formats.map(format => format.with_plain_zeros()) {
    for code in 0..u64(1) << format.width() {
      x = format.decode(code)
      if not x.is_finite() { continue }
      for rounding in Round.all {
        expect format.encode(x, rounding) == Encoded { code, outcome: :exact }
      }
    }
  }
}

test "rounding keeps the order of two values" (rounding: Round, _seed: u64) {
  format = model.any_format()
  x = model.any_value(format)
  for y in [x.nextafter(0.0), model.any_value(format), infinity, -infinity] {
    expect format.round(min(x, y), rounding) <= format.round(max(x, y), rounding)
  }
}
