import anyfloat { Format }
import half { BF16, F16 }
import ./model

test "the 4-bit format decodes to the values worked by hand" {
  values = List.filled_by(8, code => anyfloat.e2m1.decode(u64(code)))
  expect values == [0.0, 0.5, 1.0, 1.5, 2.0, 3.0, 4.0, 6.0]
  expect anyfloat.e2m1.decode(0b1_11_1) == -6.0
  expect anyfloat.e2m1.decode(0b1_00_0).bits() == (-0.0).bits()
}

test "without subnormals, the lowest exponent is a normal one" {
  format = Format(2, 1, is_signed: false, specials: :finite, has_subnormals: false)
  values = List.filled_by(8, code => format.decode(u64(code)))
  expect values == [0.0, 0.75, 1.0, 1.5, 2.0, 3.0, 4.0, 6.0]
}

test "the standard formats have the right largest and smallest values" {
  expect anyfloat.e4m3.largest() == 448.0 and anyfloat.e4m3.smallest() == 1.0 / 512.0
  expect anyfloat.e5m2.largest() == 57344.0 and anyfloat.binary16.largest() == 65504.0
  expect anyfloat.binary64.largest() == F64.max_value() and anyfloat.binary64.smallest() == 5e-324
  expect Format(1, 0).largest() == 0.0 and Format(1, 0).smallest() is none
}

test "the codes that are set aside decode to infinities and NaNs" {
  expect anyfloat.e5m2.decode(0x7c) == F64.infinity()
  expect anyfloat.e5m2.decode(0xfc) == -F64.infinity()
  expect anyfloat.e5m2.decode(each(0x7d, 0x7f, 0xfe)).is_nan()
  expect anyfloat.e4m3.decode(each(0x7f, 0xff)).is_nan()
}

test "a code has to fit the width" {
  expect anyfloat.e2m1.has_code(15) and not anyfloat.e2m1.has_code(16)
  expect anyfloat.binary64.has_code(u64.max_value())
}

test "every 16-bit code decodes as in the standard library" {
  for code in 0..1 << 16 {
    expect anyfloat.binary16.decode(u64(code)).bits()
      == F64(F16.from_bits(u16(code)).to_f32()).bits()
    expect anyfloat.bfloat16.decode(u64(code)).bits()
      == F64(BF16.from_bits(u16(code)).to_f32()).bits()
  }
}

test "32 and 64 bits decode as the processor reads them" (narrow: u32, wide: u64) {
  expect anyfloat.binary32.decode(narrow).bits() == F64(F32.from_bits(narrow)).bits()
  expect anyfloat.binary64.decode(wide).bits() == F64.from_bits(wide).bits()
}

test "decoding in any format agrees with the model" (is_negative: Bool, _seed: u64) {
  format = model.any_format()
  code = model.any_code(format)
  expected = model.value(format, code)
  if is_negative and format.is_signed {
    expect model.exact(format.decode(model.sign_bit(format) + code)) == expected.neg()
  } else {
    expect model.exact(format.decode(code)) == expected
  }
}
