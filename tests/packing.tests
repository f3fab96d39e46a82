import anyfloat { Format, Packed, Report, e2m1 }
import ../test/helpers/checks { check_packing }
import ./model

test "packing lays out the bits as worked by hand" {
  // The codes are 0_01_10, 1_10_01 and 0_00_01.
  (packed, _) = Format(2, 2).pack([1.5, -2.5, 0.25])
  expect packed.bytes == [0b001_00110, 0b0_00001_11]
  expect packed.unpack() == [1.5, -2.5, 0.25]
}

test "16 and 64 bits come out as little-endian IEEE 754" {
  expect anyfloat.binary16.pack([1.0, -2.0]).0.bytes == [0x00, 0x3c, 0x00, 0xc0]
  expect anyfloat.binary64.pack([-0.1]).0.bytes == (-0.1).bits().le_bytes()
}

test "an empty array takes no bytes" {
  (packed, report) = e2m1.pack([])
  expect packed.bytes.is_empty() and packed.unpack().is_empty() and report == Report {}
}

test "the packed size is the fewest bytes that have room" {
  format = Format(3, 3)
  expect format.width() == 7
  expect [0, 1, 8, 9].map(count => format.packed_size(count)) == [0, 1, 7, 8]
}

test "the report counts each value once" {
  (packed, report) = e2m1.pack([1.0, 0.0, 1.1, 2.9, 6.5, 0.1, 100.0, -F64.infinity()])
  expect packed.unpack() == [1.0, 0.0, 1.0, 3.0, 6.0, 0.0, 6.0, -6.0]
  expect "{report}" == "2 exact, 3 rounded, 1 vanished, 2 overflowed"
}

test "a report's total adds up all four outcomes" {
  (_, report) = e2m1.pack([1.0, 1.1, 0.1, 100.0])
  expect report == Report { exact: 1, rounded: 1, vanished: 1, overflowed: 1 }
  expect report.total() == 4
}

test "pack keeps a NaN, or refuses it by its index" {
  at = each(0, 1, 255, 256, 700)
  values = List.filled_by(702, index => if index >= at { F64.nan() } else { 1.0 })
  expect e2m1.pack(values) fails anyfloat.NanAt { index: at }
  (packed, report) = anyfloat.e4m3.pack(values)
  expect packed.unpack().count(x => x.is_nan()) == 702 - at and report == Report { exact: 702 }
}

test "one value can be read by itself" {
  (packed, _) = e2m1.pack([1.0, -3.0, 0.5])
  expect packed.get(1) == -3.0 and packed.get(2) == 0.5
  expect packed.get(each(-1, 3, Int.max_value())) is none
}

test "bytes are taken back only if their size is right" {
  expect Packed(e2m1, 3, [0xd2, 0x01]).unpack() == [1.0, -3.0, 0.5]
  expect Packed(e2m1, 3, [0xd2]) fails anyfloat.WrongSize { expected: 2, found: 1 }
  expect Packed(e2m1, 2, [0xd2, 0x01]) fails anyfloat.WrongSize { expected: 1, found: 2 }
  expect Packed(anyfloat.binary64, 1 << 56, []) fails anyfloat.WrongSize { .. }
}

test "the padding of bytes that are taken back isn't looked at" {
  packed = Packed(e2m1, 3, [0xd2, 0xf1])
  expect packed.unpack() == [1.0, -3.0, 0.5] and packed.get(2) == 0.5 and packed.get(3) is none
}

test "packing in any format, with or without an offset, matches a bit-by-bit packer" (
  rounding: Round,
  count: u8,
  others: List<F64>,
) {
  for format in [model.any_format(), model.any_format_with_offset()] {
    hard = List.filled_by(count % 40, _ => model.any_value(format))
    values = hard + others.filter(x => format.has_nan() or not x.is_nan())
    expect check_packing(format, values, rounding) succeeds
  }
}

test "packing a long array, at every width, matches a bit-by-bit packer" {
  width = each(1..=64)
  is_signed = width % 2 == 0
  exponent_bits = max(width - 52 - Int(is_signed), min(width - Int(is_signed), 3))
  format = Format(exponent_bits, width - Int(is_signed) - exponent_bits, is_signed: is_signed)
  values = List.filled_by(500 + width, i => F64(i).tan())
  expect check_packing(format, values, :half_even) succeeds
}
