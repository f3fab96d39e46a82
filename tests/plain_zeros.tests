// Formats that store a zero without a sign.
import anyfloat { Encoded, Format, Packed, Report, Tolerance, e2m1, e4m3, propose }
import ./model

const infinity = F64.infinity()
const plain_e4m3: Format = e4m3.with_plain_zeros()

// Unlike the values, these tell the two zeros apart, and are equal for a NaN.
fn bits_of(values: [F64]) -> List<u64> { values.map(value => value.bits()) }

test "plain zeros can be read back, and are printed last" {
  expect plain_e4m3.has_plain_zeros and plain_e4m3.width() == 8
  expect "{plain_e4m3}" == "signed e4m3, bias 7, NaN only, subnormals, plain zeros"
  expect not e4m3.has_plain_zeros and not Format(4, 3).has_plain_zeros
}

test "plain zeros make a signed format unequal, however they're asked for" {
  by_hand = Format(4, 3, specials: :nan_only, has_plain_zeros: true)
  expect plain_e4m3 != e4m3 and plain_e4m3 == by_hand
  expect plain_e4m3.with_plain_zeros() == plain_e4m3
  expect Set.of([e4m3, plain_e4m3, by_hand]).size == 2
}

test "asking for plain zeros leaves an unsigned format as it is" {
  (offset, ending) = each((0.0, ""), (-1000.0, ", offset -1000"))
  format = Format(2, 2, is_signed: false, offset: offset)
  by_hand = Format(2, 2, is_signed: false, offset: offset, has_plain_zeros: true)
  for asked in [format.with_plain_zeros(), by_hand] {
    expect asked == format and not asked.has_plain_zeros
    expect "{asked}" == "unsigned e2m2, bias 1, IEEE specials, subnormals{ending}"
  }
}

test "a signed format with plain zeros is still refused an offset" {
  expect Format(2, 2, offset: 1000.0, has_plain_zeros: true) fails :offset(_)
}

test "with plain zeros, a value that vanishes is packed as all zeros, and the report is the same" {
  values = [-0.0001, 0.0001, 0.0, -1.0, -0.002, F64.nan()]
  (packed, report) = plain_e4m3.pack(values)
  expect packed.bytes == [0x00, 0x00, 0x00, 0xb8, 0x81, 0x7f]
  expect report == Report { exact: 3, rounded: 1, vanished: 2 }
  expect bits_of(packed.unpack()) == bits_of([0.0, 0.0, 0.0, -1.0, -0.001953125, F64.nan()])

  (signed, signed_report) = e4m3.pack(values)
  expect signed.bytes == [0x80, 0x00, 0x00, 0xb8, 0x81, 0x7f] and signed_report == report
}

test "with plain zeros, one value is encoded as all zeros in each rounding that makes it vanish" {
  rounding = each(Round.all)
  (rounded, vanished) =
    (Encoded { code: 0x81, outcome: :rounded }, Encoded { code: 0, outcome: :vanished })
  expect plain_e4m3.encode(-0.0001, rounding)
    == if rounding is :floor | :up { rounded } else { vanished }
  expect plain_e4m3.encode(-0.0009765625, rounding)
    == if rounding is :floor | :up | :half_up { rounded } else { vanished }
  expect plain_e4m3.round(-0.0001, rounding).bits()
    == if rounding is :floor | :up { (-0.001953125).bits() } else { 0 }
}

test "with plain zeros, values that vanish lose their signs where codes share a byte" {
  values = [-0.2, -0.25, -0.3, 0.2, -7.0, -infinity]
  (packed, report) = e2m1.with_plain_zeros().pack(values)
  expect packed.bytes == [0x00, 0x09, 0xff]
  expect report == Report { rounded: 1, vanished: 3, overflowed: 2 }
  expect e2m1.pack(values).0.bytes == [0x88, 0x09, 0xff]
}

test "with plain zeros and no subnormals, a value that vanishes in the gap loses its sign" {
  format = Format(2, 1, bias: 1, has_subnormals: false, has_plain_zeros: true)
  expect format.encode(-0.375).code == 0
  expect format.encode(-0.376).code == 9 and format.decode(9) == -0.75
}

test "with plain zeros, a value that overflows to a largest value of 0 loses its sign" {
  format = Format(1, 0, bias: 0, has_plain_zeros: true)
  expect format.encode(-5.0, :down) == Encoded { code: 0, outcome: :overflowed }
  expect format.encode(-5.0) == Encoded { code: 3, outcome: :overflowed }
  expect format.decode(3) == -infinity

  no_infinity = Format(1, 0, specials: :nan_only, has_plain_zeros: true)
  expect no_infinity.encode(-infinity, each(Round.all)) == Encoded { code: 0, outcome: :overflowed }
}

test "with plain zeros, -0.0 keeps its sign, so that its code survives decoding and encoding" {
  rounding = each(Round.all)
  expect plain_e4m3.decode(0x80).bits() == (-0.0).bits()
  expect plain_e4m3.encode(-0.0, rounding) == Encoded { code: 0x80, outcome: :exact }
  expect plain_e4m3.pack([-0.0, 0.0], rounding).0.bytes == [0x80, 0x00]
}

test "a mask makes -0.0 of a negative value, and adding 0.0 takes the sign off" {
  masked = [-2.0, 3.0, -0.5].map(value => value * 0.0)
  (packed, report) = plain_e4m3.pack(masked)
  expect packed.bytes == [128, 0, 128] and report == Report { exact: 3 }
  expect plain_e4m3.pack(masked.map(value => value + 0.0)).0.bytes == [0, 0, 0]
}

test "a proposal has no plain zeros, and still meets the tolerance with them" {
  (values, tolerance) = ([-0.0004, 0.5, -0.25], Tolerance { absolute: 0.001 })
  format = propose(values, tolerance)
  expect "{format}" == "signed e1m1, bias 2, NaN only, subnormals"
  expect format.pack(values).0.bytes == [0x54, 0x01]
  expect format.with_plain_zeros().meets(values, tolerance)
  expect format.with_plain_zeros().pack(values).0.bytes == [0x50, 0x01]
}

test "any bytes are read alike with and without plain zeros" {
  bytes = List.filled_by(256, byte => u8(byte))
  expect bits_of(Packed(plain_e4m3, 256, bytes).unpack())
    == bits_of(Packed(e4m3, 256, bytes).unpack())
}

test "any format with plain zeros agrees with the model" (rounding: Round, _seed: u64) {
  format = model.any_format().with_plain_zeros()
  values = List.filled_by(8, _ => model.any_value(format)) + [-5e-324, -0.0]
  expected = values.map(x => model.encode(format, x, rounding))
  expect values.map(x => format.encode(x, rounding)) == expected
  expect bits_of(format.pack(values, rounding).0.unpack())
    == bits_of(expected.map(encoded => format.decode(encoded.code)))
}

test "plain zeros change no report" (rounding: Round, _seed: u64) {
  format = model.any_format()
  values = List.filled_by(8, _ => model.any_value(format)) + [-5e-324, -0.0, -infinity]
  expect format.with_plain_zeros().pack(values, rounding).1 == format.pack(values, rounding).1
}
