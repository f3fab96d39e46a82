import anyfloat { Format, Packed, Tolerance }

const readings: List<F64> = [21.37, 19.02, -3.5, 0.004, 250.0]

test "README.md's main example gives what its comments say" {
  format = anyfloat.propose(readings, Tolerance { relative: 0.001 })
  expect "{format}" == "signed e4m9, bias 7, IEEE specials, subnormals" and format.width() == 14

  (packed, report) = format.pack(readings)
  expect packed.bytes.size == 9 and "{report}" == "2 exact, 3 rounded, 0 vanished, 0 overflowed"

  stored = Packed(format, readings.size, packed.bytes).unpack()
  expect "{stored}" == "[21.375, 19.03125, -3.5, 0.003997802734375, 250]"
  for i, reading in readings { expect (stored[i] - reading).abs() <= 0.001 * reading.abs() }
}

test "README.md's example of choosing a format gives what its comments say" {
  (packed, report) = Format(4, 3).pack(readings)
  expect "{packed.unpack()}" == "[22, 20, -3.5, 0.00390625, Infinity]"
  expect "{report}" == "1 exact, 3 rounded, 0 vanished, 1 overflowed"
}

test "README.md's example of offsets gives what its comments say" {
  times = List.filled_by(256, i => 1.8e9 + F64(i))
  expect anyfloat.propose(times, Tolerance {}).width() == 31
  format = anyfloat.propose(times, Tolerance {}, may_use_offset: true)
  expect "{format}" == "unsigned e1m7, bias -6, finite only, subnormals, offset 1800000000"

  by_hand = Format(2, 2, is_signed: false, offset: -1000.0)
  expect "{by_hand.round(-1001.1, :floor)}" == "-1001.25"
}

test "README.md's example of plain zeros gives what it says, and its advice on -0.0 works" {
  format = anyfloat.e4m3.with_plain_zeros()
  expect "{format}" == "signed e4m3, bias 7, NaN only, subnormals, plain zeros"
  values = [-0.0001, 0.0001, -1.0]
  expect "{format.pack(values).0.bytes[0]}" == "0" and anyfloat.e4m3.pack(values).0.bytes[0] == 128

  unpacked = anyfloat.e4m3.pack(values).0.unpack()
  expect format.pack(unpacked).0.bytes == [128, 0, 184]
  expect format.pack(unpacked.map(value => value + 0.0)).0.bytes == [0, 0, 184]
}
