import anyfloat { Format, Packed, Tolerance }

test "the example in README.md gives what its comments say" {
  readings = [21.37, 19.02, -3.5, 0.004, 250.0]
  (bytewide, report) = Format(4, 3).pack(readings)
  expect "{bytewide.unpack()}" == "[22, 20, -3.5, 0.00390625, Infinity]"
  expect "{report}" == "1 exact, 3 rounded, 0 vanished, 1 overflowed"

  format = anyfloat.propose(readings, Tolerance { relative: 0.001 })
  expect "{format}" == "signed e4m9, bias 7, IEEE specials, subnormals"
  (packed, _) = format.pack(readings)
  for i, stored in Packed(format, readings.size, packed.bytes).unpack() {
    expect (stored - readings[i]).abs() <= 0.001 * readings[i].abs()
  }
}
