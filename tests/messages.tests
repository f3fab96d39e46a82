import anyfloat { Format, Packed, e2m1 }

fn message_of<R, E: Shown>(call: fn() -> R fails E) -> Text {
  _ = call() catch e { return "{e}" }
  "it didn't fail"
}

test "an unsupported format says which number is wrong" {
  expect message_of(() => Format(12, 3)) == "a format needs 1 to 11 exponent bits, not 12"
  expect message_of(() => Format(4, -1)) == "a format needs 0 to 52 fraction bits, not -1"
  expect message_of(() => Format(4, 3, bias: 1024))
    == "with a bias of 1024, the format has exponents that an F64 doesn't"
  expect message_of(() => Format(2, 2, is_signed: false, offset: 1000.1))
    == "an offset of 1000.1 needs an unsigned format whose finite values are then all F64s, "
      + "and whole numbers of units below 2^53"
}

test "a NaN that's refused says where it is" {
  expect message_of(() => e2m1.encode(F64.nan())) == "the format can't hold a NaN"
  expect message_of(() => e2m1.pack([1.0, 2.0, F64.nan(), F64.nan()]))
    == "value 2 is a NaN, which the format can't hold"
}

test "bytes of the wrong size say how many there should be" {
  expect message_of(() => Packed(e2m1, 3, [0xd2])) == "the packed values should take 2 bytes, not 1"
}
