// Checks that the scripts in test/ share with each other and with tests/. A script can't use
// `expect` or a .tests file, so these fail with a Mismatch.
import anyfloat { Format, Report, Tolerance }

pub data Mismatch { what: Text }

pub Mismatch is Shown {
  fn text(self) -> Text { @what }
}

pub fn verify(is_right: Bool, what: Str) {
  if not is_right { fail Mismatch { what } }
}

// Checks `pack` and `unpack` against the calls for one value, and returns the report. A round trip
// would still pass if they shared a mistake, so this follows the layout one bit at a time.
pub fn check_packing(format: Format, values: [F64], rounding: Round) -> Report {
  encoded = values.map(value => format.encode(value, rounding))
  width = format.width()
  var bytes = List.filled((values.size * width + 7) / 8, u8(0))
  for bit in 0..values.size * width {
    bytes[bit / 8] |= u8((encoded[bit / width].code >> (bit % width)) & 1) << (bit % 8)
  }

  (packed, report) = format.pack(values, rounding)
  verify(packed.bytes == bytes, "the bytes are wrong")
  expected = Report {
    exact: encoded.count(one => one.outcome is :exact),
    rounded: encoded.count(one => one.outcome is :rounded),
    vanished: encoded.count(one => one.outcome is :vanished),
    overflowed: encoded.count(one => one.outcome is :overflowed),
  }

  verify(report == expected, "the report is {report}, not {expected}")

  unpacked = packed.unpack().map(x => x.bits())
  verify(unpacked == encoded.map(one => format.decode(one.code).bits()), "unpack and decode differ")
  verify(unpacked == values.map(x => format.round(x, rounding).bits()), "unpack and round differ")
  report
}

// Returns whether a number came back on the rounding's side. The package has its own two versions,
// which this checks, so it mustn't call either.
pub fn is_on_side(x: F64, stored: F64, rounding: Round) -> Bool {
  match rounding {
    :floor => stored <= x
    :ceiling => stored >= x
    :down => min(x, 0.0) <= stored <= max(x, 0.0)
    :up => x == 0.0 or if x > 0.0 { stored >= x } else { stored <= x }
    :half_even | :half_up | :half_down => true
  }
}

// Returns what `meets` should say of one value, from what `round` makes of it.
pub fn should_meet(format: Format, value: F64, tolerance: Tolerance, rounding: Round) -> Bool {
  if value.is_nan() and not format.has_nan() { return false }
  stored = format.round(value, rounding)
  tolerance.allows(value, stored) and (value.is_nan() or is_on_side(value, stored, rounding))
}
