// Takes a day of ten million timestamps through a proposal that may use an offset, packing and
// unpacking, in the built package. bench/main.stet times the same calls.
import anyfloat { Tolerance }
import ./helpers/checks { verify }

const count = 10_000_000

fn main() {
  times = List.filled_by(count, i => 1.8e9 + F64(i) * 86_400.0 / F64(count))
  format = anyfloat.propose(times, Tolerance { absolute: 0.5 }, may_use_offset: true)
  (packed, report) = format.pack(times)
  Console.print("{format}: {packed.bytes.size} bytes, {report}")
  verify(format.width() == 17 and format.offset() == 1.8e9, "it should be 17 bits from 1.8e9")

  // The format's values are the whole seconds, so this shares no code with the package.
  seconds = times.map(time => time.round_half_even())
  verify(packed.unpack() == seconds, "a time didn't come back as its nearest second")
  exact = times.count(time => time == time.floor())
  expected = anyfloat.Report { exact, rounded: count - exact }
  verify(report == expected, "the report should be {expected}")
}
