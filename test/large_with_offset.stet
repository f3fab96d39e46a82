// Takes a day of ten million timestamps through a proposal that may use an offset, packing and
// unpacking, in the built package. bench/main.stet times the same calls.
import anyfloat { Tolerance }

const count = 10_000_000

fn main() -> u8 {
  times = List.filled_by(count, i => 1.8e9 + F64(i) * 86_400.0 / F64(count))
  format = anyfloat.propose(times, Tolerance { absolute: 0.5 }, may_use_offset: true)
  (packed, report) = format.pack(times)
  Console.print("{format}: {packed.bytes.size} bytes, {report}")
  if format.width() != 17 or format.offset() != 1.8e9 { return 1 }

  // The format's values are the whole seconds, so this shares no code with the package.
  if packed.unpack() != times.map(time => time.round_half_even()) { return 2 }
  exact = times.count(time => time == time.floor())
  if report == anyfloat.Report { exact, rounded: count - exact } { 0 } else { 3 }
}
