// Times the package on ten million values.
import anyfloat { Format, Tolerance }
import random

const count = 10_000_000

fn time<R>(name: Str, work: fn() -> R fails anyfloat.NanAt) -> R {
  start = Clock.monotonic()
  result = work()
  ns = (Clock.monotonic() - start).float_seconds() * 1e9 / F64(count)
  Console.print("{name.pad_end(44)}{ns.to_fixed(1).pad_start(6)} ns a value")
  result
}

fn main() {
  var rng = random.new(1)
  values = List.filled_by(count, _ => rng.normal())
  _ = time("copy, for comparison", () => values.map(x => -x))
  for format in [anyfloat.e2m1, Format(4, 6), anyfloat.binary32, Format(10, 50)] {
    for rounding in [Round.half_even, Round.floor] {
      (packed, _) =
        time("pack {format.width()} bits, {rounding}", () => format.pack(values, rounding))
      unpacked = time("unpack", () => packed.unpack())
      if unpacked.size != count { panic("a value was lost") }
    }
  }

  // Nine in ten of these vanish.
  tiny = values.map(x => x * 0.0006)
  _ = time("pack 8 bits, tiny values", () => anyfloat.e4m3.pack(tiny))
  _ = time("the same, with plain zeros", () => anyfloat.e4m3.with_plain_zeros().pack(tiny))

  times = values.map(x => 1.8e9 + 1e4 * x.abs())
  from_offset = Format(1, 16, bias: -14, is_signed: false, specials: :finite, offset: 1.8e9)
  (packed, _) = time("pack 17 bits, from an offset", () => from_offset.pack(times))
  if time("unpack", () => packed.unpack()).size != count { panic("a value was lost") }

  for tolerance in [Tolerance { absolute: 1e-2 }, Tolerance { relative: 1e-3 }, Tolerance {}] {
    time_proposal("10 values", values[..10], tolerance)
    time_proposal("all values", values, tolerance)
    time_proposal("all values, sorted", values.sorted_by(x => x), tolerance)
    time_proposal("an offset, 10 values", times[..10], tolerance, may_use_offset: true)
    time_proposal("an offset, all values", times, tolerance, may_use_offset: true)
    time_proposal("an offset, sorted", times.sorted_by(x => x), tolerance, may_use_offset: true)
  }
}

fn time_proposal(name: Str, values: [F64], tolerance: Tolerance, may_use_offset: Bool = false) {
  start = Clock.monotonic()
  format = anyfloat.propose(values, tolerance, may_use_offset: may_use_offset)
  ms = (Clock.monotonic() - start).float_seconds() * 1e3
  Console.print("{"propose for {name}".pad_end(44)}{ms.to_fixed(1).pad_start(6)} ms: {format}")
}
