// Times the package on ten million values.
import anyfloat { Format }
import random

const count = 10_000_000

fn time<R>(name: Str, work: fn() -> R fails anyfloat.NanAt) -> R {
  start = Clock.monotonic()
  result = work()
  ns = (Clock.monotonic() - start).float_seconds() * 1e9 / F64(count)
  Console.print("{name.pad_end(44)}{ns.to_fixed(1).pad_start(6)} ns a value")
  result
}

fn main() {
  var rng = random.new(1)
  values = List.filled_by(count, _ => rng.normal())
  for format in [anyfloat.e2m1, Format(4, 6), anyfloat.binary32, Format(10, 50)] {
    for rounding in [Round.half_even, Round.floor] {
      (packed, _) =
        time("pack {format.width()} bits, {rounding}", () => format.pack(values, rounding))
      unpacked = time("unpack", () => packed.unpack())
      if unpacked.size != count { panic("a value was lost") }
    }
  }
}
