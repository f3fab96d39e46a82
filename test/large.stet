// Takes a large array through a proposal, packing and unpacking, in the built package.
import anyfloat { Tolerance }
import random

const count = 3_000_001

fn main() -> u8 {
  var rng = random.new(7)
  values = List.filled_by(count, _ => rng.normal() * 100.0)
  format = anyfloat.propose(values, Tolerance { relative: 1e-3 }, :floor)
  (packed, report) = format.pack(values, :floor)
  Console.print("{format}: {packed.bytes.size} bytes, {report}")
  if packed.bytes.size != (count * format.width() + 7) / 8 { return 1 }

  // The vector loops have to agree with the code for one value.
  var rounded = 0
  for i, stored in packed.unpack() {
    if stored != format.round(values[i], :floor) or packed.get(i) != stored { return 2 }
    if (stored - values[i]).abs() > 1e-3 * values[i].abs() { return 3 }
    rounded += Int(format.encode(values[i], :floor).outcome is :rounded)
  }

  if report.rounded == rounded { 0 } else { 4 }
}
