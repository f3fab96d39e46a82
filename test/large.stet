// Takes a large array through a proposal, packing and unpacking, in the built package.
import anyfloat { Tolerance }
import random
import ./helpers/checks { verify }

const count = 3_000_001

fn main() {
  var rng = random.new(7)
  values = List.filled_by(count, _ => rng.normal() * 100.0)
  format = anyfloat.propose(values, Tolerance { relative: 1e-3 }, :floor)
  (packed, report) = format.pack(values, :floor)
  Console.print("{format}: {packed.bytes.size} bytes, {report}")
  verify(packed.bytes.size == (count * format.width() + 7) / 8, "the packed size is wrong")

  // The vector loops have to agree with the code for one value.
  var rounded = 0
  for i, stored in packed.unpack() {
    verify(stored == format.round(values[i], :floor), "unpack and round disagree")
    verify(packed.get(i) == stored, "unpack and get disagree")
    verify((stored - values[i]).abs() <= 1e-3 * values[i].abs(), "a value is outside the margin")
    rounded += Int(format.encode(values[i], :floor).outcome is :rounded)
  }

  verify(report.rounded == rounded, "the report should have {rounded} rounded")
}
