// Packs ten million values, of which nine in ten vanish, with and without plain zeros, in the built
// package. bench/main.stet times the same calls.
import anyfloat { e4m3 }
import random
import ./helpers/checks { verify }

const count = 10_000_000

fn main() {
  var rng = random.new(3)
  values = List.filled_by(count, _ => rng.normal() * 0.0006)
  (signed, signed_report) = e4m3.pack(values)
  (plain, report) = e4m3.with_plain_zeros().pack(values)
  Console.print("{plain.format}: {plain.bytes.size} bytes, {report}")
  verify(report == signed_report, "the report should be {signed_report}")

  // Each code is a byte, and minus zero's is 0x80.
  verify(signed.bytes.count(byte => byte == 0x80) >= count / 3, "the data makes few minus zeros")
  expected = signed.bytes.map(byte => if byte == 0x80 { u8(0) } else { byte })
  verify(plain.bytes == expected, "plain zeros should change each minus zero, and nothing else")
  zeros = plain.unpack().count(value => value.bits() == 0)
  verify(zeros == report.vanished, "{zeros} values came back as 0.0, and not those that vanished")
}
