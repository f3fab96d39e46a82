// Packs ten million values, of which nine in ten vanish, with and without plain zeros, in the built
// package. bench/main.stet times the same calls.
import anyfloat { e4m3 }
import random

const count = 10_000_000

fn main() -> u8 {
  var rng = random.new(3)
  values = List.filled_by(count, _ => rng.normal() * 0.0006)
  (signed, signed_report) = e4m3.pack(values)
  (plain, report) = e4m3.with_plain_zeros().pack(values)
  Console.print("{plain.format}: {plain.bytes.size} bytes, {report}")
  if report != signed_report { return 1 }

  // Each code is a byte, and minus zero's is 0x80.
  if signed.bytes.count(byte => byte == 0x80) < count / 3 { return 2 }
  if plain.bytes != signed.bytes.map(byte => if byte == 0x80 { u8(0) } else { byte }) { return 3 }
  if plain.unpack().count(value => value.bits() == 0) == report.vanished { 0 } else { 4 }
}
