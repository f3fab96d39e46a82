// Stores a day of air pressure readings: first in some well-known formats, and then in the
// narrowest one that keeps them to within a tenth of a hectopascal.
import anyfloat { Format, Packed, Tolerance }

fn show(format: Format, readings: [F64]) {
  (packed, report) = format.pack(readings)
  var worst = 0.0
  for i, stored in packed.unpack() { worst = max(worst, (stored - readings[i]).abs()) }

  Console.print("{format.width()} bits: {format}")
  Console.print("  {packed.bytes.size} bytes, and off by up to {worst.to_fixed(3)}")
  Console.print("  {report}")
}

fn main() {
  readings = List.filled_by(24 * 60, minute => 1000.0 + 15.0 * (F64(minute) / 200.0).sin())
  Console.print("{readings.size} readings take {8 * readings.size} bytes as F64s.\n")
  show(anyfloat.binary16, readings)
  show(anyfloat.e4m3, readings)

  Console.print("\nThe narrowest format that's within 0.1:")
  format = anyfloat.propose(readings, Tolerance { absolute: 0.1 })
  show(format, readings)

  // The bytes have no header, so whoever reads them needs the format and the count too.
  (packed, _) = format.pack(readings)
  received = Packed(format, readings.size, packed.bytes)
  noon = received.get(12 * 60) else panic("a day has a noon")
  Console.print("\nAt noon it was {readings[12 * 60].to_fixed(3)}, which was stored as {noon}.")
}
