// Packs arrays of values, a block at a time.

part of anyfloat

import cpu/simd512
import ./fields

// A block's codes stay in the cache between being encoded and being written.
const block_size = 256

// The values' codes, end to end. They fill each byte from its lowest bit, with each code's lowest
// bit first, and zeros pad the last byte. There's no header.
pub type Packed {
  pub readonly format: Format,
  pub readonly count: Size,
  pub readonly bytes: List<u8>,
} where bytes.size == format.packed_size(count)

// How many values had each Outcome. Each is counted once, so these add up to the array's size.
pub data Report { exact: Size = 0, rounded: Size = 0, vanished: Size = 0, overflowed: Size = 0 }

pub Report is Shown {
  fn text(self) -> Text {
    "{@exact} exact, {@rounded} rounded, {@vanished} vanished, {@overflowed} overflowed"
  }
}

// The value at this index is the first NaN, and the format has no code for one.
pub data NanAt { index: Size }

pub NanAt is Shown {
  fn text(self) -> Text { "value {@index} is a NaN, which the format can't hold" }
}

pub data WrongSize { expected: Int, found: Size }

pub WrongSize is Shown {
  fn text(self) -> Text {
    "the packed values should take {@expected} bytes, not {@found}"
  }
}

// Returns how many bytes this many values take.
pub fn Format.packed_size(self, count: Size) -> Int { fields.byte_count(@width(), count) }

pub fn Format.pack(self, values: [F64], rounding: Round = :half_even) -> (Packed, Report)
    fails NanAt {
  if not @has_nan() and values.find_where(value => value.is_nan()) is some(index) {
    fail NanAt { index }
  }

  var writer = fields.Writer(@width(), values.size), report = Report {}
  var codes = [u64(0); block_size]
  for start in 0..values.size by block_size {
    block = values[start..min(start + block_size, values.size)]
    @store_block(block, rounding, edit codes[..block.size], edit report)
    writer.write(codes[..block.size])
  }

  (Packed { format: self, count: values.size, bytes: writer.finish() }, report)
}

simd fn Format.store_block(
  self,
  values: [F64],
  rounding: Round,
  edit codes: [u64],
  edit report: Report,
) {
  require codes.size == values.size

  simd512.enable()
  var rounded = 0, vanished = 0, overflowed = 0
  for i, value in values {
    stored = @store(value, rounding)
    codes[i] = stored.code
    rounded += Int(stored.is_rounded)
    vanished += Int(stored.has_vanished)
    overflowed += Int(stored.has_overflowed)
  }

  report.exact += values.size - rounded - vanished - overflowed
  report.rounded += rounded
  report.vanished += vanished
  report.overflowed += overflowed
}

// Takes back the bytes of a Packed, as from a file. The padding isn't looked at.
pub fn Packed.new(format: Format, count: Size, take bytes: List<u8>) -> Packed fails WrongSize {
  expected = format.packed_size(count)
  if bytes.size != expected { fail WrongSize { expected, found: bytes.size } }
  Packed { format, count, bytes }
}

// Returns one value, without unpacking the others.
pub fn Packed.get(self, index: Int) -> F64? {
  if index < 0 or index >= @count { return none }
  @format.load(fields.read(@bytes, @format.width(), index))
}

pub fn Packed.unpack(self) -> List<F64> {
  var values = List<F64>(), codes = [u64(0); block_size]
  values.reserve(@count)
  for start in 0..@count by block_size {
    size = min(block_size, @count - start)
    for i in 0..size { codes[i] = fields.read(@bytes, @format.width(), start + i) }
    @format.load_block(codes[..size], edit values)
  }

  values
}

simd fn Format.load_block(self, codes: [u64], edit values: List<F64>) {
  simd512.enable()
  for code in codes { values.push(@load(code)) }
}
