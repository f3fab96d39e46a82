// Packs an array's codes end to end. They fill each byte from its lowest bit, with each code's
// lowest bit first, and zeros pad the last byte. There's no header.

part of anyfloat

import cursor/low_bits

pub type Packed {
  pub readonly format: Format,
  pub readonly count: Size,
  pub readonly bytes: List<u8>,
} where bytes.size == format.packed_size(count)

// How many values had each Outcome. Each is counted once, so these add up to the array's size.
pub data Report { exact: Size = 0, rounded: Size = 0, vanished: Size = 0, overflowed: Size = 0 }

pub Report is Shown {
  fn text(self) -> Text {
    "{@exact} exact, {@rounded} rounded, {@vanished} vanished, {@overflowed} overflowed"
  }
}

// The value at this index is the first NaN, and the format has no code for one.
pub data NanAt { index: Size }

pub NanAt is Shown {
  fn text(self) -> Text { "value {@index} is a NaN, which the format can't hold" }
}

pub data WrongSize { expected: Int, found: Size }

pub WrongSize is Shown {
  fn text(self) -> Text {
    "the packed values should take {@expected} bytes, not {@found}"
  }
}

// Returns how many bytes this many values take.
pub fn Format.packed_size(self, count: Size) -> Int { (count * @width() + 7) / 8 }

pub fn Format.pack(self, values: [F64], rounding: Round = :half_even) -> (Packed, Report)
    fails NanAt {
  var writer = low_bits.Writer.new(), report = Report {}
  for index, value in values {
    Encoded { code, outcome } = @encode(value, rounding) catch _ { fail NanAt { index } }
    writer.put(Int.wrap(code), min(@width(), 32))
    if @width() > 32 { writer.put(Int(code >> 32), @width() - 32) }
    match outcome {
      :exact => report.exact += 1
      :rounded => report.rounded += 1
      :vanished => report.vanished += 1
      :overflowed => report.overflowed += 1
    }
  }

  (Packed { format: self, count: values.size, bytes: writer.finish() }, report)
}

// Takes back the bytes of a Packed, as from a file. The padding isn't looked at.
pub fn Packed.new(format: Format, count: Size, take bytes: List<u8>) -> Packed fails WrongSize {
  expected = format.packed_size(count)
  if bytes.size != expected { fail WrongSize { expected, found: bytes.size } }
  Packed { format, count, bytes }
}

// Returns one value, without unpacking the others.
pub fn Packed.get(self, index: Int) -> F64? {
  if 0 <= index < @count { @format.decode(@code_at(index)) } else { none }
}

pub fn Packed.unpack(self) -> List<F64> {
  List.filled_by(@count, index => @format.decode(@code_at(index)))
}

fn Packed.code_at(self, index: Size) -> u64 {
  width = @format.width()
  low = read_bits(@bytes, index * width, min(width, 32))
  if width > 32 {
    low + (read_bits(@bytes, index * width + 32, width - 32) << 32)
  } else {
    low
  }
}

fn read_bits(bytes: [u8], position: Int, count: Int) -> u64 {
  low_bits.peek_at(bytes, position) & ((u64(1) << count) - 1)
}
