// Packs arrays of values, a block at a time.

part of anyfloat

import cpu/simd512
import ../fields

// A block's codes stay in the cache between being encoded and being written.
const block_size = 256

// The values' codes, end to end. They fill each byte from its lowest bit, with each code's lowest
// bit first, and zeros pad the last byte. There's no header.
pub type Packed {
  pub readonly format: Format,
  pub readonly count: Size,
  pub readonly bytes: List<u8>,
} where bytes.size == format.packed_size(count)

pub spec fn Packed.code_at(self, index: Int) -> Int {
  fields.field_at(@bytes, @format.width(), index)
}

pub spec fn Packed.has_zero_padding(self) -> Bool {
  fields.is_zero_from(@bytes, @count * @format.width())
}

// How many values had each Outcome. Each is counted once, so these add up to the array's size.
pub data Report { exact: Size = 0, rounded: Size = 0, vanished: Size = 0, overflowed: Size = 0 }

pub Report is Shown {
  fn text(self) -> Text {
    "{@exact} exact, {@rounded} rounded, {@vanished} vanished, {@overflowed} overflowed"
  }
}

// `pack` claims that this is the outcome that `encodes_as` calls for.
pub spec fn Format.outcome_of(self, value: F64, rounding: Round) -> Outcome {
  @store(value, rounding).outcome()
}

pub spec fn Format.tally(self, values: [F64], rounding: Round, outcome: Outcome) -> Int {
  values.count(value => @outcome_of(value, rounding) == outcome)
}

// This isn't a spec function, since a caller's build needs it to rule out packing's guards.
pub fn Report.total(self) -> Int { @exact + @rounded + @vanished + @overflowed }

pub spec fn Report.count_of(self, outcome: Outcome) -> Int {
  match outcome {
    :exact => @exact
    :rounded => @rounded
    :vanished => @vanished
    :overflowed => @overflowed
  }
}

// The value at this index is the first NaN, and the format has no code for one.
pub data NanAt { index: Size }

pub NanAt is Shown {
  fn text(self) -> Text { "value {@index} is a NaN, which the format can't hold" }
}

pub data WrongSize { expected: Int, found: Size }

pub WrongSize is Shown {
  fn text(self) -> Text {
    "the packed values should take {@expected} bytes, not {@found}"
  }
}

// Returns how many bytes this many values take.
pub fn Format.packed_size(self, count: Size) -> Int {
  // They're the fewest that have room.
  claim 8 * (result - 1) < count * @width() <= 8 * result

  fields.byte_count(@width(), count)
}

pub fn Format.pack(self, values: [F64], rounding: Round = :half_even) -> (Packed, Report)
    fails NanAt {
  claim fails == (not @has_nan() and values.any(value => value.is_nan()))
  claim if fails NanAt { index } {
    index < values.size
      and values[index].is_nan()
      and every value in values[..index] { not value.is_nan() }
  }

  claim terminates
  claim if succeeds { result.1.total() == values.size }
  claim if succeeds { result.0.has_zero_padding() }
  claim if succeeds {
    (packed, report) = result
    packed.format == self
      and packed.count == values.size
      and (every i, value in values {
        packed.code_at(i) == @encode(value, rounding).code
          and @outcome_of(value, rounding) == @encode(value, rounding).outcome
      })
      and every outcome: Outcome {
        report.count_of(outcome) == @tally(values, rounding, outcome)
      }
  }

  if not @has_nan() and values.find_where(value => value.is_nan()) is some(index) {
    fail NanAt { index }
  }

  var writer = fields.Writer(@width(), values.size), report = Report {}
  var codes = [u64(0); block_size]
  while writer.count < values.size {
    // This rules out a guard, in a caller's build too.
    invariant report.total() == writer.count

    invariant every i in 0..writer.count {
      writer.field_at(i) == @store(values[i], rounding).code % pow2(@width())
    }

    invariant every outcome: Outcome {
      report.count_of(outcome) == @tally(values[..writer.count], rounding, outcome)
    }

    decreases values.size - writer.count

    block = values[writer.count..min(writer.count + block_size, values.size)]
    @store_block(block, rounding, edit codes[..block.size], edit report)
    writer.write(codes[..block.size])
  }

  proof codes_fit_width(self)
  (Packed { format: self, count: values.size, bytes: writer.finish() }, report)
}

// Encodes a block, and adds its outcomes to the report. Each of the report's counts is a Size, and
// the `require` on their total is what shows that none outgrows that.
simd fn Format.store_block(
  self,
  values: [F64],
  rounding: Round,
  edit codes: [u64],
  edit report: Report,
) {
  require codes.size == values.size
  require report.total() + values.size <= Size.largest()
  claim report.total() == (old report).total() + values.size

  // The arms are alike on purpose, as parts/offsets.stet explains. Plain zeros get one likewise.
  simd512.enable()
  if @has_offset() {
    @store_each(values, rounding, edit codes, edit report)
  } else if @has_plain_zeros {
    @store_each(values, rounding, edit codes, edit report)
  } else {
    @store_each(values, rounding, edit codes, edit report)
  }
}

inline fn Format.store_each(
  self,
  values: [F64],
  rounding: Round,
  edit codes: [u64],
  edit report: Report,
) {
  require codes.size == values.size
  require report.total() + values.size <= Size.largest()
  claim report.total() == (old report).total() + values.size
  claim every i, value in values { codes[i] == @store(value, rounding).code }
  claim every outcome: Outcome {
    report.count_of(outcome) == (old report).count_of(outcome) + @tally(values, rounding, outcome)
  }

  var rounded = 0, vanished = 0, overflowed = 0
  for i, value in values {
    invariant rounded == @tally(values[..i], rounding, :rounded)
    invariant vanished == @tally(values[..i], rounding, :vanished)
    invariant overflowed == @tally(values[..i], rounding, :overflowed)

    stored = @store(value, rounding)
    codes[i] = stored.code
    rounded += Int(stored.is_rounded)
    vanished += Int(stored.has_vanished)
    overflowed += Int(stored.has_overflowed)
  }

  report.exact += values.size - rounded - vanished - overflowed
  report.rounded += rounded
  report.vanished += vanished
  report.overflowed += overflowed
}

// Takes back the bytes of a Packed, as from a file. The padding isn't looked at.
pub fn Packed.new(format: Format, count: Size, take bytes: List<u8>) -> Packed fails WrongSize {
  claim fails == (bytes.size != format.packed_size(count))
  claim if fails WrongSize { expected, found } {
    expected == format.packed_size(count) and found == bytes.size
  }

  claim if succeeds {
    result.format == format and result.count == count and result.bytes == bytes
  }

  expected = format.packed_size(count)
  if bytes.size != expected { fail WrongSize { expected, found: bytes.size } }
  Packed { format, count, bytes }
}

// Returns one value, without unpacking the others.
pub fn Packed.get(self, index: Int) -> F64? {
  claim (result is not none) == (0 <= index < @count)
  claim if result is some(value) { @format.stands_for(@code_at(index), value) }

  if index < 0 or index >= @count { return none }
  @format.load(fields.read(@bytes, @format.width(), index))
}

pub fn Packed.unpack(self) -> List<F64> {
  claim terminates
  claim result.size == @count
  claim every i, value in result { @format.stands_for(@code_at(i), value) }

  var values = List<F64>(), codes = [u64(0); block_size]
  values.reserve(@count)
  while values.size < @count {
    decreases @count - values.size

    start = values.size
    size = min(block_size, @count - start)
    for i in 0..size { codes[i] = fields.read(@bytes, @format.width(), start + i) }
    @format.load_block(codes[..size], edit values)
  }

  values
}

simd fn Format.load_block(self, codes: [u64], edit values: List<F64>) {
  claim values.size == old values.size + codes.size
  claim every i in 0..old values.size { identical(values[i], (old values)[i]) }
  claim every i in old values.size..values.size {
    @stands_for(codes[i - old values.size], values[i])
  }

  // The arms are alike on purpose, as parts/offsets.stet explains.
  simd512.enable()
  if @has_offset() {
    for code in codes { values.push(@load(code)) }
  } else {
    for code in codes { values.push(@load(code)) }
  }
}
