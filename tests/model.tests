// A slow, simple account of formats in exact arithmetic, which shares no code with the package.
import anyfloat { Encoded, Format, Specials }
import big { Integer }
import sim

// Exact numbers count units of 2^-unit_bits, which is smaller than any F64.
const unit_bits = 1200

pub fn exact(x: F64) -> Integer {
  (fraction, exponent) = x.frexp()
  whole = fraction.ldexp(53).to_int() else panic("x is finite")
  Integer.from_int(whole).shl(unit_bits + exponent - 53)
}

// Returns what a code without its sign stands for, as if there were no offset, and no code were set
// aside for a special.
pub fn value(format: Format, code: u64) -> Integer {
  one = 1 << format.fraction_bits
  field = Int(code / u64(one))
  fraction = Int(code % u64(one))
  (significand, exponent) = if field == 0 and (format.has_subnormals or fraction == 0) {
    (fraction, 1 - format.bias)
  } else {
    (one + fraction, field - format.bias)
  }

  Integer.from_int(significand).shl(unit_bits + exponent - format.fraction_bits)
}

// Returns how many codes without a sign are finite.
pub fn finite_count(format: Format) -> u64 {
  fields = u64(1) << format.exponent_bits
  fractions = u64(1) << format.fraction_bits
  match format.specials {
    :ieee => (fields - 1) * fractions
    :nan_only => fields * fractions - 1
    :finite => fields * fractions
  }
}

pub fn sign_bit(format: Format) -> u64 { u64(1) << (format.exponent_bits + format.fraction_bits) }

// Returns what a finite code of a format with an offset stands for.
pub fn value_from_offset(format: Format, code: u64) -> Integer {
  offset = exact(format.offset())
  if format.offset() < 0.0 {
    offset.sub(value(format, code))
  } else {
    offset.add(value(format, code))
  }
}

pub fn unit_exponent(format: Format) -> Int {
  1 - format.bias - format.fraction_bits - Int(not format.has_subnormals)
}

// Returns whether a format with no offset may be given this one, which isn't 0.
pub fn accepts(format: Format, offset: F64) -> Bool {
  if format.is_signed or not offset.is_finite() { return false }
  shift = unit_bits + unit_exponent(format)
  size = exact(offset).abs()
  farthest = size.add(value(format, finite_count(format) - 1))
  size.shr(shift).shl(shift) == size
    and farthest.compare(Integer.from_int(1 << 53).shl(shift)) < 0
    and farthest.compare(exact(F64.max_value())) <= 0
}

pub fn with_offset(format: Format, offset: F64) -> Format {
  Format(
    format.exponent_bits, format.fraction_bits, format.bias, format.is_signed, format.specials,
    format.has_subnormals, offset,
  )
}

// Encodes a finite value. Plain zeros store minus zero as all zeros, unless that's the value
// itself.
pub fn encode(format: Format, x: F64, rounding: Round) -> Encoded {
  encoded = encode_with_sign(format, x, rounding)
  became_minus_zero = encoded.code == sign_bit(format) and encoded.outcome is not :exact
  if format.has_plain_zeros and became_minus_zero {
    Encoded { ..encoded, code: 0 }
  } else {
    encoded
  }
}

// Searches for the codes on either side of a value.
fn encode_with_sign(format: Format, x: F64, rounding: Round) -> Encoded {
  offset = format.offset()
  is_short = if offset < 0.0 { x > offset } else { x < offset and not format.is_signed }
  if is_short { return Encoded { code: 0, outcome: :overflowed } }
  is_negative = x.bits() >> 63 == 1
  sign = if is_negative and format.is_signed { sign_bit(format) } else { 0 }
  size = exact(x).sub(exact(offset)).abs()
  count = finite_count(format)

  var below = u64(0), high = count
  while below < high {
    middle = high - (high - below) / 2
    if value(format, middle).compare(size) <= 0 { below = middle } else { high = middle - 1 }
  }

  under = size.sub(value(format, below))
  versus_half = under.compare(value(format, below + 1).sub(size))
  goes_out =
    not under.is_zero() and big.rounds_away(rounding, is_negative, below % 2 == 1, versus_half)
  code = below + u64(goes_out)
  if code >= count {
    is_infinite = format.specials is :ieee and big.rounds_away(rounding, is_negative, true, 1)
    return Encoded { code: sign + count - u64(not is_infinite), outcome: :overflowed }
  }

  if under.is_zero() { return Encoded { code: sign + code, outcome: :exact } }
  Encoded {
    code: sign + code,
    outcome: if code == 0 and offset == 0.0 { :vanished } else { :rounded },
  }
}

// Returns every supported format of a width that has one of these biases.
pub fn formats_of(width: Int, biases: [Int]) -> List<Format> {
  var formats = List<Format>()
  for is_signed in [false, true] {
    for exponent_bits in 1..=width - Int(is_signed) {
      fraction_bits = width - Int(is_signed) - exponent_bits
      for specials in Specials.all {
        for has_subnormals in [false, true] {
          for bias in biases {
            format = Format(
              exponent_bits, fraction_bits, bias, is_signed, specials, has_subnormals,
            ) catch _ {
              continue
            }

            formats.push(format)
          }
        }
      }
    }
  }

  formats
}

// Draws a format of any width, and often one at an end of an F64's range.
pub fn any_format() -> Format {
  exponent_bits = 1 + Sim.below(11)
  fraction_bits = sim.one_of([Sim.below(53), Sim.below(4), 52])
  any_format_with(exponent_bits, fraction_bits, is_signed: Sim.below(4) > 0)
}

fn any_format_with(exponent_bits: Int, fraction_bits: Int, is_signed: Bool) -> Format {
  specials = sim.one_of(Specials.all)
  has_subnormals = Sim.below(3) > 0
  lacks_top_field = specials is :ieee or specials is :nan_only and fraction_bits == 0
  lowest = (1 << exponent_bits) - if lacks_top_field { 1025 } else { 1024 }
  highest = if has_subnormals or fraction_bits == 0 { 1023 } else { 1022 }

  // An F64's own exponent bits leave no room for most options.
  if exponent_bits == 11 {
    if lowest > highest { return Format(11, fraction_bits, 1023, is_signed) }
    return Format(11, fraction_bits, 1023, is_signed, specials, has_subnormals)
  }

  bias = sim.one_of([lowest, highest - Sim.below(60), lowest + Sim.below(highest - lowest + 1)])
  Format(exponent_bits, fraction_bits, bias, is_signed, specials, has_subnormals)
}

// Draws a format and an offset that's often near a limit, on either side of it.
pub fn any_format_and_offset() -> (Format, F64) {
  exponent_bits = 1 + Sim.below(6)
  widest = max(54 - (1 << exponent_bits), 0)
  fraction_bits = sim.one_of([Sim.below(4), Sim.below(widest + 1), max(widest - Sim.below(3), 0)])
  format = any_format_with(exponent_bits, fraction_bits, is_signed: Sim.below(20) == 0)

  exponent = unit_exponent(format)
  room = (1.0).ldexp(min(53, 1024 - exponent)) - format.largest().ldexp(-exponent)
  anywhere = F64((Sim.below(1 << 27) << 26 | Sim.below(1 << 26)) >> Sim.below(53))
  units = sim.one_of([F64(1 + Sim.below(3)), anywhere, room - F64(Sim.below(4)), anywhere + 0.5])
  (format, units.ldexp(exponent) * sim.one_of([1.0, -1.0]))
}

pub fn any_format_with_offset() -> Format {
  for _ in 0..20 {
    (format, offset) = any_format_and_offset()
    if offset != 0.0 and accepts(format, offset) { return with_offset(format, offset) }
  }

  Format(1, 0, is_signed: false, offset: 2.0)
}

// Draws a finite code without a sign, and often one near an end or a power of two.
pub fn any_code(format: Format) -> u64 {
  count = finite_count(format)
  bits = u64(Sim.below(1 << 32)) << 32 | u64(Sim.below(1 << 32))
  near = u64(Sim.below(3))
  field = u64(Sim.below(1 << format.exponent_bits)) << format.fraction_bits
  sim.one_of([bits, bits >> Sim.below(64), near, count - 1 - near % count, field -% near]) % count
}

// Draws a finite value that's hard for the format: one of its own, a tie, one next to either of
// those, or one from anywhere.
pub fn any_value(format: Format) -> F64 {
  code = any_code(format)
  low = format.decode(code)
  gap = if code + 1 < finite_count(format) {
    format.decode(code + 1) - low
  } else {
    low - format.decode(max(code, 1) - 1)
  }

  anywhere = F64.from_bits(any_code(anyfloat.binary64))
  between = low + gap * (F64(Sim.below(1000)) / 1000.0)
  x = sim.one_of([low, low + gap / 2.0, low + gap, between, anywhere])
  nudged = x.nextafter(sim.one_of([x, 0.0, F64.infinity()]))
  nudged.clamp(-F64.max_value(), F64.max_value()) * sim.one_of([1.0, -1.0])
}

// Returns those of the formats that a proposal may give an offset, each with that offset.
pub fn offset_candidates(formats: [Format], values: [F64]) -> List<Format> {
  finite = values.filter(x => x.is_finite())
  nearest = finite.min_by(x => x.abs()) else return []
  if not finite.all(x => x > 0.0) and not finite.all(x => x < 0.0) { return [] }
  formats.filter_map(format => {
    unit = (1.0).ldexp(unit_exponent(format))
    offset = nearest - nearest % unit  // Both steps are exact.
    if offset == 0.0 or not accepts(format, offset) { return none }
    with_offset(format, offset) catch _ { panic("the model accepts this offset") }
  })
}
