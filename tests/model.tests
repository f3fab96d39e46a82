// A slow, plain account of formats in exact arithmetic, which shares no code with the package.
import anyfloat { Format, Specials }
import big { Integer }
import sim

// Exact numbers count units of 2^-unit_bits, which is smaller than any F64.
const unit_bits = 1200

pub fn exact(x: F64) -> Integer {
  (fraction, exponent) = x.frexp()
  whole = fraction.ldexp(53).to_int() else panic("x is finite")
  Integer.from_int(whole).shl(unit_bits + exponent - 53)
}

// Returns what a code without its sign stands for, as if no code were set aside for a special.
pub fn value(format: Format, code: u64) -> Integer {
  one = 1 << format.fraction_bits
  field = Int(code / u64(one))
  fraction = Int(code % u64(one))
  (significand, exponent) = if field == 0 and (format.has_subnormals or fraction == 0) {
    (fraction, 1 - format.bias)
  } else {
    (one + fraction, field - format.bias)
  }

  Integer.from_int(significand).shl(unit_bits + exponent - format.fraction_bits)
}

// Returns how many codes without a sign are finite.
pub fn finite_count(format: Format) -> u64 {
  fields = u64(1) << format.exponent_bits
  fractions = u64(1) << format.fraction_bits
  match format.specials {
    :ieee => (fields - 1) * fractions
    :nan_only => fields * fractions - 1
    :finite => fields * fractions
  }
}

pub fn sign_bit(format: Format) -> u64 { u64(1) << (format.exponent_bits + format.fraction_bits) }

// Draws a format of any width, and often one at an end of an F64's range.
pub fn any_format() -> Format {
  exponent_bits = 1 + Sim.below(11)
  fraction_bits = sim.one_of([Sim.below(53), Sim.below(4), 52])
  is_signed = Sim.below(4) > 0
  if exponent_bits == 11 { return Format(11, fraction_bits, 1023, is_signed) }

  specials = sim.one_of(Specials.all)
  has_subnormals = Sim.below(3) > 0
  lowest = (1 << exponent_bits) - if specials is :ieee { 1025 } else { 1024 }
  highest = if has_subnormals { 1023 } else { 1022 }
  bias = sim.one_of([lowest, highest - Sim.below(60), lowest + Sim.below(highest - lowest + 1)])
  Format(exponent_bits, fraction_bits, bias, is_signed, specials, has_subnormals)
}

// Draws a finite code without a sign, and often one near an end or a power of two.
pub fn any_code(format: Format) -> u64 {
  count = finite_count(format)
  bits = u64(Sim.below(1 << 32)) << 32 | u64(Sim.below(1 << 32))
  near = u64(Sim.below(3))
  field = u64(Sim.below(1 << format.exponent_bits)) << format.fraction_bits
  sim.one_of([bits, bits >> Sim.below(64), near, count - 1 - near % count, field -% near]) % count
}
