// Turns a code into the F64 that it stands for.
//
// This part and the next work on an F64's bits. A *magnitude* is those bits without the sign, and
// magnitudes are in the same order as the numbers that they stand for.

part of anyfloat

const f64_fraction_bits = 52
const f64_bias = 1023
const f64_sign: u64 = 1 << 63
const f64_infinity: u64 = 0x7ff << f64_fraction_bits
const f64_nan: u64 = 0xfff << (f64_fraction_bits - 1)

// The leading 1 that a normal F64 doesn't store. It's also one step of the exponent field.
const f64_leading_one: u64 = 1 << f64_fraction_bits

// Returns the number that a code stands for, which is always exactly an F64.
pub fn Format.decode(self, code: u64) -> F64 {
  require @has_code(code)

  is_negative = code >= @sign_bit()
  unsigned = if is_negative { code - @sign_bit() } else { code }
  magnitude = if unsigned <= @largest_code() {
    @magnitude_of(unsigned)
  } else if @has_infinity() and unsigned == @largest_code() + 1 {
    f64_infinity
  } else {
    f64_nan
  }

  F64.from_bits(if is_negative { magnitude + f64_sign } else { magnitude })
}

// Returns whether a number fits in the format's width.
pub fn Format.has_code(self, code: u64) -> Bool { code >> (@width() - 1) <= 1 }

// Returns the largest finite value.
pub fn Format.largest(self) -> F64 { F64.from_bits(@magnitude_of(@largest_code())) }

// Returns the smallest value above 0. Only a format that has just 0 and one special has none.
pub fn Format.smallest(self) -> F64? {
  if @largest_code() == 0 { none } else { F64.from_bits(@magnitude_of(1)) }
}

// In an unsigned format, this is above every code.
fn Format.sign_bit(self) -> u64 { u64(1) << (@exponent_bits + @fraction_bits) }

fn Format.largest_code(self) -> u64 {
  reserved = match @specials {
    :ieee => u64(1) << @fraction_bits
    :nan_only => 1
    :finite => 0
  }

  @sign_bit() - 1 - reserved
}

// Returns what to add to this format's exponent field to get an F64's.
fn Format.field_offset(self) -> Int { f64_bias - @bias }

// Returns how many more fraction bits an F64 has.
fn Format.dropped_bits(self) -> Int { f64_fraction_bits - @fraction_bits }

fn Format.magnitude_of(self, code: u64) -> u64 {
  aligned = code << @dropped_bits()

  // A subnormal moves up until its first 1 is the leading one, or as far as an F64's exponent
  // allows.
  leading_zeros = max(f64_fraction_bits + 1 - aligned.bit_width(), 0)
  lift = if @has_subnormals { min(leading_zeros, @field_offset()) } else { 0 }
  if code == 0 {
    0
  } else {
    (aligned << lift) + u64(@field_offset() - lift) * f64_leading_one
  }
}
