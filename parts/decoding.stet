// Turns a code into the F64 that it stands for.
//
// This part and the next two work on an F64's bits. A *magnitude* is those bits without the sign,
// and magnitudes are in the same order as the numbers that they stand for.
//
// Their inline functions run in vector loops. A `match`, a guard, or an `if` on just the format or
// the rounding would stop those from being vectorized, so they use arithmetic on Bools, and
// wrapping operators where nothing can wrap.

part of anyfloat

const f64_fraction_bits = 52
const f64_bias = 1023
const f64_sign: u64 = 1 << 63
const f64_infinity: u64 = 0x7ff << f64_fraction_bits
const f64_nan: u64 = 0xfff << (f64_fraction_bits - 1)

// The leading 1 that a normal F64 doesn't store. It's also one step of the exponent field.
const f64_leading_one: u64 = 1 << f64_fraction_bits

inline fn f64_magnitude(value: F64) -> u64 { value.bits() % f64_sign }

// Returns the number that a code stands for, which is always exactly an F64.
pub fn Format.decode(self, code: u64) -> F64 {
  require @has_code(code)
  claim @stands_for(code, result)

  @load(code)
}

// Returns whether a number fits in the format's width.
pub fn Format.has_code(self, code: u64) -> Bool {
  claim result == (code < if @is_signed { 2 * @unsigned_count() } else { @unsigned_count() })

  code >> (@width() - 1) <= 1
}

// Returns the largest finite value. With an offset, that's the one farthest from 0, with its sign.
pub fn Format.largest(self) -> F64 {
  claim @stands_for(@finite_count() - 1, result)

  F64.from_bits(@magnitude_from_offset(@largest_code()) +% @offset_sign())
}

// Returns the smallest value above 0. Only a format that has just 0 and one special has none. With
// an offset, it returns that.
pub fn Format.smallest(self) -> F64? {
  claim if @offset() != 0.0 {
    result == @offset()
  } else if result is some(value) {
    @finite_count() > 1 and @stands_for(1, value)
  } else {
    @finite_count() == 1
  }

  if @has_offset() { return @offset() }
  if @largest_code() == 0 { none } else { F64.from_bits(@magnitude_of(1)) }
}

inline fn Format.load(self, code: u64) -> F64 {
  claim @stands_for(code, result)
  claim never panics

  is_negative = code >= @sign_bit()
  unsigned = if is_negative { code - @sign_bit() } else { code }
  finite = @magnitude_from_offset(min(unsigned, @largest_code()))
  special = if unsigned == @largest_code() + 1 and @has_infinity() { f64_infinity } else { f64_nan }
  magnitude = if unsigned <= @largest_code() { finite } else { special }
  F64.from_bits(magnitude +% if is_negative { f64_sign } else { @offset_sign() })
}

inline fn Format.magnitude_of(self, code: u64) -> u64 {
  proved require code <= @largest_code()
  claim result < f64_infinity and f64_size(result) == @code_size(code)

  aligned = code <<% @dropped_bits()

  // A subnormal moves up until its first 1 is the leading one, or as far as an F64's exponent
  // allows.
  leading_zeros = max(f64_fraction_bits + 1 - aligned.bit_width(), 0)
  lift = min(leading_zeros, Int(@has_subnormals) * @bias_difference())
  proof lifted_code(self, code, aligned, lift)
  if code == 0 {
    0
  } else {
    (aligned <<% lift) +% u64(@bias_difference() - lift) * f64_leading_one
  }
}

// In an unsigned format, this is above every code.
inline fn Format.sign_bit(self) -> u64 { u64(1) << (@exponent_bits + @fraction_bits) }

// Returns the code of the largest finite value. An infinity has the next one.
inline fn Format.largest_code(self) -> u64 {
  claim result == @finite_count() - 1

  reserved = (u64(@specials is :ieee) << @fraction_bits) + u64(@specials is :nan_only)
  @sign_bit() - 1 -% reserved
}

// Returns what to add to this format's exponent field to get an F64's.
inline fn Format.bias_difference(self) -> Int { f64_bias - @bias }

// Returns how many more fraction bits an F64 has.
inline fn Format.dropped_bits(self) -> Int { f64_fraction_bits - @fraction_bits }
