// What a format is, and which ones are supported.
//
// A *code* is one value's bit pattern. From its highest bit down, it has the sign if there is one,
// the exponent field and the fraction. Without the sign, a larger code stands for a number that's
// farther from 0.

part of anyfloat

// A format can have no more range or precision than an F64, so that decoding is always exact.
const max_exponent_bits = 11
const max_fraction_bits = 52
const min_exponent = -1022
const max_exponent = 1023

pub type ExponentBits = Int where 1 <= it <= max_exponent_bits
pub type FractionBits = Int where 0 <= it <= max_fraction_bits
pub type Bias = Int where -max_exponent <= it <= max_exponent
pub type Width = fields.Width

// Which codes are set aside for things that aren't finite numbers.
// - `ieee`: the highest exponent field is infinity if the fraction is 0, and otherwise NaN
// - `nan_only`: the code of all ones, with either sign, is NaN, and there's no infinity
// - `finite`: every code is a finite number
pub type Specials = ieee | nan_only | finite

pub type Format {
  pub readonly is_signed: Bool,
  pub readonly exponent_bits: ExponentBits,
  pub readonly fraction_bits: FractionBits,
  pub readonly bias: Bias,
  pub readonly specials: Specials,
  // Without subnormals, the exponent field 0 is a normal one, except that the code 0 is zero.
  pub readonly has_subnormals: Bool,
  // With plain zeros, a value that becomes 0 loses its sign, so only -0.0 is stored as minus zero.
  pub readonly has_plain_zeros: Bool = false,
  // The offset, in units. An F64 here would stop a Format from being a Map's key.
  offset_units: Int where -(1 << 53) < it < 1 << 53 = 0,
}
  where lowest_bias(exponent_bits, fraction_bits, specials)
    <= bias
    <= highest_bias(fraction_bits, has_subnormals)
  claim @offset_units == 0 or @has_room_for(@offset_size())
  claim @is_signed or not @has_plain_zeros

pub Format is Equal

pub type Unsupported = exponent_bits(Int) | fraction_bits(Int) | bias(Int) | offset(F64)

pub Unsupported is Shown {
  fn text(self) -> Text {
    match self {
      :exponent_bits(n) => "a format needs 1 to {max_exponent_bits} exponent bits, not {n}"
      :fraction_bits(n) => "a format needs 0 to {max_fraction_bits} fraction bits, not {n}"
      :bias(n) => "with a bias of {n}, the format has exponents that an F64 doesn't"
      :offset(x) =>
        "an offset of {x} needs an unsigned format whose finite values are then all F64s, "
          + "and whole numbers of units below 2^53"
    }
  }
}

// Whatever is left out is as in IEEE 754, where the bias is 2^(exponent_bits - 1) - 1. With an
// offset, the values start there and run away from 0. An unsigned format ignores `has_plain_zeros`.
pub fn Format.new(
  exponent_bits: Int,
  fraction_bits: Int,
  bias: Int? = none,
  is_signed: Bool = true,
  specials: Specials = :ieee,
  has_subnormals: Bool = true,
  offset: F64 = 0.0,
  has_plain_zeros: Bool = false,
) -> Format fails Unsupported {
  spec are_widths_supported = 1 <= exponent_bits <= 11 and 0 <= fraction_bits <= 52

  // This doesn't call `standard_bias`, so that the claims check it.
  spec asked_bias = bias else (1 << (exponent_bits - 1)) - 1

  claim (succeeds or fails :offset(_))
    == (are_widths_supported
      and -1023 <= asked_bias <= 1023
      and has_f64_exponents(exponent_bits, fraction_bits, asked_bias, specials, has_subnormals))

  claim if succeeds {
    result.exponent_bits == exponent_bits
      and result.fraction_bits == fraction_bits
      and result.bias == asked_bias
      and result.is_signed == is_signed
      and result.specials == specials
      and result.has_subnormals == has_subnormals
      and result.offset() == offset
      and result.has_plain_zeros == (has_plain_zeros and is_signed)
  }

  // Once the rest is supported, an offset is refused just when it has to be.
  claim every format: Format {
    if format.exponent_bits == exponent_bits
        and format.fraction_bits == fraction_bits
        and format.bias == asked_bias
        and format.is_signed == is_signed
        and format.specials == specials
        and format.has_subnormals == has_subnormals {
      succeeds == (offset == 0.0 or format.can_start_at(offset))
    }
  }

  // A failure names a number that's at fault.
  claim if fails :exponent_bits(n) { n == exponent_bits and not (1 <= n <= 11) }
  claim if fails :fraction_bits(n) { n == fraction_bits and not (0 <= n <= 52) }
  claim if fails :bias(n) { are_widths_supported and n == asked_bias }
  claim if fails :offset(x) { identical(x, offset) }

  exponent = ExponentBits.of(exponent_bits) else fail :exponent_bits(exponent_bits)
  fraction = FractionBits.of(fraction_bits) else fail :fraction_bits(fraction_bits)
  chosen = bias else standard_bias(exponent)
  (low, high) = (lowest_bias(exponent, fraction, specials), highest_bias(fraction, has_subnormals))
  if not (low <= chosen <= high) { fail :bias(chosen) }

  format = Format {
    is_signed,
    exponent_bits: exponent,
    fraction_bits: fraction,
    bias: chosen,
    specials,
    has_subnormals,
    has_plain_zeros: has_plain_zeros and is_signed,
  }

  if offset == 0.0 { return format }
  proof same_codes_start_alike(format, offset)
  format.starting_at(offset) else fail :offset(offset)
}

// Returns the same format with plain zeros. An unsigned one has no minus zero, and stays as it is.
pub fn Format.with_plain_zeros(self) -> Format {
  claim result.has_plain_zeros == @is_signed and (@is_signed or result == self)
  claim result.has_same_codes(self) and identical(result.offset(), @offset())

  Format { ..self, has_plain_zeros: @is_signed }
}

inline fn Format.without_plain_zeros(self) -> Format { Format { ..self, has_plain_zeros: false } }

pub const binary64: Format = standard(11, 52, :ieee)
pub const binary32: Format = standard(8, 23, :ieee)
pub const binary16: Format = standard(5, 10, :ieee)
pub const bfloat16: Format = standard(8, 7, :ieee)

// The Open Compute Project's formats of 8 and 4 bits.
pub const e5m2: Format = standard(5, 2, :ieee)
pub const e4m3: Format = standard(4, 3, :nan_only)
pub const e2m1: Format = standard(2, 1, :finite)

fn standard(
  exponent_bits: ExponentBits,
  fraction_bits: FractionBits,
  specials: Specials,
) -> Format {
  require exponent_bits < max_exponent_bits or specials is :ieee

  bias = standard_bias(exponent_bits)
  Format { is_signed: true, exponent_bits, fraction_bits, bias, specials, has_subnormals: true }
}

fn standard_bias(exponent_bits: ExponentBits) -> Bias { (1 << (exponent_bits - 1)) - 1 }

// These two only count the exponent fields that hold a normal value. With no fraction bits, a field
// has just one code, so a NaN or a 0 takes all of it.
fn lowest_bias(
  exponent_bits: ExponentBits,
  fraction_bits: FractionBits,
  specials: Specials,
) -> Int {
  is_top_special = specials is :ieee or specials is :nan_only and fraction_bits == 0
  highest_field = (1 << exponent_bits) - if is_top_special { 2 } else { 1 }
  highest_field - max_exponent
}

fn highest_bias(fraction_bits: FractionBits, has_subnormals: Bool) -> Bias {
  lowest_normal_field = if has_subnormals or fraction_bits == 0 { 1 } else { 0 }
  lowest_normal_field - min_exponent
}

// Returns how many bits each value takes.
pub fn Format.width(self) -> Width {
  // The codes use up every pattern of this many bits.
  claim 1 << result == if @is_signed { 2 * @unsigned_count() } else { @unsigned_count() }

  Int(@is_signed) + @exponent_bits + @fraction_bits
}

pub fn Format.has_infinity(self) -> Bool {
  claim result
    == @stands_for(@finite_count(), if @runs_negative() { -F64.infinity() } else { F64.infinity() })

  @specials is :ieee
}

pub fn Format.has_nan(self) -> Bool {
  // There's a NaN just when a code is left over for one.
  claim result == (@finite_count() + Int(@specials is :ieee) < @unsigned_count())

  match @specials {
    :ieee => @fraction_bits > 0
    :nan_only => true
    :finite => false
  }
}

pub Format is Shown {
  fn text(self) -> Text {
    sign = if @is_signed { "signed" } else { "unsigned" }
    specials = match @specials {
      :ieee => "IEEE specials"
      :nan_only => "NaN only"
      :finite => "finite only"
    }

    small = if @has_subnormals { "subnormals" } else { "no subnormals" }
    offset = if @has_offset() { ", offset {@offset()}" } else { "" }
    zeros = if @has_plain_zeros { ", plain zeros" } else { "" }
    "{sign} e{@exponent_bits}m{@fraction_bits}, bias {@bias}, {specials}, {small}{offset}{zeros}"
  }
}
