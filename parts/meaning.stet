// What the claims mean, in exact arithmetic. None of this runs.
//
// A *size* is a number's absolute value in units of 2^-1074, the smallest F64, so it's always
// whole.

part of anyfloat

pub spec fn has_minus(value: F64) -> Bool { value.bits() >= 1 << 63 }

pub spec fn size_of(value: F64) -> Int { f64_size(value.bits() % (1 << 63)) }

// The size of an F64, from its bits without the sign, as IEEE 754 defines it.
pub spec fn f64_size(magnitude: Int) -> Int {
  opaque

  one = 1 << 52
  (field, fraction) = (magnitude / one, magnitude % one)
  if field == 0 { fraction } else { (one + fraction) * pow2(field - 1) }
}

// The size of a code without its sign. It carries on past the largest code, as if there were no
// specials and the exponent field had no end.
pub spec fn Format.code_size(self, code: Int) -> Int {
  opaque

  one = pow2(@fraction_bits)
  (field, fraction) = (code / one, code % one)
  if field == 0 and (@has_subnormals or fraction == 0) {
    fraction * pow2(1 - @bias - @fraction_bits + 1074)
  } else {
    (one + fraction) * pow2(field - @bias - @fraction_bits + 1074)
  }
}

// How many codes there are without a sign, which is also what the sign adds to one.
pub spec fn Format.unsigned_count(self) -> Int { 1 << (@exponent_bits + @fraction_bits) }

// How many of those are finite. They come first.
pub spec fn Format.finite_count(self) -> Int {
  match @specials {
    :ieee => @unsigned_count() - (1 << @fraction_bits)
    :nan_only => @unsigned_count() - 1
    :finite => @unsigned_count()
  }
}

pub spec fn Format.without_sign(self, code: Int) -> Int {
  if code >= @unsigned_count() { code - @unsigned_count() } else { code }
}

pub spec fn Format.stands_for(self, code: Int, value: F64) -> Bool {
  unsigned = @without_sign(code)
  has_right_sign = has_minus(value) == (code >= @unsigned_count())
  if unsigned < @finite_count() {
    value.is_finite() and has_right_sign and size_of(value) == @code_size(unsigned)
  } else if unsigned == @finite_count() and @specials is :ieee {
    not value.is_finite() and not value.is_nan() and has_right_sign
  } else {
    value.is_nan()
  }
}
