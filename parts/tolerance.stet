// What a tolerance allows, and whether a format meets one.

part of anyfloat

pub type Margin = F64 where it >= 0.0

// How far a stored value may be from the original. Being within either margin is enough, and
// `relative` is a share of the original's size. `Tolerance {}` allows no error.
pub data Tolerance { relative: Margin = 0.0, absolute: Margin = 0.0 }

// Returns whether the stored value is within a margin of the original. However wide they are, a
// finite number has to stay finite, and an infinity or a NaN has to stay what it is. This only
// looks at the margins, and `meets` also looks at the rounding's side.
pub inline fn Tolerance.allows(self, original: F64, stored: F64) -> Bool {
  spec miss = (stored - original).abs()
  spec is_within_share = if miss.is_finite() {
    miss <= @relative * original.abs()
  } else {
    stored.abs() <= (@relative - 1.0) * original.abs()
  }

  claim result
    == if original.is_finite() {
      stored.is_finite() and (miss <= @absolute or is_within_share)
    } else {
      identical(stored, original)
    }

  if original.is_nan() { return stored.is_nan() }
  if not original.is_finite() or not stored.is_finite() { return stored == original }
  error = (stored - original).abs()

  // An error that overflows is across 0, so it's the sum of the two sizes. Then the original's size
  // is taken from both the error and its limit.
  (part, share) = if error.is_finite() {
    (error, @relative)
  } else {
    (stored.abs(), @relative - 1.0)
  }

  error <= @absolute or part <= share * original.abs()
}

// Returns whether a finite value came back against the rounding's direction. This runs in vector
// loops, so it can't `match` on the rounding.
inline fn is_wrong_side(original: F64, stored: F64, rounding: Round) -> Bool {
  (is_higher, is_lower) = (stored > original, stored < original)
  is_nearer = ((original > 0.0) & is_lower) | ((original < 0.0) & is_higher)
  is_outside = (is_higher & (stored > 0.0)) | (is_lower & (stored < 0.0))
  ((rounding is :floor) & is_higher)
    | ((rounding is :ceiling) & is_lower)
    | ((rounding is :down) & is_outside)
    | ((rounding is :up) & is_nearer)
}

// Returns whether a value may be stored as 0.
inline fn Tolerance.may_vanish(self, value: F64, rounding: Round) -> Bool {
  @allows(value, 0.0) and not is_wrong_side(value, 0.0, rounding)
}

// Returns whether the format would store every one of the values within the tolerance's margins,
// and on the rounding's side if it has one.
pub fn Format.meets(
  self,
  values: [F64],
  tolerance: Tolerance,
  rounding: Round = :half_even,
) -> Bool {
  claim result == every value in values {
    (@has_nan() or not value.is_nan())
      and tolerance.allows(value, @round(value, rounding))
      and is_on_side(value, @round(value, rounding), rounding)
  }

  claim result == every value in values { @keeps(value, tolerance, rounding) }

  @first_miss(values, tolerance, rounding) is none
}

simd fn Format.first_miss(self, values: [F64], tolerance: Tolerance, rounding: Round) -> Size? {
  claim if result is some(index) {
    index < values.size and not @keeps(values[index], tolerance, rounding)
  } else {
    every value in values { @keeps(value, tolerance, rounding) }
  }

  // The arms are alike on purpose, as parts/offsets.stet explains.
  simd512.enable()
  if @has_offset() {
    for index, value in values {
      if not @keeps(value, tolerance, rounding) { return index }
    }
  } else {
    for index, value in values {
      if not @keeps(value, tolerance, rounding) { return index }
    }
  }

  none
}

// A tolerance can't tell the two zeros apart, so this spends no time on plain zeros.
inline fn Format.keeps(self, value: F64, tolerance: Tolerance, rounding: Round) -> Bool {
  spec back = @without_plain_zeros().load(@without_plain_zeros().store(value, rounding).code)

  claim result
    == (@can_hold(value) and tolerance.allows(value, back) and is_on_side(value, back, rounding))

  format = @without_plain_zeros()
  stored = format.store(value, rounding)
  loaded = format.load(stored.code)

  // Only an overflow can end up on the wrong side, so most values are spared that test.
  proof only_overflows_go_astray(format, value, rounding)
  @can_hold(value)
    and tolerance.allows(value, loaded)
    and not (stored.has_overflowed and is_wrong_side(value, loaded, rounding))
}
