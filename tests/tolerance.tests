// What a tolerance allows, and when a format meets one.
import anyfloat { Format, Tolerance, e2m1, e4m3 }
import sim
import ../test/helpers/checks { should_meet }
import ./model

const infinity = F64.infinity()

test "either margin is enough, up to and including its edge" {
  tolerance = Tolerance { relative: 0.25, absolute: 1.0 }
  expect tolerance.allows(-8.0, -10.0) and tolerance.allows(-8.0, -6.0)
  expect not tolerance.allows(-8.0, -10.001) and not tolerance.allows(-8.0, -5.999)
  expect tolerance.allows(0.5, -0.5) and not tolerance.allows(0.5, 1.501)
  expect Tolerance {}.allows(-0.0, 0.0) and not Tolerance {}.allows(5e-324, 0.0)
}

test "no margin lets a value become or stop being a special" {
  tolerance = Tolerance { relative: infinity, absolute: infinity }
  expect tolerance.allows(infinity, infinity) and tolerance.allows(F64.nan(), F64.nan())
  expect not tolerance.allows(infinity, each(1e308, -infinity, F64.nan()))
  expect not tolerance.allows(each(1e308, F64.nan()), infinity)
  expect not tolerance.allows(1.0, F64.nan())
}

test "a format meets a tolerance on no values" {
  expect e2m1.meets([], Tolerance {}, each(Round.all))
}

test "no margin makes up for a special that the format lacks" {
  (rounding, endless) = (each(Round.all), Tolerance { absolute: infinity })
  expect not e2m1.meets([1.0, F64.nan()], endless, rounding)
  expect e4m3.meets([1.0, F64.nan()], Tolerance {}, rounding)
  expect not e4m3.meets([infinity], endless, rounding)
}

test "an error that's too large for an F64 is judged by its real size" {
  sign = each(1.0, -1.0)
  format = Format(1, 0, bias: -1000, is_signed: false, offset: sign.ldexp(1023))
  value = sign * -1e308  // This is off by 1.899 times its size.
  expect format.round(value) == sign.ldexp(1023)
  expect not format.meets([value], Tolerance { relative: each(1.7, 1.8, 1.89) })
  expect format.meets([value], Tolerance { relative: each(1.9, 2.0) })
  expect not format.meets([value], Tolerance { absolute: F64.max_value() })
  expect format.meets([value], Tolerance { absolute: infinity })
}

// Draws a finite value of either sign, and often one near the top of an F64's range.
fn any_number() -> F64 {
  anywhere = F64.from_bits(model.any_code(anyfloat.binary64))
  huge = F64.max_value() * (F64(Sim.below(1001)) / 1000.0)
  sim.one_of([anywhere, huge, huge]) * sim.one_of([1.0, -1.0])
}

test "a relative margin agrees with exact arithmetic, to within a last digit" (_seed: u64) {
  for _ in 0..20 {
    (x, stored) = (any_number(), any_number())
    near_edge = (stored / x - 1.0).abs() * (1.0 + (sim.one_of([1.0, -1.0])).ldexp(-Sim.below(54)))
    relative = sim.one_of([near_edge, any_number().abs(), F64(Sim.below(40)) / 10.0])

    // README.md says that a margin is coarser than this below 1e-308.
    if not relative.is_finite() or relative * x.abs() < F64.smallest_normal() { continue }
    error = model.exact(stored).sub(model.exact(x)).abs().mul(model.exact(1.0))
    limit = model.exact(relative).mul(model.exact(x).abs())
    is_close = error.sub(limit).abs().shl(52).compare(error) <= 0
    expect is_close or Tolerance { relative }.allows(x, stored) == (error.compare(limit) <= 0)
  }
}

test "a margin can't be negative or a NaN" {
  expect anyfloat.Margin.of(each(-1e-9, F64.nan())) is none
}

test "with an offset, a tolerance compares the original value with the one that comes back" {
  format = Format(2, 2, bias: 1, is_signed: false, offset: 1000.0)

  // 1001.3 comes back as 1001.25, which is 0.005% off, though it's 4% of the way from the offset.
  expect format.meets([1001.3], Tolerance { relative: 0.0001 })
  expect not format.meets([1001.3], Tolerance { relative: 0.00004 })
  expect format.meets([999.5], Tolerance { absolute: 0.5 })
  expect not format.meets([0.0], Tolerance { absolute: 0.5 })
}

test "an overflow within the margins only meets the tolerance on the rounding's side" {
  (rounding, tolerance) = (each(Round.all), Tolerance { absolute: 0.5 })
  expect e2m1.meets([6.1], tolerance, rounding) == (rounding is not :up | :ceiling)
  expect e2m1.meets([-6.1], tolerance, rounding) == (rounding is not :up | :floor)
  expect e2m1.round(6.1, rounding) == 6.0 and e2m1.round(-6.1, rounding) == -6.0

  from_1000 = Format(2, 2, is_signed: false, offset: 1000.0)
  expect from_1000.meets([999.9], tolerance, rounding) == (rounding is not :down | :floor)
}

test "down never crosses 0, and up takes any side for a zero" {
  (rounding, tolerance) = (each(Round.all), Tolerance { absolute: 10.0 })
  above = Format(2, 2, is_signed: false, offset: 1.0)
  below = Format(2, 2, is_signed: false, offset: -1.0)
  expect above.meets([-2.0], tolerance, rounding) == (rounding is not :up | :down | :floor)
  expect below.meets([2.0], tolerance, rounding) == (rounding is not :up | :down | :ceiling)

  zero = each(0.0, -0.0)
  expect above.meets([zero], tolerance, rounding) == (rounding is not :down | :floor)
  expect below.meets([zero], tolerance, rounding) == (rounding is not :down | :ceiling)
}

test "any format meets a tolerance just when a value is within it and on the rounding's side" (
  rounding: Round,
  _seed: u64,
) {
  format = sim.one_of([model.any_format(), model.any_format_with_offset()])
  tolerance = Tolerance {
    relative: sim.one_of([0.0, 0.01, 1.0, 3.0]),
    absolute: sim.one_of([0.0, format.largest().abs(), infinity]),
  }

  for x in List.filled_by(8, _ => model.any_value(format)) + [0.0, -0.0] {
    expect format.meets([x], tolerance, rounding) == should_meet(format, x, tolerance, rounding)
  }
}

test "plain zeros change no answer of meets" (rounding: Round, margin: u8) {
  format = model.any_format()
  plain = format.with_plain_zeros()
  values = List.filled_by(8, _ => model.any_value(format)) + [-5e-324, -0.0, -infinity]
  tolerance = Tolerance { relative: F64(margin % 4) / 2.0 }
  for x in values {
    expect plain.meets([x], tolerance, rounding) == format.meets([x], tolerance, rounding)
    expect plain.meets([x], tolerance, rounding) == should_meet(plain, x, tolerance, rounding)
  }
}
