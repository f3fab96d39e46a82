// Which format is proposed, of those that are equally narrow.
import anyfloat { Format, Tolerance, propose }
import sim
import ./model

const infinity = F64.infinity()

// The rival has to be one that could have been proposed, or the case would show nothing.
fn expect_preferred(values: [F64], tolerance: Tolerance, chosen: Format, rival: Format) {
  expect rival.width() == chosen.width() and rival.meets(values, tolerance)
  expect propose(values, tolerance) == chosen
}

fn unsigned(
  exponent_bits: Int,
  fraction_bits: Int,
  bias: Int,
  specials: anyfloat.Specials,
  has_subnormals: Bool = true,
) -> Format {
  Format(
    exponent_bits,
    fraction_bits,
    bias,
    is_signed: false,
    specials: specials,
    has_subnormals: has_subnormals,
  )
}

test "a proposal prefers fewer exponent bits to better specials" {
  expect_preferred(
    [1.0, 2.0],
    Tolerance {},
    unsigned(1, 1, 0, :nan_only),
    rival: unsigned(2, 0, 1, :ieee),
  )
}

test "a proposal prefers IEEE specials, then NaN only, and then none" {
  expect_preferred(
    [0.0],
    Tolerance {},
    unsigned(1, 0, 0, :ieee),
    rival: unsigned(1, 0, 0, :nan_only),
  )
  expect_preferred(
    [1.0, 2.0],
    Tolerance {},
    unsigned(1, 1, 0, :nan_only),
    rival: unsigned(1, 1, 0, :finite),
  )
}

test "a proposal prefers better specials to subnormals" {
  chosen = unsigned(1, 1, 0, :ieee, has_subnormals: false)
  expect_preferred([1.5], Tolerance {}, chosen, rival: unsigned(1, 1, 1, :finite))
}

test "a proposal prefers subnormals to the standard bias" {
  rival = unsigned(1, 1, 0, :ieee, has_subnormals: false)
  expect_preferred([1.6, infinity], Tolerance { relative: 0.3 }, unsigned(1, 1, -1, :ieee), rival)
}

test "a proposal has a sign only if a negative value can't be stored as 0" {
  expect not propose([1.0, -0.0], Tolerance {}).is_signed
  expect not propose([1.0, -0.25], Tolerance { absolute: 0.25 }).is_signed
  expect propose([1.0, -0.26], Tolerance { absolute: 0.25 }).is_signed
  expect propose([-infinity], Tolerance { absolute: infinity }).is_signed
}

// The order that NOTES.md gives, with the best first.
fn demerits(format: Format) -> (Bool, Int, Int, Bool, Bool, Int, Int) {
  specials = match format.specials {
    :ieee => 0
    :nan_only => 1
    :finite => 2
  }

  standard_bias = (1 << (format.exponent_bits - 1)) - 1
  distance = (format.bias - standard_bias).abs()
  (
    format.offset() != 0.0,
    format.exponent_bits,
    specials,
    not format.has_subnormals,
    not format.is_signed,
    distance,
    format.bias,
  )
}

fn has_same_shape(a: Format, b: Format) -> Bool {
  (a.is_signed, a.exponent_bits, a.fraction_bits, a.specials, a.has_subnormals)
    == (b.is_signed, b.exponent_bits, b.fraction_bits, b.specials, b.has_subnormals)
}

test "a proposal is the best of all the formats of its width that would do" (
  rounding: Round,
  _seed: u64,
) {
  scale = sim.one_of([Sim.below(12) - 9, Sim.below(2000) - 1000, -1028, 1017])
  values = List.filled_by(1 + Sim.below(3), _ => F64(Sim.below(80) - 16).ldexp(scale))
    + [infinity, F64.nan()].filter(_ => Sim.below(4) == 0)
  tolerance = Tolerance {
    relative: sim.one_of([0.0, 0.1, 0.3, 0.9, 3.0]),
    absolute: F64(sim.one_of([0, 1, 8])).ldexp(scale),
  }

  format = propose(values, tolerance, rounding)
  rivals = model.formats_of(format.width(), List.filled_by(2049, i => i - 1024))
    .filter(other => other.meets(values, tolerance, rounding))
  expect rivals.has(format)
  expect rivals.all(other => other == format or demerits(format) < demerits(other))

  // Two biases never tie for the nearest, since those that work are consecutive.
  biases = rivals.filter(other => has_same_shape(other, format)).map(other => Int(other.bias))
  expect biases == List.filled_by(biases.size, i => biases[0] + i)
}

test "a proposal that may use an offset is the best of all the candidates that would do" (
  rounding: Round,
  _seed: u64,
) {
  scale = sim.one_of([Sim.below(12) - 9, Sim.below(1960) - 1000, -1074, -1028, 971, 1017])
  base = sim.one_of([Sim.below(40) - 8, Sim.below(1 << 20), (1 << 53) - 1 - Sim.below(40)])
  sign = sim.one_of([1.0, -1.0])
  values = List.filled_by(1 + Sim.below(4), _ => sign * F64(base + Sim.below(12)).ldexp(scale))
    + [infinity, -infinity, F64.nan()].filter(_ => Sim.below(8) == 0)
  tolerance = Tolerance {
    relative: sim.one_of([0.0, 0.0, 1e-6, 0.01, 0.3]),
    absolute: sim.one_of([0.0, 0.5, 1.0, 3.0]).ldexp(scale),
  }

  format = propose(values, tolerance, rounding, may_use_offset: true)
  expect format.meets(values, tolerance, rounding)
  if format.offset() == 0.0 { expect format == propose(values, tolerance, rounding) }

  // Such data seldom needs more than 5 bits, and searching every wider format would be slow.
  for width in 1..=min(format.width(), 5) {
    formats = model.formats_of(width, List.filled_by(2049, i => i - 1024))
    rivals = (formats + model.offset_candidates(formats, values)).filter(
      other => other.meets(values, tolerance, rounding)
    )
    expect if width < format.width() {
      rivals.is_empty()
    } else {
      rivals.min_by(demerits) == format
    }
  }
}
