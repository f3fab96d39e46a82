// Under a rounding that has a direction, a proposal stores each value on that side.
import anyfloat { Tolerance, propose }

fn expect_proposal(
  values: [F64],
  tolerance: Tolerance,
  rounding: Round,
  name: Str,
  stored: [F64],
  may_use_offset: Bool = false,
) {
  format = propose(values, tolerance, rounding, may_use_offset)
  expect "{format}" == name
  expect format.pack(values, rounding).0.unpack() == stored
}

test "a proposal under the ceiling gives upper bounds" {
  values = List.filled_by(1000, i => F64(i) / 1000.0)
  format = propose(values, Tolerance { absolute: 0.02 }, :ceiling)
  stored = format.pack(values, :ceiling).0.unpack()
  for i, value in values { expect stored[i] >= value }
  expect stored[999] == 1.0
  expect "{format}" == "unsigned e1m6, bias 1, NaN only, subnormals"
}

test "a small negative value needs a sign under the floor, but not where 0 is on its side" {
  (values, tolerance) = ([-0.04, 0.5, 3.0], Tolerance { absolute: 0.05 })
  signed = "signed e3m1, bias 4, IEEE specials, subnormals"
  expect_proposal(values, tolerance, :floor, signed, [-0.0625, 0.5, 3.0])

  rounding = each(Round.ceiling, Round.down)
  unsigned = "unsigned e1m2, bias 0, NaN only, subnormals"
  expect_proposal(values, tolerance, rounding, unsigned, [0.0, 0.5, 3.0])
  expect propose(values, tolerance, rounding).pack(values, rounding).1.overflowed == 1
}

test "a proposal only lets a small value vanish if 0 is on the rounding's side" {
  (values, tolerance, rounding) = ([0.001, 1.0], Tolerance { absolute: 0.01 }, each(Round.all))
  if rounding is :ceiling | :up {
    name = "unsigned e3m1, bias 7, NaN only, subnormals"
    expect_proposal(values, tolerance, rounding, name, [0.0078125, 1.0])
  } else {
    name = "unsigned e1m0, bias 1, finite only, subnormals"
    expect_proposal(values, tolerance, rounding, name, [0.0, 1.0])
    expect propose(values, tolerance, rounding).encode(0.001, rounding).outcome is :vanished
  }
}

test "under the floor or up, -0.0 needs no sign, but the next value below it does" {
  rounding = each(Round.floor, Round.up)
  unsigned = "unsigned e1m0, bias 1, finite only, subnormals"
  expect_proposal([-0.0, 1.0], Tolerance {}, rounding, unsigned, [0.0, 1.0])

  signed = "signed e1m0, bias 1, finite only, subnormals"
  expect_proposal([-5e-324, 1.0], Tolerance { absolute: 1.0 }, rounding, signed, [-1.0, 1.0])
}

test "a proposal only holds a value at its largest if that's on the rounding's side" {
  (values, tolerance) = ([1.0, 9.0, 15.1], Tolerance { absolute: 0.2 })
  wide = "unsigned e1m5, bias -2, NaN only, subnormals"
  expect_proposal(values, tolerance, :up, wide, [1.0, 9.0, 15.25])

  rounding = each(Round.half_even, Round.floor, Round.down)
  narrow = "unsigned e1m3, bias -2, finite only, subnormals"
  expect_proposal(values, tolerance, rounding, narrow, [1.0, 9.0, 15.0])
}

test "a wide margin doesn't let the ceiling store everything as 0" {
  name = "unsigned e2m1, bias -1, NaN only, subnormals"
  expect_proposal([1.0, 9.0, 15.1], Tolerance { relative: 1.0 }, :ceiling, name, [2.0, 12.0, 16.0])
}

test "a proposal with an offset stays on the rounding's side" {
  expect_proposal(
    [1000.0, 1001.0, 1003.2],
    Tolerance { absolute: 0.9 },
    :ceiling,
    "unsigned e2m0, bias 1, finite only, subnormals, offset 1000",
    [1000.0, 1001.0, 1004.0],
    may_use_offset: true,
  )
}

test "a proposal with a negative offset stays on the rounding's side" {
  (values, tolerance) = ([-1000.0, -1001.0, -1003.2], Tolerance { absolute: 0.9 })
  rounding = each(Round.all)
  (name, last) = if rounding is :floor | :up {
    ("unsigned e2m0, bias 1, finite only, subnormals, offset -1000", -1004.0)
  } else {
    ("unsigned e1m1, bias 0, finite only, subnormals, offset -1000", -1003.0)
  }

  expect_proposal(values, tolerance, rounding, name, [-1000.0, -1001.0, last], may_use_offset: true)
}
