// Only `:half_even` passes these, since each has a tie that goes down and a tie that goes up.
import anyfloat { Format, Tolerance, e2m1, propose }

test "encode, round and pack take a tie to the even code by default" {
  // The format's values here are 2, 3 and 4, and the codes of 2 and 4 are even.
  ties = [2.5, 3.5]
  expect ties.map(tie => e2m1.encode(tie).code) == [0b10_0, 0b11_0]
  expect ties.map(tie => e2m1.round(tie)) == [2.0, 4.0]
  expect e2m1.pack(ties).0.unpack() == [2.0, 4.0]
}

// A tie is equally far from both of its neighbors, so a tolerance only tells them apart if one is
// an infinity.
test "meets takes a tie to the even code by default" {
  tolerance = Tolerance { relative: 0.5 }
  expect Format(2, 0).meets([3.0], tolerance)      // It goes down to 2.
  expect not Format(2, 1).meets([3.5], tolerance)  // It goes up to infinity.
}

test "propose takes a tie to the even code by default" {
  // This holds 0, 1, 2 and infinity, and 3 goes down to 2.
  expect propose([1.0, 3.0, F64.infinity()], Tolerance { relative: 0.4 })
    == Format(2, 0, is_signed: false)

  // This holds 0, 4 and infinity. A bias of -1 would hold 2, but 3 would go up to infinity.
  expect propose([3.0, F64.infinity()], Tolerance { absolute: 1.0 })
    == Format(1, 1, bias: -2, is_signed: false)
}
