// No caller can see where the sign comes in this order, since the narrowest formats that meet a
// tolerance never differ in it. tests/preferring.tests has the rest.
test "shapes with subnormals are tried first, and then those with a sign" {
  expect shapes_of(4)[..4].map(shape => (shape.has_subnormals, shape.is_signed))
    == [(true, true), (true, false), (false, true), (false, false)]
}
