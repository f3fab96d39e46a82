# Notes

## Rules that must always hold
These hold with an offset or plain zeros too.

1. Every finite bit pattern decodes to its exact value, and survives encoding again unchanged.
2. Rounding is exact: a value becomes the very one that its rounding mode calls for. It never reverses the order of two values.
3. Unpacking gives what was packed, rounded, and each value takes no more bits than the format's width.
4. The report counts every value once, and calls it exact just when it's unchanged.
5. A proposed format meets the tolerance on every supplied value, and no narrower candidate does. So under floor, ceiling, down or up, it never stores a value on the wrong side.
6. With plain zeros, every value that vanishes is stored as the pattern of all zeros. They change nothing but the sign of a zero, so a format meets a tolerance with them just when it does without.

## Other rules that a user would notice
SPEC.md and README.md give the rest.

- Formats with different offsets are unequal, and an offset of -0 reads back as 0. A format prints its offset or its plain zeros last.
- An unsigned format with no offset stores -0.0 as 0, and counts that as exact.
- An infinity that's packed into a format without one has overflowed, and becomes the end of the range that's nearest to it. It never becomes a NaN.
- A tie under `:half_even` goes to the even bit pattern, whatever the offset, so with no fraction bits it goes to the even exponent field.
- `Packed` doesn't look at the padding of the bytes that it's given.
- `Tolerance.allows` takes no rounding, and only looks at the margins.
- Of the candidates that are equally narrow, a proposal has no offset if it can, and then the fewest exponent bits. Next it prefers `:ieee` to `:nan_only` to `:finite`, then subnormals, then a sign, then the bias nearest to the standard one, and then the lower bias. The sign never decides, since dropping one that isn't needed saves a bit.
- With an offset, proposing, packing and unpacking ten million values each take under a second in a native build.
