# Notes

## Open questions about the spec
None.

## Rules that must always hold
These hold with an offset or plain zeros too.

1. Every finite bit pattern decodes to its exact value, and survives encoding again unchanged. An offset adds no error of its own.
2. Rounding never reverses the order of two values.
3. Rounding is exact: I get the very value that my rounding mode calls for.
4. What I unpack is what I packed, rounded, and it takes no more bits than the format's width for each value.
5. The report counts every value that changed, once, and no others.
6. A proposed format meets the tolerance on every value that I supplied. So under floor, ceiling, down or up, it never stores one on the wrong side.
7. No narrower supported format does. For a proposal, the supported formats are its candidates, as given below.
8. With plain zeros, every value that vanishes is stored as the pattern of all zeros.
9. Plain zeros change nothing about a stored value but the sign of a zero. A format meets a tolerance with them just when it does without them.

## Other rules that a user would notice
### Formats
- The supported formats have 1 to 11 exponent bits, 0 to 52 fraction bits and a bias from -1023 to 1023, and their normal values are all normal F64s. That's costly for data below 1e-308: to three digits, exp(-i²/200) takes 19 bits for i below 370, but 62 bits for i below 400.
- Without subnormals, the lowest exponent is a normal one, apart from the pattern of all zeros. So such a format doesn't match hardware that flushes to zero on its smallest values, and a format with no 0, such as OCP's E8M0, can't be defined.
- With an offset, a pattern that would stand for v stands for exactly offset + v, or offset - v if the offset is negative. The infinity has the offset's sign. An offset of 0 or -0 means none, and reads back as 0.
- A format's unit is 2^(1 - bias - fraction bits), or half of that without subnormals. An offset needs an unsigned format, has to be a finite, whole number of units, and has to leave every finite value under 2^53 units from zero and within an F64's range. Otherwise the error names it, unless the widths or the bias are at fault too.
- Formats with different offsets are unequal, and one with an offset prints it last. Its smallest value is the offset, and its largest is the finite one farthest from zero, with its sign.
- Plain zeros are off unless I ask for them, when I define a format or afterward, and asking never fails. A signed format with them is unequal to the one without, and prints ", plain zeros" last. An unsigned format stays as it is, with the option off.

### Storing values
- A signed format keeps the sign of -0.0, even with plain zeros, as rule 1 needs. Without plain zeros, it also keeps the sign of any other value that becomes a zero. An unsigned one with no offset stores -0.0 as 0, and counts that as exact.
- With plain zeros, any value but -0.0 that would be stored as minus zero is stored as the pattern of all zeros, with the same outcome. That includes one that overflows in a format whose only finite value is zero. The width, the layout and decoding don't depend on the option.
- With an offset, each rounding goes by the real value, so `:floor` never goes higher and `:down` is toward zero. A value that's rounded to the offset counts as rounded, and nothing vanishes.
- A value that's nearer to zero than the offset, or of the other sign, is stored as the offset and has overflowed, in every rounding. That goes for an infinity too.
- Any other infinity that's packed into a format without one becomes the largest value of its sign, and has overflowed. It never becomes a NaN.
- A NaN loses its sign and payload. An `:ieee` format stores it as the quiet NaN.
- A tie under `:half_even` goes to the even bit pattern, whatever the offset, so with no fraction bits it goes to the even exponent field.
- Packing takes about as long with plain zeros as without.
- `Packed` doesn't look at the padding of the bytes that it's given.

### Proposals
- A tolerance compares the original value with the one that comes back, and is worked out in F64. That differs from exact arithmetic by more than a last digit only where `relative * |x|` is below 1e-308: with `relative: 0.001`, 2.97e-321 may be stored as 2.964e-321, which is 0.17% off. An error that's too large for an F64 is judged by its real size.
- Under a rounding that has a direction, a format only meets a tolerance if each finite value also comes back on that side: no higher under floor, no lower under ceiling, from zero to the value under down, and at the value or beyond it under up, where any side will do for a zero. `Tolerance.allows` takes no rounding, and only looks at the margins.
- A proposal may overflow within its margins, on the rounding's side or under a half rounding, as when 15.1 is held at a largest value of 15. So its report can count overflows, which include any small negative value that an unsigned format stores as 0.
- The candidates are the formats with no offset. If the caller allows an offset, and the finite values are all above zero or all below it, each unsigned format is also a candidate with one offset: the finite value nearest to zero, rounded toward zero to a whole number of its units. An offset that's 0 or refused adds no candidate, and no others are searched.
- Of the candidates that are equally narrow, a proposal has no offset if it can, and then the fewest exponent bits. Next it prefers `:ieee` to `:nan_only` to `:finite`, then subnormals, then a sign, then the bias nearest to the standard one, and then the lower bias.
- A proposal with no offset has a sign just when some negative value can't be stored as 0 within the tolerance, and under floor or up none can. Otherwise dropping the sign saves a bit, so the preference for a sign never decides.
- A proposal never has plain zeros, and nor does a ready-made format.
- A proposal for no values, or only zeros, is 1 bit wide.
- In a native build, a proposal for data that reaches the ends of an F64's range takes under a second, or under three for ten million values, whatever its order, margins and rounding.
- With an offset, proposing, packing and unpacking ten million values each take under a second.
