# Notes

## Open questions about the spec
- **What does a format without subnormals do with its lowest exponent?** Hardware that flushes to zero reads all of those patterns as 0, so they couldn't survive decoding and encoding. Here they're ordinary normal numbers instead, apart from the pattern of all zeros, which is 0. So such a format doesn't match that hardware on its smallest values, and a format with no 0, such as OCP's E8M0, can't be defined.
- **Which formats are "supported"?** Those with 1 to 11 exponent bits and 0 to 52 fraction bits, whose bias is from -1023 to 1023, and whose normal values are all normal F64s. Every value is then exactly an F64, which the round trip needs. That would also hold with a bias of up to 1075 less the fraction bits, and leaving those out is costly for data below 1e-308. To three digits, exp(-i²/200) takes 19 bits for i below 370, but 62 bits for i below 400, where about 20 would do. Allowing them means reworking encoding, decoding and their proofs.
- **May a proposed format overflow?** Yes, where what it stores is still within the tolerance, as when 15.1 is held at a largest value of 15. Ruling that out would pass over a narrower format that meets the tolerance. So a report on a proposal can count overflows, which include any small negative value that an unsigned format stores as 0.
- **Should a tolerance be worked out exactly?** It's worked out in F64, as a caller would write it. The two differ by more than a last digit only where `relative * |x|` is below 1e-308, and is rounded to a multiple of 5e-324. With `relative: 0.001`, a proposal stores 2.97e-321 as 2.964e-321, which is 0.17% off. Exact arithmetic would refuse that, but also 10 stored as 13 with `relative: 0.3`, since that F64 is just under 3/10.

## Rules that must always hold
1. Every finite bit pattern survives decoding and encoding again unchanged.
2. Rounding never reverses the order of two values.
3. Rounding is exact: I get the very value that my rounding mode calls for.
4. What I unpack is what I packed, rounded, and it takes no more bits than the format's width for each value.
5. The report counts every value that changed, once, and no others.
6. A proposed format meets the tolerance on every value that I supplied.
7. No narrower supported format does.

## Other rules that a user would notice
- Of the formats that are equally narrow, a proposal has the fewest exponent bits. Next it prefers `:ieee` to `:nan_only` to `:finite`, then subnormals, then a sign, and then the bias nearest to the standard one.
- A proposal has a sign just when some negative value can't be stored as 0 within the tolerance. Otherwise dropping the sign saves a bit, so the preference for a sign never decides.
- A proposal for no values, or only zeros, is 1 bit wide.
- A signed format keeps the sign of a zero, and of a value that vanishes. An unsigned one stores -0.0 as 0, and counts that as exact.
- A NaN loses its sign and payload. An `:ieee` format stores it as the quiet NaN.
- A tie under `:half_even` goes to the even bit pattern, so with no fraction bits it goes to the even exponent field.
- An infinity that's packed into a format without one becomes the largest value of its sign, and has overflowed. It never becomes a NaN.
- `Packed` doesn't look at the padding of the bytes that it's given.
