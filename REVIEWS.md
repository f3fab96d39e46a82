# Reviews

## 2027-01-07, of 8d55886
No wrong pattern, report or proposal was found. One kind of proposal is very slow.

### Bugs, worst first
**1. `propose` takes over a minute on about a thousand values.** It was seen with a relative margin of 1 or more, `:up` or `:ceiling`, and data that grows to the top of an F64's range and includes an infinity. That's asking for upper bounds within a factor of two on a series that has blown up.

```stet
values = List.filled_by(1024, i => (1.0).ldexp(i)) + [F64.max_value(), F64.infinity()]
format = anyfloat.propose(values, Tolerance { relative: 1.0 }, :up)
```

It should take well under a second: README.md gives 0.1 s for ten million values and 30 ms for a few, and a stricter margin gets the same format at once. The format is right, but these are the times in a build, with AVX-512:

| Values, with `:up` | `relative: 1.0` | A stricter margin |
|-|-|-|
| Those above | 73 s, and 79 s on a second run | 0.001 s at 0.999 |
| 1.01^i, for i below 72,000 | 14 s | 0.001 s at 0.999 |
| exp(710 i / n), for i below n = 100,000 | 15 s | 0.003 s at 0.99 |
| The same, for n = 10,000,000 | 30 s | 0.17 s at 0.99 |

The last three overflow to infinity by themselves. With `may_use_offset: true` the last takes 36 s, where NOTES.md says under a second. The first takes 0.25 s under `:half_even`, and under 1 ms without its infinity.

**2. Very minor: `meets` accepts an error that's too large for an F64.** `Format(1, 0, bias: -1000, is_signed: false, offset: (1.0).ldexp(1023))` stores -1e308 as 8.99e307, which is off by 1.9 times its size. So `meets([-1.0e308], Tolerance { relative: 1.8 })` should be false, as NOTES.md has F64 differ from exact arithmetic only below 1e-308. It's true. That fits README.md's "worked out in F64", and real data is unlikely to get there.

### Known gaps, for the owner to decide
Each is documented, and was tried.
- **Plain zeros leave -0.0 as minus zero,** though the ticket says "whatever would be stored as minus zero". Ordinary arithmetic makes -0.0: e4m3 with plain zeros packs `[-2.0 * 0.0, (-0.3).round(), 0.0]` as 80 80 00. So masked, rounded or repacked data still has the random bits that the ticket wants gone, and no report shows it. Adding 0.0 first does work in a build. This is the open question in NOTES.md.
- **One tiny value can triple the width.** To three digits, exp(-i²/200) takes 19 bits for i below 370, and 62 for i below 400. `absolute: 1e-307` brings it back to 19.
- **A margin is coarse below 1e-308.** With `relative: 0.001`, the proposal for 2.97e-321 stores it 0.17% off.
- **An offset chosen by hand can beat the proposal.** 100.75 and 102.25, within an absolute 0.25, get 2 bits from the offset 100, where 1 bit from 101 meets it.
- **A proposal can overflow on its own data.** 1, 9 and 15.1, within an absolute 0.2 under `:up`, report one overflow. A caller who treats any overflow as an error would reject it.
- **The bytes have no header,** so a wrong format or count goes unnoticed if the size fits: e4m3's 1.0 reads as 0.5 in e5m2. A negative count, as from a damaged file, panics.

### What was tried
- 608,639 values in 7,450 random formats, of which 779 had an offset and 2,961 plain zeros, against a new model in exact fractions. They included ties, their neighbors, both zeros, infinities, NaNs and the extreme biases, in all seven roundings. The bytes, reports, `unpack` and `get` all agreed, with and without AVX-512.
- 300 small proposals, with and without offsets. Each met its tolerance in that model, and no format one bit narrower did, of those with up to 5 exponent bits and a moderate bias.
- About 19,000 timed proposals for one or ten million values, of 22 kinds, as generated, reversed and shuffled, and some with a NaN or an infinity. Apart from bug 1, ten million values took under a second, or up to 2.4 s without AVX-512 if all were below 1e-308.
- The package added to a new program: README.md's first example, formats as a Map's keys, empty bytes and nonzero padding. Packing took 5.8 ns a value with plain zeros, and 5.6 without.
- Each line that README.md calls proved, against its claims. None was false.
