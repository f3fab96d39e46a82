# anyfloat
A full-size float is wasteful when three digits will do. This package finds the narrowest float format, of 1 to 64 bits, that keeps your data within a tolerance, and packs the data in it with exact rounding.

## Propose, pack and unpack
Add the package to a Stet program with `stet add PATH_TO_THIS_FOLDER local/anyfloat`. Put this in src/main.stet, and run it with `stet run`:

```stet
import local/anyfloat { Packed, Tolerance }

fn main() {
  readings = [21.37, 19.02, -3.5, 0.004, 250.0]

  // Propose a format that keeps three digits.
  format = anyfloat.propose(readings, Tolerance { relative: 0.001 })
  Console.print("{format}")  // signed e4m9, bias 7, IEEE specials, subnormals

  // Pack the readings, in 14 bits each.
  (packed, report) = format.pack(readings)
  Console.print("{packed.bytes.size} bytes")  // 9 bytes
  Console.print("{report}")  // 2 exact, 3 rounded, 0 vanished, 0 overflowed

  // Unpack them, from the format, the count and the bytes.
  stored = Packed(format, readings.size, packed.bytes).unpack()
  Console.print("{stored}")  // [21.375, 19.03125, -3.5, 0.003997802734375, 250]
}
```

demo/main.stet is a longer example.

**The bytes have no header,** so save the count and the format with them. A `Format` can't be saved as it is. Save its eight settings, which are `exponent_bits`, `fraction_bits`, `bias`, `is_signed`, `specials`, `has_subnormals`, `offset()` and `has_plain_zeros`, and pass them back to `Format` in that order. A wrong setting can give wrong numbers with no error.

## Calls
| Call | What it does |
|-|-|
| `propose(values, tolerance, rounding, may_use_offset)` | Returns a narrowest format that meets the tolerance. Pack with the same rounding. |
| `format.meets(values, tolerance, rounding)` | Says whether a format meets it. |
| `format.pack(values, rounding)` | Returns a `Packed` and a `Report`. |
| `packed.unpack()`, `packed.get(index)` | Return all of the values, or one. |
| `packed.bytes` | Holds the bit patterns end to end, lowest bit first, with zeros to fill the last byte. |
| `Packed(format, count, bytes)` | Takes such bytes back. It fails unless their size is `format.packed_size(count)`. |
| `format.encode(value, rounding)`, `format.decode(code)` | Return one value's bit pattern, as `code`, with its `outcome`, or a pattern's value. |
| `format.round(value, rounding)` | Returns what a value would be stored as. |

The rounding is `:half_even` if you leave it out, or else `:half_up`, `:half_down`, `:floor`, `:ceiling`, `:down` (toward zero) or `:up` (away from it).

`pack`, `encode` and `round` fail on a NaN if the format has none. Otherwise a NaN loses its sign and payload, and an `:ieee` format stores the quiet one. The report counts each value once:
- An `exact` value comes back equal, or is a NaN that comes back as one.
- One that has `vanished` was rounded to 0, and a `rounded` one to something else.
- One that has `overflowed` is out of range even after rounding. It becomes an infinity, or the largest value if the format has no infinity or the rounding is toward zero. In an unsigned format with no offset, any negative value overflows to 0.

**Three mistakes panic:** a pattern for `decode` that doesn't fit the width, a count that isn't from 0 to 2^56, and a margin that's negative or NaN. Test any that comes from outside by `format.has_code(code)`, `Size.of(count)` or `anyfloat.Margin.of(margin)`. A program that does can declare `must not panic`.

## Tolerances
A tolerance has an `absolute` margin and a `relative` one, which are 0 if left out. A finite `x` may be stored as a finite `y` if `|y - x| <= absolute` or `|y - x| <= relative * |x|`. That's worked out in F64, but an error that's too large for one is judged by its real size. An infinity or a NaN has to stay what it is.

If the rounding has a direction, `y` also has to be on that side of `x`, so a proposal gives safe bounds. It's no higher under `:floor`, no lower under `:ceiling`, and from zero to `x` under `:down`. Under `:up` it's at `x` or beyond, and any side will do for a zero. So under `:floor` or `:up`, a value below zero needs a sign or an offset.

**A proposal fits just the data that it was given,** and may have no room for anything larger. Its report can even count overflows that are within the tolerance, as when 15.1 is held at a largest value of 15.

**Values below 1e-308 are costly.** A tail that decays to 0 can force up to 52 fraction bits, since the bias stops at 1023. If such values may be stored as 0, say so with `absolute: 1e-307`. And where the error that you allow is below 1e-308, the real error can be up to twice that.

## Choosing a format yourself
`binary64`, `binary32`, `binary16`, `bfloat16`, `e5m2`, `e4m3` and `e2m1` are ready-made. `Format(exponent_bits, fraction_bits)` makes others, with 1 to 11 exponent bits and 0 to 52 fraction bits. It fails unless the bias is from -1023 to 1023 and every normal value has an exponent from -1022 to 1023, so that every value is exactly an F64. Its options go by name:

| Option | Default | Meaning |
|-|-|-|
| `bias` | 2^(exponent_bits - 1) - 1 | A normal value is 1.fraction × 2^(exponent field - bias). |
| `is_signed` | `true` | There's a sign bit. |
| `specials` | `:ieee` | The top exponent holds infinity and, if there are fraction bits, NaN. `:nan_only` sets aside just the pattern of all ones, for NaN, and `:finite` sets aside none. |
| `has_subnormals` | `true` | Without them, the lowest exponent is a normal one, but the pattern of all zeros is still 0. So the smallest values don't match hardware that flushes to zero, and a format with no 0, such as OCP's E8M0, can't be defined. |
| `offset` | 0, for none | The values start there, and run away from zero. |
| `has_plain_zeros` | `false` | A value that becomes 0 loses its sign. |

A format has `width()`, `largest()`, `smallest()`, `has_infinity()` and `has_nan()`.

```stet
(packed, report) = anyfloat.Format(4, 3).pack([21.37, 19.02, -3.5, 0.004, 250.0])
Console.print("{packed.unpack()}")  // [22, 20, -3.5, 0.00390625, Infinity]
Console.print("{report}")  // 1 exact, 3 rounded, 0 vanished, 1 overflowed
```

## Offsets
Measurements far from zero waste bits on what they all share. An offset saves those, and the report and the tolerance still describe your own numbers.

```stet
times = List.filled_by(256, i => 1.8e9 + F64(i))  // These take 31 bits with no offset.
format = anyfloat.propose(times, Tolerance {}, may_use_offset: true)
Console.print("{format}")  // unsigned e1m7, bias -6, finite only, subnormals, offset 1800000000

by_hand = anyfloat.Format(2, 2, is_signed: false, offset: -1000.0)
Console.print("{by_hand.round(-1001.1, :floor)}")  // -1001.25
```

A pattern that would stand for v stands for offset + v, or offset - v if the offset is negative. So the infinity has the offset's sign, `smallest()` is the offset, and `largest()` is the finite value farthest from zero. Rounding goes by the real value, and nothing vanishes. A value that's nearer to zero than the offset, or of the other sign, is stored as the offset and has overflowed, in every rounding and even if it's an infinity.

A format's *unit* is 2^(1 - bias - fraction_bits), or half of that without subnormals. `Format` refuses an offset unless it's a finite, whole number of units, the format is unsigned, and every finite value stays less than 2^53 units from zero and within an F64's range.

A proposal's *candidates* are all the formats with no offset. With `may_use_offset: true`, if the finite values are all above zero or all below it, each unsigned format is also tried with one offset, if it can have it: the finite value nearest to zero, rounded toward zero to a whole number of units. **Other offsets aren't searched,** so one that you choose may give a narrower format.

## Plain zeros
A negative value that vanishes keeps its sign bit, so a sparse array compresses badly. With plain zeros, whatever would become minus zero is stored as the pattern of all zeros. `with_plain_zeros()` turns them on, and never fails. It makes a signed format unequal to the original, though each reads the other's bytes, and leaves an unsigned one as it is. Proposals and the ready-made formats never have them.

```stet
(packed, _) = anyfloat.e4m3.with_plain_zeros().pack([-0.0001, 0.0001, -1.0])
Console.print("{packed.bytes[0]}")  // 0, where e4m3 gives 128
```

**-0.0 itself keeps its sign,** since every finite pattern has to survive decoding and encoding. It comes from ordinary arithmetic, such as multiplying a negative value by a mask of 0, and from unpacking bytes that were packed without plain zeros. If your data may hold it, add 0.0 to each value first, which changes no other number.

## Speed
In a native build with AVX-512, packing and unpacking take a few nanoseconds a value, and a proposal for ten million values takes about 0.1 s. Even a few values can take 30 ms if they need many fraction bits. An offset can double these times, and plain zeros make little difference. Without AVX-512 everything is slower, and proposals and offsets take three or four times as long. A JavaScript build is far slower still.

Wide margins, huge values and specials leave a proposal within those times, but arithmetic below 1e-308 doesn't. Ten million such values can take 0.4 s, or 2 s without AVX-512, and a relative margin that small can make just a few take 0.15 s. A proposal may read the data more than once, with no proved bound.

To time it yourself, run `stet build bench/main.stet -o tmp/bench && tmp/bench`.

## What's proved
These hold for every supported format, rounding and input. parts/meaning.stet defines the terms, and parts/laws.stet has the rules that span several calls.

- Decoding gives a pattern's exact value, even with an offset, and every finite pattern survives decoding and encoding again unchanged.
- Encoding gives the pattern that the rounding calls for, and treats overflows, NaNs and offsets as this page says. A value in range is never rounded the wrong way or past another of the format's values, and the `half` roundings give a nearest one.
- Rounding never reverses the order of two values.
- `pack` lays out the patterns as this page says, in the fewest bytes, and unpacking gives the rounded values. The report's counts are right, and a number is called exact just when it comes back equal.
- `meets` is true just when each value would come back within the margins and on the rounding's side.
- A proposed format meets the tolerance on every supplied value, so packing them succeeds, and no narrower candidate meets it. Of those that are equally narrow, it's the first in the order that NOTES.md gives.
- A proposal has an offset only if you allow one and that makes it narrower, and never has plain zeros. If you allow no offset, it has a sign just when some negative value can't be stored as 0 within the tolerance. For no values, or only zeros, it's one bit wide.
- Plain zeros store all zeros in place of minus zero, for every value but -0.0. They change no other pattern, and no outcome, width, decoding or answer of `meets`.
- `Format` and `with_plain_zeros` give the settings that you ask for, except that an unsigned format never has plain zeros. The options and the rounding have the defaults given above.
- `Format`, `encode`, `round`, `pack` and `Packed` fail just when this page says. `NanAt` names the first NaN, `WrongSize` has both sizes, and `Unsupported` names a width that's out of range, or else the bias, or else the offset.
- `pack`, `unpack` and `propose` always finish, and nothing panics, short of running out of memory or the three mistakes above, which are checked at run time.

Margins are proved as they're worked out in F64, and not in exact arithmetic. The proofs rely on the claims of Stet's own libraries, and don't cover the machine code.

## What's only tested
- A margin agrees with exact arithmetic to within a last digit, unless the error that it allows is below 1e-308. It's 0 if left out.
- The ready-made formats are the standard ones.
- A format that's rebuilt from its eight settings equals the original.
- With no offset, two biases never tie in a proposal. The search doesn't rely on it.
- On data that reaches the ends of an F64's range, a native proposal takes under a second, or under three for ten million values, whatever the order, margins and rounding.
- A program that declares `must not panic` is released, whichever calls it makes.
- Messages, formats and reports print as they should.
- The built vector loops agree with the code for one value, on hundreds of formats in every rounding. That's tried without AVX-512, and with it if the machine has it.
