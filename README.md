# anyfloat
Packs floats into formats of any width from 1 to 64 bits, with exact rounding, and finds the narrowest format that meets a tolerance on your data.

Add it to a Stet program with `stet add PATH_TO_THIS_FOLDER local/anyfloat`, and then:

```stet
import local/anyfloat { Format, Packed, Tolerance }

fn main() {
  readings = [21.37, 19.02, -3.5, 0.004, 250.0]

  // A sign, 4 exponent bits and 3 fraction bits.
  (bytewide, report) = Format(4, 3).pack(readings)
  Console.print("{bytewide.unpack()}")  // [22, 20, -3.5, 0.00390625, Infinity]
  Console.print("{report}")  // 1 exact, 3 rounded, 0 vanished, 1 overflowed

  // Or ask for three digits.
  format = anyfloat.propose(readings, Tolerance { relative: 0.001 })
  Console.print("{format}")  // signed e4m9, bias 7, IEEE specials, subnormals
  (packed, _) = format.pack(readings)

  // The bytes have no header, so keep the format and the count with them.
  Console.print("{Packed(format, readings.size, packed.bytes).unpack()}")
}
```

demo/main.stet is a longer example.

## Formats
`Format(exponent_bits, fraction_bits)` takes 1 to 11 exponent bits and 0 to 52 fraction bits. It fails unless the bias is from -1023 to 1023 and every normal value has an exponent from -1022 to 1023, so that every value is exactly an F64. These options go by name:

| Option | Default | Otherwise |
|-|-|-|
| `bias` | 2^(exponent_bits - 1) - 1 | A normal value is 1.fraction × 2^(exponent field - bias). |
| `is_signed` | `true` | There's no sign bit. |
| `specials` | `:ieee`: the top exponent holds infinity and, if there are fraction bits, NaN | `:nan_only` sets aside just the pattern of all ones, for NaN. `:finite` sets aside none. |
| `has_subnormals` | `true` | The lowest exponent is a normal one, except that the pattern of all zeros is 0. So its smallest values don't match hardware that flushes to zero, and a format with no 0, such as OCP's E8M0, can't be defined. |
| `offset` | 0 or -0, for none | The values start there, and run away from zero. See Offsets, below. |
| `has_plain_zeros` | `false` | A value that becomes 0 loses its sign. See Plain zeros, below. |

`binary64`, `binary32`, `binary16`, `bfloat16`, `e5m2`, `e4m3` and `e2m1` are ready-made. A format has `width()`, `offset()`, `largest()`, `smallest()`, `has_infinity()` and `has_nan()`.

## Calls
| Call | What it does |
|-|-|
| `format.pack(values, rounding)` | Returns a `Packed` and a `Report`. It fails on a NaN if the format has none. |
| `packed.unpack()`, `packed.get(index)` | Return all of the values, or one. |
| `packed.bytes` | The bit patterns end to end, lowest bit first, with zeros to fill the last byte. |
| `Packed(format, count, bytes)` | Takes such bytes back. It fails if their size isn't `format.packed_size(count)`. |
| `format.encode(value, rounding)` | Returns one value's bit pattern, as `code`, and its `outcome`. |
| `format.decode(code)` | Returns a bit pattern's value. The pattern has to fit the width, which `has_code` tests. |
| `format.round(value, rounding)` | Returns what a value would be stored as. |
| `propose(values, tolerance, rounding, may_use_offset)` | Returns a narrowest format that meets the tolerance, with no offset unless you allow one. Pack with the same rounding. |
| `format.meets(values, tolerance, rounding)` | Says whether a format meets it. |

**Rounding** is Stet's `Round`: `:half_even` if you leave it out, `:half_up`, `:half_down`, `:up`, `:down`, `:ceiling` or `:floor`. "Up" is away from zero, and "down" is toward it.

**The report** counts each value once:
- `exact`: it comes back equal, or is a NaN that comes back as one.
- `overflowed`: it's outside the range, even after rounding. It becomes an infinity, or the largest value if the format has no infinity or the rounding is toward zero. In an unsigned format with no offset, any negative value overflows to 0.
- `vanished`: it was rounded to 0.
- `rounded`: it was rounded to something else.

**A tolerance** has an `absolute` margin and a `relative` one, which are 0 if left out. A finite `x` may be stored as a finite `y` if `|y - x| <= absolute` or `|y - x| <= relative * |x|`, worked out in F64. An error that's too large for an F64 is judged by its real size. An infinity or a NaN has to stay what it is.

Under a rounding that has a direction, `y` also has to be **on the rounding's side** of `x`, so a proposal gives safe bounds:

| Rounding | `y` has to be |
|-|-|
| `:floor` | no higher than `x` |
| `:ceiling` | no lower than `x` |
| `:down` | from zero to `x`, both included |
| `:up` | at `x`, or beyond it going away from zero. Any side will do for a zero. |

So under `:floor` or `:up`, a value below zero needs a sign or an offset.

A proposal fits just the data that it was given, and may have no room for anything larger. It may even overflow within the margins, on the rounding's side or under a `half` rounding, as when 15.1 is held at a largest value of 15. So its report can count overflows.

Values below 1e-308, as in a tail that decays to 0, can force a proposal to have up to 52 fraction bits, since the bias stops at 1023. A relative margin on the very smallest is also coarse, and can allow up to twice the error that you asked for. If such values may be stored as 0, say so with `absolute: 1e-307`.

## Offsets
Measurements far from zero waste bits on what they all share. An offset saves those, and the report and the tolerance still describe your own numbers.

```stet
times = List.filled_by(256, i => 1.8e9 + F64(i))  // These take 31 bits with no offset.
format = anyfloat.propose(times, Tolerance {}, may_use_offset: true)
Console.print("{format}")  // unsigned e1m7, bias -6, finite only, subnormals, offset 1800000000

by_hand = Format(2, 2, is_signed: false, offset: -1000.0)
Console.print("{by_hand.round(-1001.1, :floor)}")  // -1001.25
```

A pattern that would stand for v stands for exactly offset + v, or offset - v if the offset is negative. So the infinity has the offset's sign, `smallest()` is the offset, and `largest()` is the finite value farthest from zero, with its sign. NaNs, the width and the layout don't change.

A format's *unit* is 2^(1 - bias - fraction_bits), or half of that without subnormals. If the rest of a format is supported, `Format` fails with `:offset` unless:
- the format is unsigned;
- the offset is finite, and a whole number of units;
- every finite value is less than 2^53 units from zero, and within an F64's range.

**Rounding** goes by the real value, so `:floor` never goes higher and `:down` is toward zero. An even tie goes to the even pattern. A value that's nearer to zero than the offset, or of the other sign, is stored as the offset and has overflowed, in every rounding and even if it's an infinity. One that's rounded to the offset counts as rounded, so nothing vanishes.

**A proposal** with `may_use_offset: true` has more candidates, if the finite values are all above zero or all below it. Each unsigned format is then also tried with one offset: the finite value nearest to zero, rounded toward zero to a whole number of that format's units. An offset that's 0 or refused adds no candidate. **Other offsets aren't searched,** so one that you choose yourself may give a narrower format. At equal width, a format with no offset wins.

## Plain zeros
A small negative value that vanishes keeps its sign bit, so a sparse array is full of random bits and compresses badly. With plain zeros, it's stored as the pattern of all zeros, and comes back as 0.0. Define a format with `has_plain_zeros: true`, or call `with_plain_zeros()` on any format, which never fails.

```stet
format = anyfloat.e4m3.with_plain_zeros()
Console.print("{format}")  // signed e4m3, bias 7, NaN only, subnormals, plain zeros
(packed, _) = format.pack([-0.0001, 0.0001, -1.0])
Console.print("{packed.bytes[0]}")  // 0, where e4m3 gives 128
```

That goes for any value that would be stored as minus zero, in every rounding, with one exception: **-0.0 itself keeps its sign.** The pattern of minus zero still decodes to it, and every finite pattern has to survive decoding and encoding. If your data may hold -0.0, as it can after being unpacked from bytes without the option, add 0.0 to each value first, which changes no other number.

The other values, the outcomes, the report, the width and the layout don't change. Nor does decoding, so bytes that were packed with the option can be read without it, and the other way round. `format.has_plain_zeros` reads it back, and a signed format with it is unequal to the one without. An unsigned format has no minus zero, so it stays as it is, with the option off. Proposals and the ready-made formats never have it.

## Speed
On one core of a Xeon with AVX-512, packing takes about 5 ns a value and unpacking about 3, where copying the array takes 2. A proposal for ten million values takes about 0.1 s, and one for just a few can take 30 ms if it needs many fraction bits. Without AVX-512, packing and unpacking are somewhat slower, and a proposal takes three or four times as long. With an offset, packing and unpacking take about twice as long, and a proposal for ten million values takes 0.1 to 0.2 s. Without AVX-512, each of the three takes three or four times as long as that. Packing takes about as long with plain zeros as without. To time it yourself, run `stet build bench/main.stet -o tmp/bench && tmp/bench`.

Wide margins, huge values and specials leave a proposal within those times, in any order or rounding. What's slower is arithmetic below 1e-308: ten million such values take up to 0.4 s, or about 2 s without AVX-512, and a relative margin that small can make a proposal for just a few take 0.15 s. The data may also be read more than once. No bound on that is proved, but a search for slow inputs, with ordinary relative margins, found none over 0.1 s for a million values. All of these times are for a native build.

## What's proved
These hold for every supported format, with or without an offset or plain zeros, and for every rounding mode and input. parts/meaning.stet defines a pattern's value and each rounding in exact arithmetic, and parts/laws.stet has the rules that span several calls.

- Every finite bit pattern survives decoding and encoding again unchanged.
- Rounding never reverses the order of two values.
- Decoding gives a pattern's exact value, and encoding gives the pattern that the rounding mode calls for. A value that's in range is never rounded the wrong way, or past another of the format's values, and the three `half` modes give a nearest one.
- An offset adds no error: a pattern's value is exactly the offset, plus or minus its value without one. A value that's short of the offset is stored as that and reported as an overflow, and nothing vanishes.
- With plain zeros, every value that vanishes, or would otherwise be stored as minus zero, is stored as the pattern of all zeros. The one exception is -0.0 itself, which keeps its sign.
- Plain zeros change no other value's pattern, and no outcome, width or decoding. A format meets a tolerance with them just when it does without.
- A NaN is stored with no sign, as the quiet NaN of an `:ieee` format or the one NaN of a `:nan_only` one.
- `pack` puts each value's pattern where the layout says, in the fewest bytes that have room, and the padding is zero. Unpacking gives the rounded values. The report's counts are right, and a number is called exact just when it comes back equal.
- A proposed format meets the tolerance on every supplied value, and no narrower candidate does. The candidates are all of the formats with no offset and, if you allow one, those that Offsets describes. Packing those values in it succeeds, and each comes back within the margins. Under `:floor`, `:ceiling`, `:down` or `:up`, none comes back on the wrong side.
- `meets` is true just when each value would come back within the margins and on the rounding's side.
- If several candidates are equally narrow, the proposal is the first in the order of preference that NOTES.md gives under Proposals.
- If you don't allow an offset, a proposal has a sign just when some negative value can't be stored as 0 within the tolerance, and under `:floor` or `:up` none can. A proposal for no values, or only zeros, is one bit wide.
- A proposal has no offset unless you allow one. Allowing one changes the proposal only if that makes it narrower. It never has plain zeros.
- `Format` keeps the widths and options that it's given, except that an unsigned format never has plain zeros. `with_plain_zeros` turns them on in a signed format, and changes nothing else. Options that are left out are as in the table above, and a rounding that's left out is `:half_even`.
- `Format`, `encode`, `round`, `pack` and `Packed` fail just when this page says. `NanAt` names the first NaN, `WrongSize` has both sizes, and `Unsupported` names a width that's out of range, or else the bias, or else the offset.
- `pack`, `unpack` and `propose` always finish. How soon isn't proved.
- Nothing panics, short of running out of memory or breaking one of the three checks in the next section.

The proofs stop at the source code. They rely on the claims of Stet's own libraries, and don't cover the machine code that it's built into.

"Within the tolerance" is proved as it's worked out in F64, and not in exact arithmetic. Where the error that you allow is below 1e-308, the real error can be up to twice that. Elsewhere the two agree to within a last digit, even for an error that's too large for an F64, but that's only tested.

## What's checked at run time
That a pattern given to `decode` fits the width, that a count is from 0 to 2^56, and that a margin isn't negative or NaN. A call that breaks one of these panics. So if one comes from a file or a user, test it first by `format.has_code(code)`, `Size.of(count)` or `anyfloat.Margin.of(margin)`. A program that does can declare `must not panic`, and be released whichever calls it makes.

## What's only tested
- That the ready-made formats are the standard ones. The 16-, 32- and 64-bit ones are compared with the standard library and the processor.
- That a margin is 0 if it's left out.
- That with no offset, two biases never tie for the nearest, because those that work are consecutive. The search doesn't rely on it.
- That a proposal takes under a second, or under three for ten million values, on data that reaches the ends of an F64's range.
- That a program which declares `must not panic` is released. A script releases one that makes every call.
- The wording of the messages, and how a format and a report print.
- That the built vector loops agree with the code for one value. The scripts in test/ try NaNs, infinities, ties and values that are out of range, on over 300 formats with no offset, over 300 with one and over 150 with plain zeros, in every rounding. They run without AVX-512, and also with it if the machine has it.
