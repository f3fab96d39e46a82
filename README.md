# anyfloat
Packs floats into formats of any width from 1 to 64 bits, with exact rounding, and finds the narrowest format that meets a tolerance on your data.

Add it to a Stet program with `stet add PATH_TO_THIS_FOLDER local/anyfloat`, and then:

```stet
import local/anyfloat { Format, Packed, Tolerance }

fn main() {
  readings = [21.37, 19.02, -3.5, 0.004, 250.0]

  // A sign, 4 exponent bits and 3 fraction bits.
  (bytewide, report) = Format(4, 3).pack(readings)
  Console.print("{bytewide.unpack()}")  // [22, 20, -3.5, 0.00390625, Infinity]
  Console.print("{report}")  // 1 exact, 3 rounded, 0 vanished, 1 overflowed

  // Or ask for three digits.
  format = anyfloat.propose(readings, Tolerance { relative: 0.001 })
  Console.print("{format}")  // signed e4m9, bias 7, IEEE specials, subnormals
  (packed, _) = format.pack(readings)

  // The bytes have no header, so keep the format and the count with them.
  Console.print("{Packed(format, readings.size, packed.bytes).unpack()}")
}
```

demo/main.stet is a longer example.

## Formats
`Format(exponent_bits, fraction_bits)` takes 1 to 11 exponent bits and 0 to 52 fraction bits. It fails unless the bias is from -1023 to 1023 and every normal value has an exponent from -1022 to 1023, so that every value is exactly an F64. These options go by name:

| Option | Default | Otherwise |
|-|-|-|
| `bias` | 2^(exponent_bits - 1) - 1 | A normal value is 1.fraction × 2^(exponent field - bias). |
| `is_signed` | `true` | There's no sign bit. |
| `specials` | `:ieee`: the top exponent holds infinity and, if there are fraction bits, NaN | `:nan_only` sets aside just the pattern of all ones, for NaN. `:finite` sets aside none. |
| `has_subnormals` | `true` | The lowest exponent is a normal one, except that the pattern of all zeros is 0. |

`binary64`, `binary32`, `binary16`, `bfloat16`, `e5m2`, `e4m3` and `e2m1` are ready-made. A format has `width()`, `largest()`, `smallest()`, `has_infinity()` and `has_nan()`.

## Calls
| Call | What it does |
|-|-|
| `format.pack(values, rounding)` | Returns a `Packed` and a `Report`. It fails on a NaN if the format has none. |
| `packed.unpack()`, `packed.get(index)` | Return all of the values, or one. |
| `packed.bytes` | The bit patterns end to end, lowest bit first, with zeros to fill the last byte. |
| `Packed(format, count, bytes)` | Takes such bytes back. It fails if their size isn't `format.packed_size(count)`. |
| `format.encode(value, rounding)` | Returns one value's bit pattern, as `code`, and its `outcome`. |
| `format.decode(code)` | Returns a bit pattern's value. The pattern has to fit the width, which `has_code` tests. |
| `format.round(value, rounding)` | Returns what a value would be stored as. |
| `propose(values, tolerance, rounding)` | Returns a narrowest format that meets the tolerance. Pack with the same rounding. |
| `format.meets(values, tolerance, rounding)` | Says whether a format meets it. |

**Rounding** is Stet's `Round`: `:half_even` if you leave it out, `:half_up`, `:half_down`, `:up`, `:down`, `:ceiling` or `:floor`. "Up" is away from zero, and "down" is toward it.

**The report** counts each value once:
- `exact`: it comes back equal, or is a NaN that comes back as one.
- `overflowed`: it's outside the range, even after rounding. It becomes an infinity, or the largest value if the format has no infinity or the rounding is toward zero. In an unsigned format, any negative value overflows to 0.
- `vanished`: it was rounded to 0.
- `rounded`: it was rounded to something else.

**A tolerance** has an `absolute` margin and a `relative` one, which are 0 if left out. A finite `x` may be stored as a finite `y` if `|y - x| <= absolute` or `|y - x| <= relative * |x|`, worked out in F64. An infinity or a NaN has to stay what it is. A proposal fits just the data that it was given, and may have no room for anything larger.

Values below 1e-308, as in a tail that decays to 0, can force a proposal to have up to 52 fraction bits. A relative margin on the very smallest is also coarse, and can allow up to twice the error that you asked for. If such values may be stored as 0, say so with `absolute: 1e-307`.

## Speed
On one core of a Xeon with AVX-512, packing takes about 5 ns a value and unpacking about 3, where copying the array takes 2. A proposal for ten million values takes about 0.1 s, and one for just a few can take 30 ms if it needs many fraction bits. Without AVX-512, packing and unpacking are somewhat slower, and a proposal takes three or four times as long. To time it yourself, run `stet build bench/main.stet -o tmp/bench && tmp/bench`.

## What's proved
These hold for every supported format, rounding mode and input. parts/meaning.stet defines a pattern's value and each rounding in exact arithmetic, and parts/laws.stet has the rules that span several calls.

- Every finite bit pattern survives decoding and encoding again unchanged.
- Rounding never reverses the order of two values.
- Decoding gives a pattern's exact value, and encoding gives the pattern that the rounding mode calls for. A value that's in range is never rounded the wrong way, or past another of the format's values, and the three `half` modes give a nearest one.
- A NaN is stored with no sign, as the quiet NaN of an `:ieee` format or the one NaN of a `:nan_only` one.
- `pack` puts each value's pattern where the layout says, in the fewest bytes that have room, and the padding is zero. Unpacking gives the rounded values. The report's counts are right, and a number is called exact just when it comes back equal.
- A proposed format meets the tolerance on every supplied value, and no narrower supported format does. Packing those values in it succeeds, and each comes back within the tolerance.
- Of the equally narrow formats that meet the tolerance, none comes before the proposed one in the order that NOTES.md gives, which ends with the bias nearest to the standard one. They have a sign just when some negative value can't be stored as 0. No values, or only zeros, take one bit.
- `Format` keeps the widths and options that it's given. Options that are left out are as in the table above, and a rounding that's left out is `:half_even`.
- `Format`, `encode`, `round`, `pack` and `Packed` fail just when this page says. `NanAt` names the first NaN, `WrongSize` has both sizes, and `Unsupported` names a width that's out of range, or else the bias.
- `pack`, `unpack` and `propose` always finish. Nothing panics, short of running out of memory, unless you give `decode` a pattern that's too wide, or give a count outside 0 to 2^56, or a margin that's negative or NaN.

The proofs stop at the source code. They rely on the claims of Stet's own libraries, and don't cover the machine code that it's built into. "Within the tolerance" is worked out in F64 as described above, and not in exact arithmetic.

## What's checked at run time
That a pattern given to `decode` fits the width, that a count is from 0 to 2^56, and that a margin isn't negative or NaN. A call that breaks one of these panics. So if one comes from a file or a user, test it first by `format.has_code(code)`, `Size.of(count)` or `anyfloat.Margin.of(margin)`.

## What's only tested
- That the ready-made formats are the standard ones. The 16-, 32- and 64-bit ones are compared with the standard library and the processor.
- That a margin is 0 if it's left out.
- That two biases never tie for the nearest, because those that work are consecutive. The search doesn't rely on it.
- The wording of the messages, and how a format and a report print.
- That the built vector loops agree with the code for one value. The scripts in test/ try NaNs, infinities, ties and values that are out of range, on over 300 formats in every rounding. They run without AVX-512, and also with it if the machine has it.
