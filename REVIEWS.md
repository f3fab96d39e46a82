# Reviews

## 2027-01-07, second review, of 3d878b5
This looked where the review below didn't: other builds, callers' releases, huge arrays, and a search for slow inputs. No wrong pattern, report or proposal was found. That review's two bugs are still open.

### Bugs, worst first
**1. A program that says `must not panic` can't be released if it calls `pack` or `propose`.** Add the package with `stet add`, and run `stet release` on this:

```stet
must not panic
import local/anyfloat

fn main() { Console.print("{anyfloat.e4m3.pack([1.5]).1}") }
```

It should be released, since README.md lists "Nothing panics" as proved, and the package says `must not panic` itself. Instead the release fails with "`pack` may panic", and names an unproved guard inside the package. `propose` is refused likewise. `--thorough`, `stet prove deps` and a `claim never panics` in the caller don't help.

No panic was seen, and the package's own release proves all 205 guards, so the toolchain may share the blame. `Format`, `encode`, `round`, `meets`, `Packed`, `unpack` and `get` are accepted. A caller can get by with the weaker `must only panic explicitly`.

**2. `propose` can take minutes under the default rounding too.** This is probably the last review's bug 1, which it only saw with `:up` or `:ceiling` and a relative margin. A fix should cover these inputs as well.

```stet
values = List.filled_by(1024, i => (-1.0).ldexp(i)) + [-F64.max_value(), -F64.infinity()]
format = anyfloat.propose(values, Tolerance { relative: 1.0 })
```

It should take well under a second, as it does with the same 1,026 values reversed. It takes 125 s in a release. These are the times in a build, with AVX-512:

| Values | Tolerance and rounding | Time |
|-|-|-|
| Those above | `relative: 1.0` | 160 s |
| The same | `relative: 0.999` | 0.002 s |
| The same, reversed | `relative: 1.0` | 0.4 s |
| The same, all positive | `relative: 1.0` | 0.3 s |
| The same, all positive, after one NaN | `relative: 1.0` | 105 to 126 s |
| Those above | `relative: 1.0`, `:floor` | 132 s |
| Those above | `absolute: F64.max_value()`, with no relative margin | 158 s |
| 0.5^i for i below 1,100, and an infinity | `relative: 1.0`, `:up` | 2 s |
| Just 5e-324 and an infinity | `relative: 0.999`, `:up` | 0.5 s |

The last three fall outside README.md's warning, which is about a relative margin of 1 or more on huge values. Real users will rarely meet any of this: every case over 2 s had an infinity, values near the top of an F64's range, and a margin that lets every finite value be stored as 0.

### Known gaps, for the owner to decide
Each was tried. The last review's gaps still stand too.
- **A proposal under `:floor` or `:ceiling` doesn't give bounds.** -0.04, 0.5 and 3, within an absolute 0.05 under `:floor`, get an unsigned format that stores -0.04 as 0, which is higher. Under `:ceiling`, 1, 9 and 15.1 with `relative: 1.0` all come back as 0. `meets` accepts these, and only the report's overflows show it. The last review noted the overflow, but the greater harm is to someone who chose the rounding to get safe bounds, as for bounding boxes. Nothing lets them ask for that.
- **A format can't be saved as it is.** README.md says to keep it with the bytes, but a record that holds a `Format` or a `Packed` can't be `Json` or `Bytes`, and nothing reads a format's text. Each caller has to save eight settings and pass them back to `Format`. That works, but one who forgets the offset or the bias gets wrong numbers with no error.
- **A NaN's payload is lost, and it's reported as exact,** even in `binary64`. The NaNs 7ff00000000007a2 and fff8000000000001 both come back as 7ff8000000000000. That merges the kinds of missing value in data that marks them by payload.
- **A JavaScript build is 50 to 200 times slower at packing, unpacking and exact proposals** than a native one, which is all that README.md times. Packing takes 1,600 ns a value, and an exact proposal for `[0.1]` takes 1.7 s. In Wasm they take 73 ns and 33 ms.

### What was tried
- 3,000 random formats, with offsets, plain zeros and extreme biases, on ties, specials and random bytes, in slices that end around the edges of a block, with 300 proposals. The output was the same in seven builds: plain, `--no-avx512`, `--dev`, `--min`, a release, JavaScript and Wasm. ARM wasn't run.
- Each of those formats was rebuilt from its settings, its printed offset read back exactly, and packing what was unpacked gave the same bytes.
- 560 million values of 63 bits, which is 4.4 GB packed, all agreed with `round` and `get`. `get` also works past index 2^33.
- About 49,000 timed proposals, in a search that kept changing the data, its order, the margins and the rounding toward whatever was slower. It found nothing slower than 2 s but bug 2. On a million values with a relative margin of at most 0.5, and either no infinity or no more than about an F32's range, it found nothing over 0.2 s.
- Every value of each of 1,800 small formats got an exact proposal that was no wider. A proposal in a `const`, and 64 in `tasks.map`, matched the ordinary ones.
- Extreme widths, biases and offsets fail with the right message. A build keeps the three run-time checks, and a caller can't forge a `Format` or a `Packed`. The package's own `stet release` passes.

## 2027-01-07, of 8d55886
No wrong pattern, report or proposal was found. One kind of proposal is very slow.

### Bugs, worst first
**1. `propose` takes over a minute on about a thousand values.** It was seen with a relative margin of 1 or more, `:up` or `:ceiling`, and data that grows to the top of an F64's range and includes an infinity. That's asking for upper bounds within a factor of two on a series that has blown up.

```stet
values = List.filled_by(1024, i => (1.0).ldexp(i)) + [F64.max_value(), F64.infinity()]
format = anyfloat.propose(values, Tolerance { relative: 1.0 }, :up)
```

It should take well under a second: README.md gives 0.1 s for ten million values and 30 ms for a few, and a stricter margin gets the same format at once. The format is right, but these are the times in a build, with AVX-512:

| Values, with `:up` | `relative: 1.0` | A stricter margin |
|-|-|-|
| Those above | 73 s, and 79 s on a second run | 0.001 s at 0.999 |
| 1.01^i, for i below 72,000 | 14 s | 0.001 s at 0.999 |
| exp(710 i / n), for i below n = 100,000 | 15 s | 0.003 s at 0.99 |
| The same, for n = 10,000,000 | 30 s | 0.17 s at 0.99 |

The last three overflow to infinity by themselves. With `may_use_offset: true` the last takes 36 s, where NOTES.md says under a second. The first takes 0.25 s under `:half_even`, and under 1 ms without its infinity.

**2. Very minor: `meets` accepts an error that's too large for an F64.** `Format(1, 0, bias: -1000, is_signed: false, offset: (1.0).ldexp(1023))` stores -1e308 as 8.99e307, which is off by 1.9 times its size. So `meets([-1.0e308], Tolerance { relative: 1.8 })` should be false, as NOTES.md has F64 differ from exact arithmetic only below 1e-308. It's true. That fits README.md's "worked out in F64", and real data is unlikely to get there.

### Known gaps, for the owner to decide
Each is documented, and was tried.
- **Plain zeros leave -0.0 as minus zero,** though the ticket says "whatever would be stored as minus zero". Ordinary arithmetic makes -0.0: e4m3 with plain zeros packs `[-2.0 * 0.0, (-0.3).round(), 0.0]` as 80 80 00. So masked, rounded or repacked data still has the random bits that the ticket wants gone, and no report shows it. Adding 0.0 first does work in a build. This is the open question in NOTES.md.
- **One tiny value can triple the width.** To three digits, exp(-i²/200) takes 19 bits for i below 370, and 62 for i below 400. `absolute: 1e-307` brings it back to 19.
- **A margin is coarse below 1e-308.** With `relative: 0.001`, the proposal for 2.97e-321 stores it 0.17% off.
- **An offset chosen by hand can beat the proposal.** 100.75 and 102.25, within an absolute 0.25, get 2 bits from the offset 100, where 1 bit from 101 meets it.
- **A proposal can overflow on its own data.** 1, 9 and 15.1, within an absolute 0.2 under `:up`, report one overflow. A caller who treats any overflow as an error would reject it.
- **The bytes have no header,** so a wrong format or count goes unnoticed if the size fits: e4m3's 1.0 reads as 0.5 in e5m2. A negative count, as from a damaged file, panics.

### What was tried
- 608,639 values in 7,450 random formats, of which 779 had an offset and 2,961 plain zeros, against a new model in exact fractions. They included ties, their neighbors, both zeros, infinities, NaNs and the extreme biases, in all seven roundings. The bytes, reports, `unpack` and `get` all agreed, with and without AVX-512.
- 300 small proposals, with and without offsets. Each met its tolerance in that model, and no format one bit narrower did, of those with up to 5 exponent bits and a moderate bias.
- About 19,000 timed proposals for one or ten million values, of 22 kinds, as generated, reversed and shuffled, and some with a NaN or an infinity. Apart from bug 1, ten million values took under a second, or up to 2.4 s without AVX-512 if all were below 1e-308.
- The package added to a new program: README.md's first example, formats as a Map's keys, empty bytes and nonzero padding. Packing took 5.8 ns a value with plain zeros, and 5.6 without.
- Each line that README.md calls proved, against its claims. None was false.
