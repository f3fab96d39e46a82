#!/bin/sh
# Releases programs that add the package and say `must not panic`. The package's own proofs don't
# show this, since a caller's release doesn't accept every guard that they rule out.
set -e
package=$(pwd)
folder=$(mktemp -d)
trap 'rm -r "$folder"' EXIT
cd "$folder"
stet new . tool empty
stet add "$package" local/anyfloat

# Releases a program that prints one expression, and checks what it prints.
expect_released() {
  printf 'must not panic\nimport local/anyfloat\n\nfn main() { Console.print("{%s}") }\n' "$1" \
    >src/main.stet
  stet release
  printed=$(out/main)
  test "$printed" = "$2" || { echo "$1 is $printed, and should be $2" >&2; exit 1; }
}

expect_released 'anyfloat.e4m3.pack([1.5]).1' '1 exact, 0 rounded, 0 vanished, 0 overflowed'
expect_released 'anyfloat.propose([1.5], anyfloat.Tolerance {})' \
  'unsigned e1m1, bias 0, IEEE specials, no subnormals'

# This makes every call, with arguments that the compiler can't know. It only tests a pattern, a
# count and a margin first, as README.md says to.
cat >src/main.stet <<'END'
must not panic
import local/anyfloat { Format, Margin, Packed, Specials, Tolerance }

fn number(at: Int) -> Int { Env.args().get(at)?.to_int() else 0 }

fn float(at: Int) -> F64 { Env.args().get(at)?.to_float() else 0.0 }

fn describe(format: Format) {
  Console.print("{format} {format.width()} {format.offset()} {format.has_infinity()}")
  Console.print("{format.has_nan()} {format.largest()} {format.smallest() else 0.0}")
  Console.print("{format.with_plain_zeros() == anyfloat.binary64}")
}

fn store_one(format: Format, rounding: Round) {
  Console.print("{format.encode(float(0), rounding).outcome} {format.round(float(0), rounding)}")
  if u64.of(number(1)) is some(code) and format.has_code(code) {
    Console.print("{format.decode(code)}")
  }
}

fn store_all(format: Format, values: [F64], rounding: Round) {
  (packed, report) = format.pack(values, rounding)
  Console.print("{report} {report.total()} {packed.unpack()} {packed.get(number(0)) else 0.0}")
  count = Size.of(number(1)) else return
  Console.print("{format.packed_size(count)} {Packed(format, count, packed.bytes).unpack()}")
}

fn choose(format: Format, values: [F64], rounding: Round) {
  relative = Margin.of(float(0)) else return
  absolute = Margin.of(float(1)) else return
  tolerance = Tolerance { relative, absolute }
  Console.print("{tolerance.allows(float(2), float(3))} {format.meets(values, tolerance, rounding)}")
  Console.print("{anyfloat.propose(values, tolerance, rounding, may_use_offset: number(0) > 0)}")
}

fn main() {
  specials = Specials.all.get(number(4)) else :ieee
  format = Format(
    number(0), number(1), number(2), number(3) > 0, specials, number(5) > 0, float(6), number(7) > 0,
  )
  values = Env.args().map(arg => arg.to_float() else F64.nan())
  rounding = Round.all.get(number(8)) else :half_even
  describe(format)
  store_one(format, rounding)
  store_all(format, values, rounding)
  choose(format, values, rounding)
}
END
stet release
out/main 4 3 7
