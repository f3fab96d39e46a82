#!/bin/sh
# Releases programs that add the package and say `must not panic`. The package's own proofs don't
# show this, since a caller's release doesn't accept every guard that they rule out.
set -e
package=$(pwd)
folder=$(mktemp -d)
trap 'rm -r "$folder"' EXIT
mkdir "$folder/caller"
cd "$folder/caller"
stet new . tool empty
stet add "$package" local/anyfloat

# Releases a program that prints one expression, and checks what it prints.
expect_released() {
  printf 'must not panic\nimport local/anyfloat\n\nfn main() { Console.print("{%s}") }\n' "$1" \
    >src/main.stet
  stet release
  test "$(out/caller)" = "$2"
}

expect_released 'anyfloat.e4m3.pack([1.5]).1' '1 exact, 0 rounded, 0 vanished, 0 overflowed'
expect_released 'anyfloat.propose([1.5], anyfloat.Tolerance {})' \
  'unsigned e1m1, bias 0, IEEE specials, no subnormals'
