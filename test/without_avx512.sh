#!/bin/sh
# A machine with AVX-512 would never run the vector loops' other versions, which most users get.
set -e
folder=$(mktemp -d)
trap 'rm -r "$folder"' EXIT
stet build test/hard_values.stet --no-avx512 -o "$folder/hard_values"
"$folder/hard_values"
