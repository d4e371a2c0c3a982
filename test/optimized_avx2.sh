#!/bin/sh
set -e

# Does the same as optimized.sh, with the code that runs on a processor without AVX-512.
folder=$(mktemp -d)
trap 'rm -rf "$folder"' EXIT
stet build checks/main.stet --no-avx512 -o "$folder/checks"
"$folder/checks"
