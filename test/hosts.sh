#!/bin/sh
set -e
# Builds the library, and runs the C programs that call it. It runs in the package's folder.

stet build --lib c xray.stet -o dist/c

build() {
  cc -O2 -Wall -Wextra -Werror -iquote dist/c "hosts/c/$1.c" hosts/c/detector.c dist/c/libxray.a \
    -lm -o "dist/$1"
}

build demo
dist/demo > dist/demo.txt

# Both runs find the chlorine's 2,000 X-rays a second, to within 5%.
test "$(awk '$1 == "Cl" && 1900 < $4 && $4 < 2100' dist/demo.txt | wc -l)" -eq 2

# Both reports find the two contaminants, and nothing else. Pairs make manganese doubtful.
found=$(awk '$NF == "found" && $(NF - 1) != "not" { printf "%s ", $1 }' dist/demo.txt)
test "$found" = "chlorine copper chlorine copper "
grep -q '^manganese .* doubtful$' dist/demo.txt

build tests
dist/tests

# Its timings depend on the machine, so this is only built.
build speed
