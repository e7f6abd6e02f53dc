#!/bin/sh
set -e
# Builds the library, and runs the C programs that call it. It runs in the package's folder.

# The timings of speed depend on the machine, so it's only built.
out=dist/hosts
hosts/c/build.sh $out example demo tests speed

# README.md shows the example and its output, each in the first block of its language.
readme_block() {
  awk -v fence="\`\`\`$1" 'inside && /^```/ { exit } inside; $0 == fence { inside = 1 }' README.md
}

readme_block c | diff - hosts/c/example.c
$out/example > $out/example.txt
readme_block text | diff - $out/example.txt

$out/demo > $out/demo.txt

# Both runs find the chlorine's 2,000 X-rays a second, to within 5%.
test "$(awk '$1 == "Cl" && 1900 < $4 && $4 < 2100' $out/demo.txt | wc -l)" -eq 2

# Both reports find the two contaminants, and nothing else. Pairs make manganese doubtful.
found=$(awk '$NF == "found" && $(NF - 1) != "not" { printf "%s ", $1 }' $out/demo.txt)
test "$found" = "chlorine copper chlorine copper "
grep -q '^manganese .* doubtful$' $out/demo.txt

$out/tests
