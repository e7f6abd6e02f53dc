#!/bin/sh
set -e
# Usage: hosts/c/build.sh FOLDER PROGRAM...
#
# Builds the library in FOLDER, without its proofs, and then each hosts/c/PROGRAM.c as
# FOLDER/PROGRAM. Run it in the package's folder. The scripts in test/ run side by side, so each
# needs a FOLDER of its own.

out=$1
shift

stet build --lib c xray.stet -o "$out"
for program; do
  cc -O2 -Wall -Wextra -Werror -iquote "$out" "hosts/c/$program.c" hosts/c/detector.c \
    "$out/libxray.a" -lm -o "$out/$program"
done
