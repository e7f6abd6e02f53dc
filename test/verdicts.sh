#!/bin/sh
set -e
# Runs the quicker tests in hosts/c/verdicts.c, or all of them for each seed that's given. It runs in
# the package's folder, beside hosts.sh, so it builds a library of its own.

out=dist/verdicts
stet build --lib c xray.stet -o $out
cc -O2 -Wall -Wextra -Werror -iquote $out hosts/c/verdicts.c hosts/c/detector.c $out/libxray.a \
  -lm -o $out/verdicts

if [ $# -eq 0 ]; then exec $out/verdicts; fi
for seed; do $out/verdicts "$seed"; done
