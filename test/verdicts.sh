#!/bin/sh
set -e
# Runs the gate's tests in hosts/c/verdicts.c, or all of them for each seed that's given. It runs in
# the package's folder.

out=dist/verdicts
hosts/c/build.sh $out verdicts

if [ $# -eq 0 ]; then exec $out/verdicts; fi
for seed; do $out/verdicts "$seed"; done
