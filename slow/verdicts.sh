#!/bin/sh
# Runs all the tests in hosts/c/verdicts.c, with three seeds. That takes minutes, so the gate
# doesn't. Run it in the package's folder.

exec test/verdicts.sh 0 1 2
