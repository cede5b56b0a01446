#!/bin/sh
# Builds the library for C, and tests it from there. It runs in the package's folder.
set -eu

compile() {
  cc -O2 -Wall -Wextra -Werror -iquote dist/c "$1" \
    dist/c/ringfit_rt.c dist/c/ringfit_try.c dist/c/libringfit.a -pthread -lm -o "dist/$(basename "$1" .c)"
}

stet build --lib c ringfit.stet -o dist/c

compile hosts/c/test_ringfit.c
dist/test_ringfit

# Each group of the small caller's checks runs in a shell of its own.
compile hosts/c/plan_tower.c
for group in samples sheet command; do
  sh -eu "test/caller/$group.sh" || { echo "That was in test/caller/$group.sh."; exit 1; }
done
