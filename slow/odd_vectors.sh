#!/bin/sh
# Checks that a few odd vectors don't slow a whole search. Run it from the project's top, on an idle
# machine.
set -eu

stet build bench/odd_vectors.stet -o tmp/odd_vectors
tmp/odd_vectors
