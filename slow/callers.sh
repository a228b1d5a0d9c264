#!/bin/sh
# Releases a new project for each of the package's calls by itself. Run it from the project's top.
set -eu
. callers/projects.sh

for call in $calls; do calling "$call" | release; done

# A program that forbids panics may make any call but `push`. It does have to prove some of the
# package's claims, so this tries them all together, each by itself and each pair.
set -- $(echo "$calls" | grep -vx collection_push)
calling_without_panics "$@" | release
for call in "$@"; do
  calling_without_panics "$call" | release
  shift
  for other in "$@"; do calling_without_panics "$call" "$other" | release; done
done
