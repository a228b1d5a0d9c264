#!/bin/sh
# Releases a new project for each of the package's calls by itself. Run it from the project's top.
set -eu
. callers/projects.sh

for call in $calls; do calling "$call" | release; done

# A program that forbids panics may make any call but `push`. It does have to prove some of the
# package's claims, so this tries them all together, each by itself and each pair.
set -- $(echo "$calls" | grep -vx collection_push)
calling_without_panics "$@" | release
for call in "$@"; do
  calling_without_panics "$call" | release
  shift
  for other in "$@"; do calling_without_panics "$call" "$other" | release; done
done

# One module may forbid panics while another pushes.
calling_without_panics $(echo "$calls" | grep -vx collection_push) |
  sed 's|^import |import search/|; s/^fn main/pub fn run/' >src/strict.stet
calling collection_push |
  awk '{ sub(/^import /, "import ./strict\nimport search/"); print }
    /^fn main/ { print "  strict.run()" }' >src/main.stet
must stet release
