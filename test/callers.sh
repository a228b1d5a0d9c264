#!/bin/sh
# Releases programs that import the package, each as the whole of a new project.
set -eu
. callers/projects.sh

for number in $(seq "$(grep -c '^```stet' "$package/README.md")"); do
  awk -v wanted="$number" '/^```/ { inside = /stet/ && ++seen == wanted; next } inside' \
    "$package/README.md" | release
done

release <"$package/callers/collection.stet"
release <"$package/callers/collection_and_catalog.stet"

# If a program that makes every call has none of the package's claims to prove, nor does one that
# makes fewer. A `proved require` in code that runs would be such a claim.
calling $calls | release
must stet prove -v
if grep 'deps/search.tinyfloat/.*: proved' log; then
  echo "every caller's release would have to prove those claims again"
  exit 1
fi
