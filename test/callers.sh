#!/bin/sh
# Releases programs that import the package, each as the whole of a new project.
set -eu
. callers/projects.sh

for number in $(seq "$(grep -c '^```stet' "$package/README.md")"); do
  awk -v wanted="$number" '/^```/ { inside = /stet/ && ++seen == wanted; next } inside' \
    "$package/README.md" | release
done

release <"$package/callers/collection.stet"
release <"$package/callers/collection_and_catalog.stet"
