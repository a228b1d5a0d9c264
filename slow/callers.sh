#!/bin/sh
# Releases a new project for each of the package's calls by itself. Run it from the project's top.
set -eu
. callers/projects.sh

for call in $calls; do calling "$call" | release; done
