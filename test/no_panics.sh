#!/bin/sh
# Releases a program that forbids panics, and packs two vectors for a dot product. slow/callers.sh
# tries the other calls.
set -eu
. callers/projects.sh

calling_without_panics dot | release
