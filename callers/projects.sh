# Functions for scripts that try the package from a new project. What Stet proves there depends on
# the calls that the program makes, so the package's own proofs don't show that it can be released.

package=$PWD
project=$(mktemp -d)
trap 'rm -rf "$project"' EXIT
cd "$project"
mkdir src

# Runs a command. If it fails, this shows the program and what the command said, and stops.
must() {
  "$@" >log 2>&1 || { cat src/main.stet log; exit 1; }
}

cp "$package/package.stet" .
must stet add "$package" search/tinyfloat

# Releases the program on standard input, and checks that it prints what it shows. That's in the
# comment after each `Console.print`, where ", and then " starts another line.
release() {
  sed 's|^import tinyfloat|import search/tinyfloat|' >src/main.stet
  must stet prove
  must stet release
  sed -n 's|.*Console\.print.*  // ||p' src/main.stet |
    awk '{ gsub(/, and then /, "\n"); print }' >shown
  out/main >printed
  must diff shown printed
}

calls=$(sed -n 's/^pub fn call_\(.*\)() {$/\1/p' "$package/callers/each_call.stet")

# Prints a module that makes just the named calls, from a function whose head is the first argument.
module_calling() {
  head=$1
  shift
  printf 'import search/tinyfloat\n\n'
  for name in "$@"; do
    sed -n "/^pub fn call_$name(/,/^$/p" "$package/callers/each_call.stet"
  done

  echo "$head {"
  printf '  call_%s()\n' "$@"
  echo '}'
}

# Prints a program that makes just the named calls.
calling() {
  module_calling 'fn main()' "$@"
}

# The same, for a program whose release has to rule out every panic.
calling_without_panics() {
  printf 'must not panic\n\n'
  calling "$@"
}
