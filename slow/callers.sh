#!/bin/sh
# Releases a new project for each of the package's calls by itself. Run it from the project's top.
set -eu
. callers/projects.sh

calls_but_push=$(echo "$calls" | grep -vx collection_push)

for call in $calls; do calling "$call" | release; done

# A program that forbids panics may make any call but `push`. It does have to prove some of the
# package's claims, so this tries them all together, each alone, and each with every earlier one.
calling_without_panics $calls_but_push | release
earlier_calls=
for call in $calls_but_push; do
  calling_without_panics "$call" | release
  for earlier in $earlier_calls; do calling_without_panics "$earlier" "$call" | release; done
  earlier_calls="$earlier_calls $call"
done

# One module may forbid panics while another pushes.
cat >src/strict.stet <<END
must not panic

$(module_calling 'pub fn run()' $calls_but_push)
END

cat >src/main.stet <<'END'
import ./strict
import search/tinyfloat

fn main() {
  strict.run()
  var collection = tinyfloat.Collection.new(1, :fp4)
  collection.push(tinyfloat.pack([1.0], :fp4))
  Console.print("{collection.size}")
}
END

must stet release
