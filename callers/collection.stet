// Searches just a collection. test/callers.sh releases it as a new project.

import tinyfloat { Collection, pack }

fn main() {
  vector = pack([1.0], :fp4)
  var collection = Collection.new(1, :fp4)
  collection.push(vector)
  for hit in collection.best(vector, 1) { Console.print("{hit.index}: {hit.score}") }  // 0: 1
}
