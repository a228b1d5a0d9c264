// Searches both a collection and a catalog. test/callers.sh releases it as a new project.

import tinyfloat { Catalog, Collection, pack }

fn main() {
  vector = pack([1.0], :fp4)
  var collection = Collection.new(1, :fp4)
  collection.push(vector)
  for hit in collection.best(vector, 1) { Console.print("{hit.index}: {hit.score}") }  // 0: 1

  var catalog = Catalog.new(1, :fp4)
  catalog.put(7, vector)
  for hit in catalog.best(vector, 1) { Console.print("{hit.id}: {hit.score}") }  // 7: 1
  for hit in catalog.best_among(vector, [7], 1, pack([2.0], :fp8)) {
    Console.print("{hit.id}: {hit.score}")  // 7: 3
  }
}
