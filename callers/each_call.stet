// Each `call_` function makes one of the package's calls, and as few others as it can. The scripts
// make programs out of any of them, by `calling` in projects.sh, so each has to be one paragraph.

import tinyfloat

pub fn call_pack() {
  Console.print("{tinyfloat.pack([1.0, 2.0], :fp4).size}")  // 2
}

pub fn call_byte_size() {
  Console.print("{tinyfloat.byte_size(33, :fp6)}")  // 50
}

pub fn call_decode() {
  Console.print("{tinyfloat.pack([0.3, -1.3, 5.2], :fp4).decode()}")  // [0.5, -1.5, 6]
}

pub fn call_exponents() {
  Console.print("{tinyfloat.pack([12.0], :fp4).exponents()}")  // [1]
}

pub fn call_dot() {
  vector = tinyfloat.pack([0.3, -1.3, 5.2], :fp4)
  query = tinyfloat.pack([1.0, 2.0, 0.25], :fp8)
  Console.print("{query.dot(vector)}")  // -1
}

pub fn call_vector_from_bytes() {
  Console.print("{tinyfloat.Vector.from_bytes([0; 17], 3, :fp4).bytes().size}")  // 17
}

pub fn call_collection_push() {
  var collection = tinyfloat.Collection.new(1, :fp4)
  collection.push(tinyfloat.pack([1.0], :fp4))
  Console.print("{collection.size}")  // 1
}

pub fn call_collection_get() {
  Console.print("{tinyfloat.Collection.new(1, :fp4).get(0) is none}")  // true
}

pub fn call_collection_scores() {
  query = tinyfloat.pack([1.0], :fp8)
  Console.print("{tinyfloat.Collection.new(1, :fp4).scores(query)}")  // []
}

pub fn call_collection_best() {
  query = tinyfloat.pack([1.0], :fp8)
  Console.print("{tinyfloat.Collection.new(1, :fp4).best(query, 1)}")  // []
}

pub fn call_catalog_put() {
  var catalog = tinyfloat.Catalog.new(1, :fp4)
  catalog.put(7, tinyfloat.pack([1.0], :fp4))
  Console.print("{catalog.size()} {catalog.dimensions()} {catalog.format().name}")  // 1 1 fp4
}

pub fn call_catalog_remove() {
  var catalog = tinyfloat.Catalog.new(1, :fp4)
  was_held = catalog.remove(7)
  Console.print("{was_held}")  // false
}

pub fn call_catalog_get() {
  Console.print("{tinyfloat.Catalog.new(1, :fp4).get(7) is none}")  // true
}

pub fn call_catalog_ids() {
  Console.print("{tinyfloat.Catalog.new(1, :fp4).ids()}")  // []
}

pub fn call_catalog_best() {
  query = tinyfloat.pack([1.0], :fp8)
  Console.print("{tinyfloat.Catalog.new(1, :fp4).best(query, 1, query)}")  // []
}

pub fn call_catalog_best_among() {
  query = tinyfloat.pack([1.0], :fp8)
  Console.print("{tinyfloat.Catalog.new(1, :fp4).best_among(query, [7], 1, query)}")  // []
}

pub fn call_catalog_to_bytes() {
  Console.print("{tinyfloat.Catalog.new(1, :fp4).to_bytes().size}")  // 28
}

pub fn call_catalog_from_bytes() {
  _ = tinyfloat.Catalog.from_bytes("TFCT") catch problem {
    Console.print("{problem}")  // the bytes end before the catalog does
  }
}
