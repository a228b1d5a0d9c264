// Searches the same vectors in each format, to show what the smaller ones save and what they lose.

import math
import random
import tinyfloat { Collection, Format, byte_size, pack }

const dimensions = 128
const vector_count = 1000
const hit_count = 5

fn print_row(name: Str, bytes: Int, hits: [(Int, F64)]) {
  cells = hits.map(((index, score)) => "#{index.zero_pad(3)} {score.to_fixed(2)}")
  Console.print("{name.pad_end(7)} {"{bytes}".pad_start(5)}  {cells.join("  ")}")
}

fn main() {
  var rng = random.new(1)
  vectors = List.filled_by(vector_count, _ => List.filled_by(dimensions, _ => rng.normal()))
  query = List.filled_by(dimensions, _ => rng.normal())

  Console.print("format  bytes  the best {hit_count} of {vector_count} vectors, and their scores")
  unpacked = List.filled_by(vector_count, index => (index, math.dot(query, vectors[index])))
  print_row("doubles", 8 * dimensions, unpacked.sorted_by(hit => -hit.1).first_items(hit_count))

  for format in reverse Format.all {
    var collection = Collection.new(dimensions, format)
    for values in vectors { collection.push(pack(values, format)) }

    // There's only one query, so it may as well have the most precise format.
    hits = collection.best(pack(query, :fp8), hit_count)
    print_row(format.name, byte_size(dimensions, format), hits.map(hit => (hit.index, hit.score)))
  }
}
