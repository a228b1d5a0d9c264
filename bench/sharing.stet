// Times replacing vectors in a catalog of a million, which cores share as README.md shows.

import cores
import tasks
import tinyfloat { Catalog, Vector, pack }

const dimensions = 768
const vector_count = 1_000_000

locked port Vectors = Catalog { put, best }

fn time_search(label: Str, needle: Vector, ids: [u64]) {
  start = Clock.monotonic()
  hits = Vectors.best(pack(needle.decode(), :fp8), ids.size, none)
  if hits.map(hit => hit.id) != ids { panic("another core's search missed a new vector") }
  Console.print("{label}, another core found them all in {(Clock.monotonic() - start).ms()} ms")
}

fn main() {
  hay = pack(List.filled(dimensions, -1.0), :fp4)
  needle = pack(List.filled(dimensions, 1.0), :fp4)
  ids = List.filled_by(1000, i => u64(i * 997))
  with Vectors = Catalog.new(dimensions, :fp4) {
    for id in 0..vector_count { _ = Vectors.put(u64(id), hay) }

    // The work is isolated, as a request is.
    cores.each(2, core => {
      if core == 0 { return }
      start = Clock.monotonic()
      tasks.isolated(() => {
        for id in ids { _ = Vectors.put(id, needle) }
      })

      Console.print("each put took {(Clock.monotonic() - start).micros() * 1000 / ids.size} ns")
    })

    time_search("in main", needle, ids)
    tasks.isolated(() => time_search("in a request", needle, ids))
  }
}
