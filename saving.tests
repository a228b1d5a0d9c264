import codec
import ./sample_catalogs {
  catalog_of, expect_small_answers, expect_terms_cancel, max_id, pairs, reloaded, small_catalog,
  small_entries, with_a_past, with_cancelling_terms,
}
import ./samples { all_ones }

// Another program wrote these, from the layout in README.md.
fn sample_bytes() -> List<u8> {
  fields = [
    "54464354 0100 0400 0300000000000000 0200000000000000",
    "4600000000000000 7f 010b0700000000000000000000000000",
    "ffffffffffffffff 7f 04020e00000000000000000000000000",
    "619ea0ec",
  ]

  codec.from_hex(fields.join("").replace(" ", "")) else panic("not hex")
}

fn with_checksum(bytes: [u8]) -> List<u8> { bytes + crc32(0, bytes).le_bytes() }

// The small catalog's bytes with some replaced, and a checksum to match. Its entries start at 24,
// 49, 74 and 99.
fn forged(at: Size, replacement: [u8]) -> List<u8> {
  var bytes = small_catalog().to_bytes()
  bytes[at..at + replacement.size].copy_from(replacement)
  with_checksum(bytes[..bytes.size - 4])
}

// The 78 bytes of a catalog that has [1] under the ids 1 and 2, with the bytes at some positions
// changed and the checksum left alone. Its entries start at 24 and 49.
fn damaged(changes: [(Int, u8)]) -> List<u8> {
  one = pack([1.0], :fp4)
  var bytes = catalog_of([(1, one), (2, one)], 1, :fp4).to_bytes()
  expect bytes.size == 78
  for (at, byte) in changes { bytes[at] = byte }
  bytes
}

test "a catalog is saved as its layout says" {
  expect catalog_of(small_entries()[..2].reversed(), 3, :fp4).to_bytes() == sample_bytes()
}

test "the vectors that came and went leave no trace in the saved bytes" {
  sixes = pack([6.0, 6.0, 6.0], :fp4)
  var catalog = catalog_of(List.filled_by(100, id => (u64(id), sixes)), 3, :fp4)
  for id in 0..100 {
    if id is not (0 | 5 | 70) { catalog.remove(u64(id)) }
  }

  for (id, vector) in reverse small_entries() { catalog.put(id, vector) }
  bytes = catalog.to_bytes()
  expect bytes == small_catalog().to_bytes() and bytes.size <= 164
}

test "any catalog saves as a new one of its survivors does" (
  seed: u32,
  changes: u8,
  spread: u8,
  format: Format,
) {
  (catalog, entries) = with_a_past(seed, changes, spread, format)
  bytes = catalog.to_bytes()
  expect bytes == catalog_of(entries.reversed(), catalog.dimensions(), format).to_bytes()
  expect bytes.size == 28 + entries.sum(entry => 8 + entry.1.bytes().size)
}

test "a loaded catalog has the size, the format and the answers of the one that was saved" {
  catalog = reloaded(small_catalog())
  expect catalog.dimensions() == 3 and catalog.format() == :fp4
  expect_small_answers(catalog)
}

test "bytes that another program wrote are loaded" {
  catalog = Catalog.from_bytes(sample_bytes())
  expect catalog.ids() == [70, max_id] and catalog.get(max_id)?.decode() == [2.0, 1.0, -4.0]
}

test "a loaded catalog scores exactly, and shares nothing with the first" {
  first = with_cancelling_terms()
  var loaded = reloaded(first)
  expect_terms_cancel(loaded)
  loaded.put(33, pack(List.filled(96, 0.0), :fp4))
  expect pairs(loaded.best_among(all_ones(), [33], 1)) == [(33, 0.0)]
  expect_terms_cancel(first)
}

test "an empty catalog keeps its size and format, however large its vectors would be" {
  (dimensions, format) = (each(0, 768, Size.largest()), each(Format.all))
  catalog = reloaded(Catalog.new(dimensions, format))
  expect catalog.size() == 0 and catalog.dimensions() == dimensions and catalog.format() == format
}

test "an empty catalog has no hits" {
  (catalog, query) = (reloaded(Catalog.new(768, :fp6)), pack(List.filled(768, 1.0), :fp8))
  expect catalog.best(query, 10) == [] and catalog.best_among(query, [0], 10) == []
}

test "vectors with no values are held, scored and saved" {
  catalog = catalog_of([(8, pack([], :fp4)), (3, pack([], :fp4))], 0, :fp4)
  expect pairs(catalog.best(pack([], :fp8), 10)) == [(3, 0.0), (8, 0.0)]
  expect pairs(reloaded(catalog).best(pack([], :fp8), 10)) == [(3, 0.0), (8, 0.0)]
}

// These include blocks that `pack` never writes, such as those with a negative zero.
test "any vector comes back byte for byte" (id: u64, bytes: [u8; 66], format: Format) {
  vector = Vector.from_bytes(bytes[..byte_size(64, format)], 64, format)
  expect reloaded(catalog_of([(id, vector)], 64, format)).get(id) == vector
}

test "saved bytes that are cut short or run on are refused" {
  bytes = small_catalog().to_bytes()
  for size in 0..bytes.size { expect Catalog.from_bytes(bytes[..size]) fails :cut_short }
  expect Catalog.from_bytes(bytes + [0]) fails :runs_on
  expect Catalog.from_bytes(bytes + bytes) fails :runs_on
}

test "saved bytes with any one changed are refused" {
  var bytes = small_catalog().to_bytes()
  at = each(0..bytes.size)
  for _ in 0..255 {
    bytes[at] = bytes[at] +% 1
    if at < 24 {
      expect Catalog.from_bytes(bytes) fails _
    } else {
      expect Catalog.from_bytes(bytes) fails :wrong_checksum
    }
  }
}

test "a forged header is refused" {
  expect Catalog.from_bytes(forged(0, "tfct")) fails :not_a_catalog
  expect Catalog.from_bytes(forged(4, [0])) fails :unknown_version(0)
  expect Catalog.from_bytes(forged(4, [2])) fails :unknown_version(2)
  expect Catalog.from_bytes(forged(6, [5])) fails :unknown_format(5)
  expect Catalog.from_bytes(forged(15, [1])) fails :too_many_dimensions(0x0100_0000_0000_0003)
  expect Catalog.from_bytes(forged(8, (u64(1) << 56).le_bytes())) fails :false_count(4)
}

test "a false count is refused" {
  count: u64 = each(0, 3, 5, 1_000_000_000, 1 << 61, max_id)
  expect Catalog.from_bytes(forged(16, count.le_bytes())) fails :false_count(count)
}

test "a count isn't believed because its length wraps around to the right one" {
  header = Catalog.new(each(0, Size.largest()), :fp8).to_bytes()[..16] + (u64(1) << 61).le_bytes()
  expect Catalog.from_bytes(with_checksum(header)) fails :false_count(_)
}

test "forged entries are refused" {
  expect Catalog.from_bytes(forged(74, [5])) fails :repeated_id(5)
  expect Catalog.from_bytes(forged(74, [0])) fails :id_out_of_order(0)
  expect Catalog.from_bytes(forged(74, [4])) fails :id_out_of_order(4)
  expect Catalog.from_bytes(forged(36, [0x01])) fails :nonzero_padding(0)
  expect Catalog.from_bytes(forged(123, [0x80])) fails :nonzero_padding(max_id)
}

test "a damaged header is refused for its first wrong field, and not for its checksum" {
  expect Catalog.from_bytes(damaged([(4, 2), (6, 5)])) fails :unknown_version(2)
  expect Catalog.from_bytes(damaged([(6, 5)])) fails :unknown_format(5)
  expect Catalog.from_bytes(damaged([(16, 3)])) fails :cut_short
  expect Catalog.from_bytes(damaged([(16, 1)])) fails :runs_on
  expect Catalog.from_bytes("TX") fails :not_a_catalog
}

test "forged entries with two faults are refused for the one that comes first" {
  (id_first, padding_first) = (damaged([(49, 1), (59, 1)]), damaged([(34, 1), (49, 1)]))
  expect Catalog.from_bytes(with_checksum(id_first[..74])) fails :repeated_id(1)
  expect Catalog.from_bytes(with_checksum(padding_first[..74])) fails :nonzero_padding(1)
}

test "forged bytes that load are what a new catalog of their vectors would save" {
  saved = small_catalog().to_bytes()
  at = each(0..saved.size - 4)
  for bit in 0..8 {
    bytes = forged(at, [saved[at] ^ (u8(1) << bit)])
    catalog = Catalog.from_bytes(bytes) catch _ { continue }
    entries = catalog.ids().map(id => (id, catalog.get(id) else panic("a listed id is held")))
    expect catalog.to_bytes() == bytes
    expect catalog_of(entries.reversed(), catalog.dimensions(), :fp4).to_bytes() == bytes
  }
}

test "each refusal of saved bytes says what's wrong" {
  messages: List<(BadCatalog, Text)> = [
    (:not_a_catalog, "the bytes don't begin as a saved catalog does"),
    (:unknown_version(2), "the catalog's layout has an unknown version, 2"),
    (:unknown_format(5), "the catalog has an unknown format, of 5 bits"),
    (:too_many_dimensions(max_id), "the catalog's vectors have an impossible size, {max_id}"),
    (:cut_short, "the bytes end before the catalog does"),
    (:runs_on, "the bytes go on past the end of the catalog"),
    (:wrong_checksum, "the catalog is damaged: its checksum doesn't match"),
    (:false_count(9), "the catalog's count of vectors, 9, doesn't match its length"),
    (:repeated_id(5), "the catalog repeats id 5"),
    (:id_out_of_order(4), "the catalog has id 4 after a higher one"),
    (:nonzero_padding(70), "the vector under id 70 has values in its padding"),
  ]

  for (problem, message) in messages { expect "{problem}" == message }
}
