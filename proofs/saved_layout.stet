// The layout of a saved catalog as the claims state it, and the laws that follow. None of this
// runs.
//
// `has_defined_length`, `defined_id` and `defined_packed` are the twins of `has_length`, `read_id`
// and `read_packed` in saving.stet. Keep them apart: these spell out the layout's numbers, so that
// a slip in one of that file's constants breaks a proof.

part of tinyfloat

spec fn Header.has_defined_length(self, entries: [u8]) -> Bool {
  entries.size == @count * (8 + byte_size(@dimensions, @format))
}

spec fn Header.defined_entry(self, entries: [u8], place: Int) -> [u8] {
  require @has_defined_length(entries), 0 <= place < @count

  claim result.size == 8 + byte_size(@dimensions, @format)

  size = 8 + byte_size(@dimensions, @format)
  entries[place * size..(place + 1) * size]
}

spec fn Header.defined_id(self, entries: [u8], place: Int) -> u64 {
  require @has_defined_length(entries), 0 <= place < @count

  @defined_entry(entries, place).load_le64(0)
}

spec fn Header.defined_packed(self, entries: [u8], place: Int) -> [u8] {
  require @has_defined_length(entries), 0 <= place < @count

  @defined_entry(entries, place)[8..]
}

// There are `count` entries, their ids rise, and no vector has a value in its padding.
spec fn Header.are_valid(self, entries: [u8]) -> Bool {
  @has_defined_length(entries)
    and (every place in 1..@count {
      @defined_id(entries, place - 1) < @defined_id(entries, place)
    })
    and every place in 0..@count {
      has_zero_padding(@defined_packed(entries, place), @dimensions, @format)
    }
}

spec fn entries_in(bytes: [u8]) -> [u8] {
  require bytes.size >= 28

  bytes[24..bytes.size - 4]
}

spec fn has_checksum(bytes: [u8]) -> Bool {
  bytes.size >= 4 and bytes.load_le32(bytes.size - 4) == crc.crc32_of(0, bytes[..bytes.size - 4])
}

spec fn Header.begins(self, bytes: [u8]) -> Bool {
  bytes.size >= 28
    and bytes[..4] == "TFCT".bytes
    and bytes.load_le16(4) == 1
    and bytes.load_le16(6) == @format.bits
    and bytes.load_le64(8) == @dimensions
    and bytes.load_le64(16) == @count
}

// The bytes have this header, and follow all of the layout.
spec fn Header.describes(self, bytes: [u8]) -> Bool {
  @begins(bytes) and @are_valid(entries_in(bytes)) and has_checksum(bytes)
}

spec fn Catalog.has_entries(self, entries: [u8]) -> Bool {
  @header().has_defined_length(entries) and every place, id in @ids() {
    @header().defined_id(entries, place) == id
      and @packed_under(id) == @header().defined_packed(entries, place)
  }
}

spec fn Catalog.is_saved_as(self, bytes: [u8]) -> Bool {
  @header().begins(bytes) and @has_entries(entries_in(bytes)) and has_checksum(bytes)
}

// Each has the same vectors under the same ids, whatever its past.
spec fn Catalog.holds_same_as(self, other: Catalog) -> Bool {
  @is_like(other) and every id: u64 { @packed_under(id) == other.packed_under(id) }
}

pub proof fn the_past_is_never_saved(first: Catalog, second: Catalog) {
  require first.holds_same_as(second)

  claim first.to_bytes() == second.to_bytes()

  same_vectors_same_bytes(first, first.to_bytes(), second, second.to_bytes())
}

pub proof fn whatever_is_saved_loads(catalog: Catalog) {
  claim Catalog.from_bytes(catalog.to_bytes()).holds_same_as(catalog)

  bytes = catalog.to_bytes()
  saved_bytes_are_valid(catalog, bytes)
  same_bytes_same_vectors(Catalog.from_bytes(bytes), catalog, bytes)
}

pub proof fn whatever_loads_saves_the_same(bytes: [u8]) {
  claim if Catalog.from_bytes(bytes) returns catalog { catalog.to_bytes() == bytes }

  if Catalog.from_bytes(bytes) returns catalog {
    same_vectors_same_bytes(catalog, catalog.to_bytes(), catalog, bytes)
  }
}

pub proof fn a_changed_byte_is_refused(bytes: [u8], at: Size, byte: u8) {
  require at < bytes.size, byte != bytes[at]

  claim if Catalog.from_bytes(bytes) returns _ {
    Catalog.from_bytes(bytes.with_item_at(at, byte)) fails _
  }

  if has_checksum(bytes) { checksum_shows_a_change(bytes, at, byte) }
}

// So saved bytes that are cut short, or that run on, are refused.
pub proof fn only_one_length_loads(bytes: [u8], shorter: Size) {
  require shorter < bytes.size

  claim Catalog.from_bytes(bytes) fails _ or Catalog.from_bytes(bytes[..shorter]) fails _
}
