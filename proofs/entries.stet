// Lemmas about the entries of a saved catalog.

part of tinyfloat

proof fn earlier_ids_are_lower(header: Header, entries: [u8], place: Int) {
  require header.are_valid(entries), 0 <= place < header.count

  claim every earlier in 0..place {
    header.defined_id(entries, earlier) < header.defined_id(entries, place)
  }

  if place > 0 { earlier_ids_are_lower(header, entries, place - 1) }
}

proof fn saved_bytes_are_valid(catalog: Catalog, bytes: [u8]) {
  require catalog.is_saved_as(bytes)

  claim catalog.header().describes(bytes)
}

proof fn same_bytes_same_vectors(first: Catalog, second: Catalog, bytes: [u8]) {
  require first.is_saved_as(bytes), second.is_saved_as(bytes)

  claim first.holds_same_as(second)

  prove first.header() == second.header()
  prove first.ids() == second.ids()
  prove every id: u64 { first.packed_under(id) == second.packed_under(id) } by {
    cases first.ids().has(id)
  }
}

proof fn same_vectors_same_bytes(first: Catalog, left: [u8], second: Catalog, right: [u8]) {
  require first.holds_same_as(second), first.is_saved_as(left), second.is_saved_as(right)

  claim left == right

  same_vectors_same_ids(first, second)
  same_entries(first.header(), entries_in(left), entries_in(right), first.size())
  entries_decide_the_bytes(first.header(), left, right)
}

proof fn same_vectors_same_ids(first: Catalog, second: Catalog) {
  require first.holds_same_as(second)

  claim first.ids() == second.ids()

  same_members_sorted(first.ids(), second.ids(), (a, b) => a < b)
}

// The first `count` entries have no byte that isn't in an id or a vector.
proof fn same_entries(header: Header, left: [u8], right: [u8], count: Int) {
  require header.has_defined_length(left),
    header.has_defined_length(right),
    0 <= count <= header.count
  require every place in 0..count {
    header.defined_id(left, place) == header.defined_id(right, place)
      and header.defined_packed(left, place) == header.defined_packed(right, place)
  }

  spec end = count * (8 + byte_size(header.dimensions, header.format))

  claim left[..end] == right[..end]

  if count > 0 { same_entries(header, left, right, count - 1) }
}

proof fn entries_decide_the_bytes(header: Header, left: [u8], right: [u8]) {
  require header.begins(left), header.begins(right), has_checksum(left), has_checksum(right)
  require entries_in(left) == entries_in(right)

  claim left == right
}

proof fn checksum_shows_a_change(bytes: [u8], at: Size, byte: u8) {
  require has_checksum(bytes), at < bytes.size, byte != bytes[at]

  claim not has_checksum(bytes.with_item_at(at, byte))

  end = bytes.size - 4
  if at < end { crc.crc32_shows_change(0, bytes[..end], at, byte) }
}
