// Lemmas about the entries of a saved catalog.

part of tinyfloat

proof fn earlier_ids_are_lower(header: Header, entries: [u8], place: Int) {
  require header.are_valid(entries), 0 <= place < header.count

  claim every earlier in 0..place {
    header.id_in(entries, earlier) < header.id_in(entries, place)
  }

  if place > 0 { earlier_ids_are_lower(header, entries, place - 1) }
}
