// A catalog as bytes. README.md has the layout: a header, an entry for each vector in order of id,
// and a checksum. The spec functions that the claims use are in proofs/saved_layout.stet.

part of tinyfloat

const signature = "TFCT"
const layout_version: u16 = 1

// Where each of the header's fields starts, after the signature.
const version_at = 4
const bits_at = 6
const dimensions_at = 8
const count_at = 16

const header_size = 24
const id_size = 8
const checksum_size = 4

type Header { format: Format, dimensions: Size, count: Size }

// An entry is an id and then its packed vector.
fn entry_size(dimensions: Size, format: Format) -> Int { id_size + byte_size(dimensions, format) }

fn Header.has_length(self, entries: [u8]) -> Bool {
  claim result == @has_defined_length(entries)

  entries.size == i128(@count) * entry_size(@dimensions, @format)
}

fn Catalog.header(self) -> Header {
  Header { format: @format(), dimensions: @dimensions(), count: @size() }
}

// The whole catalog, for `Catalog.from_bytes`. Catalogs that hold the same give the same bytes.
pub fn Catalog.to_bytes(self) -> List<u8> {
  claim never panics
  claim @is_saved_as(result)

  end = header_size + @size() * entry_size(@dimensions(), @format())
  var bytes = List.filled(end + checksum_size, u8(0))
  @header().write(edit bytes)
  @write_entries(edit bytes[header_size..end])
  bytes.store_le32(end, crc32(0, bytes[..end]))
  bytes
}

fn Header.write(self, edit bytes: [u8]) {
  require bytes.size >= header_size + checksum_size

  claim @begins(bytes)

  bytes[..signature.size].copy_from(signature)
  bytes.store_le16(version_at, layout_version)
  bytes.store_le16(bits_at, u16(@format.bits))
  bytes.store_le64(dimensions_at, u64(@dimensions))
  bytes.store_le64(count_at, u64(@count))
}

// This goes by index, and not by id, which would fetch a whole group from memory for each vector.
fn Catalog.write_entries(self, edit entries: [u8]) {
  require @header().has_length(entries)

  claim @has_entries(entries)

  sorted = Set.of(@ids())
  prove sorted.keys() == @ids()
  for index in 0..@size() {
    invariant every at, saved in @ids() {
      if @held.position(saved) is some(done) and done < index {
        @header().defined_id(entries, at) == saved
          and @header().defined_packed(entries, at) == @vectors.packed_at(done)
      }
    }

    id = @held.key_at(index)
    place = sorted.position(id) else panic("sorting loses no id")
    prove @ids()[place] == id
    @header().write_entry(edit entries, place, id, @vectors.read_packed(index))
  }
}

fn Header.write_entry(self, edit entries: [u8], place: Size, id: u64, packed: [u8]) {
  require @has_length(entries), place < @count, packed.size == byte_size(@dimensions, @format)

  claim @defined_id(entries, place) == id and @defined_packed(entries, place) == packed
  claim every other in 0..@count {
    other == place
      or (@defined_id(entries, other) == @defined_id(old entries, other)
        and @defined_packed(entries, other) == @defined_packed(old entries, other))
  }

  edit entry = entries.chunk(place, entry_size(@dimensions, @format))
  entry.store_le64(0, id)
  entry[id_size..].copy_from(packed)
}

// Why bytes aren't a saved catalog. A case holds the number or the id that's at fault.
pub type BadCatalog =
  | not_a_catalog
  | unknown_version(u16)
  | unknown_format(u16)
  | too_many_dimensions(u64)
  | cut_short
  | runs_on
  | wrong_checksum
  | false_count(u64)
  | repeated_id(u64)
  | id_out_of_order(u64)
  | nonzero_padding(u64)

BadCatalog is Shown {
  fn text(self) -> Text {
    match self {
      :not_a_catalog => "the bytes don't begin as a saved catalog does"
      :unknown_version(version) => "the catalog's layout has an unknown version, {version}"
      :unknown_format(bits) => "the catalog has an unknown format, of {bits} bits"
      :too_many_dimensions(size) => "the catalog's vectors have an impossible size, {size}"
      :cut_short => "the bytes end before the catalog does"
      :runs_on => "the bytes go on past the end of the catalog"
      :wrong_checksum => "the catalog is damaged: its checksum doesn't match"
      :false_count(count) => "the catalog's count of vectors, {count}, doesn't match its length"
      :repeated_id(id) => "the catalog repeats id {id}"
      :id_out_of_order(id) => "the catalog has id {id} after a higher one"
      :nonzero_padding(id) => "the vector under id {id} has values in its padding"
    }
  }
}

// Reads what `to_bytes` returned, and refuses any bytes that it couldn't have.
pub fn Catalog.from_bytes(bytes: [u8]) -> Catalog fails BadCatalog {
  claim never panics
  claim succeeds == any header: Header { header.describes(bytes) }
  claim if succeeds { result.is_saved_as(bytes) }

  // Every check comes before the catalog is built, since its first vector takes the room of 32.
  header = checked_header(bytes)
  entries = bytes[header_size..bytes.size - checksum_size]
  header.check_entries(entries)
  header.read_entries(entries)
}

// Reads the header, and checks that the length and the checksum agree with it.
fn checked_header(bytes: [u8]) -> Header fails BadCatalog {
  claim never panics
  claim if succeeds {
    result.begins(bytes) and result.has_defined_length(entries_in(bytes)) and has_checksum(bytes)
  }

  claim every header: Header {
    if header.begins(bytes)
        and header.has_defined_length(entries_in(bytes))
        and has_checksum(bytes) {
      succeeds and result == header
    }
  }

  if not signature.bytes.starts_with(bytes.first_items(signature.size)) { fail :not_a_catalog }
  if bytes.size < header_size + checksum_size { fail :cut_short }

  version = bytes.load_le16(version_at)
  if version != layout_version { fail :unknown_version(version) }
  bits = bytes.load_le16(bits_at)
  format = Format.all.first_where(each => each.bits == bits) else fail :unknown_format(bits)
  stated_dimensions = bytes.load_le64(dimensions_at)
  dimensions = Size.of(stated_dimensions) else fail :too_many_dimensions(stated_dimensions)
  count = bytes.load_le64(count_at)

  end = bytes.size - checksum_size
  stated_end = header_size + i128(count) * entry_size(dimensions, format)
  if bytes.load_le32(end) != crc32(0, bytes[..end]) {
    if end < stated_end { fail :cut_short }
    if end > stated_end { fail :runs_on }
    fail :wrong_checksum
  }

  if end != stated_end { fail :false_count(count) }
  Header { format, dimensions, count: Size(count) }
}

fn Header.check_entries(self, entries: [u8]) fails BadCatalog {
  require @has_length(entries)

  claim never panics
  claim succeeds == @are_valid(entries)

  for place in 0..@count {
    id = @read_id(entries, place)
    if place > 0 {
      previous = @read_id(entries, place - 1)
      if id == previous { fail :repeated_id(id) }
      if id < previous { fail :id_out_of_order(id) }
    }

    check_padding(@read_packed(entries, place), @dimensions, @format) catch _ {
      fail :nonzero_padding(id)
    }
  }
}

// The entries must have passed `check_entries`. That's a condition of the claim, because a
// `require` would check them all again, and a `proved require` would have to be proved again by
// each program that loads a catalog, which can stop its release.
fn Header.read_entries(self, entries: [u8]) -> Catalog {
  require @has_length(entries)

  claim if @are_valid(entries) { result.header() == self and result.has_entries(entries) }

  var catalog = Catalog.new(@dimensions, @format)
  for place in 0..@count {
    invariant if @are_valid(entries) { catalog.header() == Header { ..self, count: place } }
    invariant not @are_valid(entries) or every done in 0..place {
      catalog.held.key_at(done) == @defined_id(entries, done)
        and catalog.packed_under(@defined_id(entries, done)) == @defined_packed(entries, done)
    }

    proof if @are_valid(entries) {
      earlier_ids_are_lower(self, entries, place)
      prove catalog.held.position(@defined_id(entries, place)) is none
    }

    vector = Vector.from_bytes(@read_packed(entries, place), @dimensions, @format) catch _ {
      panic("the entries have been checked")
    }

    _ = catalog.put(@read_id(entries, place), vector) catch _ {
      panic("the vector has the catalog's size and format")
    }
  }

  prove if @are_valid(entries) { catalog.ids() == catalog.held.keys() }
  catalog
}

fn Header.read_id(self, entries: [u8], place: Size) -> u64 {
  require @has_length(entries), place < @count

  claim result == @defined_id(entries, place)

  entries.chunk(place, entry_size(@dimensions, @format)).load_le64(0)
}

fn Header.read_packed(self, entries: [u8], place: Size) -> [u8] {
  require @has_length(entries), place < @count

  claim result == @defined_packed(entries, place)

  entries.chunk(place, entry_size(@dimensions, @format))[id_size..]
}
