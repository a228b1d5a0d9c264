// A catalog as bytes. README.md has the layout: a header, an entry for each vector in order of id,
// and a checksum.

part of tinyfloat

const signature = "TFCT"
const layout_version: u16 = 1

// Where each of the header's fields starts, after the signature.
const version_at = 4
const bits_at = 6
const dimensions_at = 8
const count_at = 16

const header_size = 24
const id_size = 8
const checksum_size = 4

type Header { format: Format, dimensions: Size, count: Size }

// An entry is an id and then its packed vector.
fn entry_size(dimensions: Size, format: Format) -> Int { id_size + byte_size(dimensions, format) }

// The whole catalog, for `Catalog.from_bytes`. Catalogs that hold the same give the same bytes.
pub fn Catalog.to_bytes(self) -> List<u8> {
  end = header_size + @size() * entry_size(@dimensions(), @format())
  var bytes = List.filled(end + checksum_size, u8(0))
  Header { format: @format(), dimensions: @dimensions(), count: @size() }.write(edit bytes)
  @write_entries(edit bytes[header_size..end])
  bytes.store_le32(end, crc32(0, bytes[..end]))
  bytes
}

fn Header.write(self, edit bytes: [u8]) {
  require bytes.size >= header_size

  bytes[..signature.size].copy_from(signature)
  bytes.store_le16(version_at, layout_version)
  bytes.store_le16(bits_at, u16(@format.bits))
  bytes.store_le64(dimensions_at, u64(@dimensions))
  bytes.store_le64(count_at, u64(@count))
}

// This goes by index, and not by id, which would fetch a whole group from memory for each vector.
fn Catalog.write_entries(self, edit entries: [u8]) {
  ids = @ids()
  for index in 0..@size() {
    id = @held.key_at(index)
    place = ids.partition_point(other => other < id)
    edit entry = entries.chunk(place, entry_size(@dimensions(), @format()))
    entry.store_le64(0, id)
    entry[id_size..].copy_from(@vectors.read_packed(index))
  }
}
