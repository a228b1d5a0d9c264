// Lemmas for `repacking_changes_nothing`, which take core/proofs/repacking.stet from a block to a
// vector.

part of tinyfloat

proof fn decoded_is_held(vector: Vector, values: [F64], index: Int, format: Format) {
  require vector.decodes_to(values), 0 <= index < vector.padded_size()
  require format.bits >= vector.format.bits

  spec value = values.get(index) else 0.0

  claim is_held(value, vector.scale(index), format) and is_storable(value, format)

  code = if index < values.size { vector.code(index) } else { 0 }
  decoded_value_is_held(value, code, vector.scale(index), format)
}

proof fn repacked_is_same(vector: Vector, values: [F64], repacked: Vector, index: Int) {
  require vector.decodes_to(values), 0 <= index < vector.size
  require repacked.size == vector.size, repacked.format.bits >= vector.format.bits

  spec number = index / block_size
  spec padded = padded_block(values, number)

  require is_quantized(repacked.block_bytes(number), padded, repacked.format)

  claim value_of(repacked.code(index), repacked.scale(index)) == values[index]

  prove every i in 0..block_size { is_held(padded[i], vector.scale(index), repacked.format) } by {
    decoded_is_held(vector, values, number * block_size + i, repacked.format)
  }

  best_scale_holds_them(padded, vector.scale(index), repacked.scale(index), repacked.format)
  held_value_is_kept(padded[index % block_size], repacked.scale(index), repacked.format)
}
