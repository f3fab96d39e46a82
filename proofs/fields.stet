// Lemmas on a stream of bits that's being written.

part of fields

proof fn written_number_splits(bytes: [u8], at: Int, word: u64, start: Int, low: Int, high: Int) {
  require low >= 0, high >= 0
  decreases low
  claim low_bits.written_number(bytes, at, word, start, low + high)
    == low_bits.written_number(bytes, at, word, start, low)
      + pow2(low) * low_bits.written_number(bytes, at, word, start + low, high)

  if low > 0 {
    written_number_splits(bytes, at, word, start + 1, low - 1, high)
  }
}

proof fn pieces_add_up(number: u64, width: Width) {
  require width > piece_bits
  claim number % pow2(width)
    == number % pow2(piece_bits)
      + pow2(piece_bits) * ((number >> piece_bits) % pow2(width - piece_bits))

  pow2_is_shift(width)
  pow2_is_shift(width - piece_bits)
}

proof fn earlier_fields_stay(
  bytes: [u8],
  at: Int,
  word: u64,
  old_bytes: [u8],
  old_at: Int,
  old_word: u64,
  width: Width,
  count: Int,
) {
  require low_bits.written_bits_match(bytes, at, word, old_bytes, old_at, old_word, count * width)
  claim every i in 0..count {
    low_bits.written_number(bytes, at, word, i * width, width)
      == low_bits.written_number(old_bytes, old_at, old_word, i * width, width)
  } by {
    low_bits.matching_bits_give_same_number(
      bytes,
      at,
      word,
      old_bytes,
      old_at,
      old_word,
      count * width,
      i * width,
      width,
    )
  }
}

proof fn finished_bytes_have_fields(finished: [u8], writer: Writer) {
  spec (bytes, at, word, width) = (writer.bytes, writer.at, writer.word, writer.width)

  require at <= bytes.size,
    finished.size == at + Int(writer.pending > 0),
    finished[..at] == bytes[..at]
  require writer.pending == 0 or finished[at] == u8.wrap(word)

  claim every i in 0..writer.count { field_at(finished, width, i) == writer.field_at(i) } by {
    low_bits.written_number_reads_back(finished, bytes, at, word, i * width, width)
  }
}
