// Writes and reads numbers of one width, end to end and lowest bit first.

part proofs/fields

import cursor/low_bits

pub type Width = Int where 1 <= it <= 64

// A 64-bit load or store that starts within a byte has room for this many bits. A wider field is
// handled in two pieces.
const piece_bits = 56

pub spec fn field_at(bytes: [u8], width: Int, index: Int) -> Int {
  low_bits.number_at(bytes, index * width, width)
}

// Whether every bit from this position on is 0.
pub spec fn is_zero_from(bytes: [u8], start: Int) -> Bool {
  every position in start..8 * bytes.size { low_bits.bit_at(bytes, position) == 0 }
}

pub fn byte_count(width: Width, count: Size) -> Int {
  claim 8 * (result - 1) < count * width <= 8 * result

  (count * width + 7) / 8
}

// Each store writes a whole word, so `bytes` has 8 to spare. The bytes before `at` are finished,
// and the next `pending` bits are in `word`.
pub type Writer {
  pub readonly width: Width,
  pub readonly count: Size = 0,
  pub readonly capacity: Size,
  bytes: List<u8>,
  at: Size = 0,
  word: u64 = 0,
  pending: Int where 0 <= it < 8 = 0,
}
  where 8 * at + pending == count * width
    and count <= capacity
    and capacity * width + 64 <= 8 * bytes.size
  claim low_bits.is_clean_word(@word, @pending)

pub spec fn Writer.field_at(self, index: Int) -> Int {
  low_bits.written_number(@bytes, @at, @word, index * @width, @width)
}

pub fn Writer.new(width: Width, capacity: Size) -> Writer {
  claim result.width == width and result.count == 0 and result.capacity == capacity

  Writer { width, capacity, bytes: List.filled(byte_count(width, capacity) + 8, u8(0)) }
}

pub fn Writer.write(edit self, numbers: [u64]) {
  require @count + numbers.size <= @capacity
  claim @width == old @width and @capacity == old @capacity and @count == old @count + numbers.size
  claim every i in 0..old @count { @field_at(i) == (old self).field_at(i) }
  claim every i in old @count..@count { @field_at(i) == numbers[i - old @count] % pow2(@width) }

  // These are copied so that they stay in registers.
  var at: Int = @at, word = @word, pending: Int = @pending
  for done, number in numbers {
    // This keeps guards out of the loop.
    invariant at >= 0 and 0 <= pending < 8
    invariant 8 * at + pending == (@count + done) * @width and @bytes.size == old @bytes.size

    invariant every i in @count..@count + done {
      low_bits.written_number(@bytes, at, word, i * @width, @width)
        == numbers[i - @count] % pow2(@width)
    }

    spec (old_bytes, old_at, old_word) = (@bytes, at, word)
    put_field(edit @bytes, edit at, edit word, edit pending, number, @width)
    proof earlier_fields_stay(@bytes, at, word, old_bytes, old_at, old_word, @width, @count + done)
  }

  (@count, @at, @word, @pending) = (@count + numbers.size, at, word, pending)
}

inline fn put_field(
  edit bytes: [u8],
  edit at: Int,
  edit word: u64,
  edit pending: Int,
  number: u64,
  width: Width,
) {
  spec start = 8 * old at + old pending

  proved require at >= 0, 0 <= pending < 8, low_bits.is_clean_word(word, pending)
  proved require start + width + 64 <= 8 * bytes.size
  claim 0 <= pending < 8
    and 8 * at + pending == start + width
    and low_bits.is_clean_word(word, pending)
  claim low_bits.written_bits_match(bytes, at, word, old bytes, old at, old word, start)
  claim low_bits.written_number(bytes, at, word, start, width) == number % pow2(width)

  put_piece(edit bytes, edit at, edit word, edit pending, number, min(width, piece_bits))
  if width > piece_bits {
    spec (old_bytes, old_at, old_word) = (bytes, at, word)
    put_piece(
      edit bytes,
      edit at,
      edit word,
      edit pending,
      number >> piece_bits,
      width - piece_bits,
    )
    proof {
      low_bits.matching_bits_give_same_number(
        bytes,
        at,
        word,
        old_bytes,
        old_at,
        old_word,
        start + piece_bits,
        start,
        piece_bits,
      )
      written_number_splits(bytes, at, word, start, piece_bits, width - piece_bits)
      pieces_add_up(number, width)
    }
  }
}

inline fn put_piece(
  edit bytes: [u8],
  edit at: Int,
  edit word: u64,
  edit pending: Int,
  number: u64,
  bits: Int,
) {
  spec start = 8 * old at + old pending

  proved require 0 <= at <= bytes.size - 8, 0 <= pending < 8, 0 <= bits <= piece_bits
  proved require low_bits.is_clean_word(word, pending)
  claim 0 <= pending < 8
    and 8 * at + pending == start + bits
    and low_bits.is_clean_word(word, pending)
  claim low_bits.written_bits_match(bytes, at, word, old bytes, old at, old word, start)
  claim low_bits.written_number(bytes, at, word, start, bits) == number % pow2(bits)

  proof low_bits.append_keeps_bits(bytes, at, word, pending, number, bits)
  low_bits.add_bits(edit word, edit pending, number, bits)
  spec added = word
  low_bits.flush_bytes(edit bytes, edit at, edit word, edit pending)
  proof low_bits.matching_bits_give_same_number(
    bytes,
    at,
    word,
    old bytes,
    old at,
    added,
    8 * old at + 64,
    start,
    bits,
  )
}

pub fn Writer.finish(take self) -> List<u8> {
  claim result.size == byte_count(@width, @count)
  claim every i in 0..@count { field_at(result, @width, i) == @field_at(i) }
  claim is_zero_from(result, @count * @width)

  spec before = self
  var bytes = take @bytes
  bytes.truncate(@at)
  if @pending > 0 { bytes.push(u8.wrap(@word)) }
  proof finished_bytes_have_fields(bytes, before)
  bytes
}

pub inline fn read(bytes: [u8], width: Width, index: Size) -> u64 {
  claim result == field_at(bytes, width, index)

  position = index * width
  low = read_piece(bytes, position, min(width, piece_bits))
  if width <= piece_bits { return low }
  proof low_bits.number_splits(bytes, position, piece_bits, width - piece_bits)
  low + (read_piece(bytes, position + piece_bits, width - piece_bits) << piece_bits)
}

inline fn read_piece(bytes: [u8], position: Int, bits: Int) -> u64 {
  require position >= 0, 0 <= bits <= piece_bits
  claim result == low_bits.number_at(bytes, position, bits)

  word = low_bits.peek_at(bytes, position)
  proof low_bits.buffer_has_number(word, bytes, position, 64 - (position & 7), bits)
  word & ((u64(1) << bits) - 1)
}
