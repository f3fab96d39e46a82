// Writes and reads numbers of one width, end to end and lowest bit first.
import hint
import cursor/low_bits

pub type Width = Int where 1 <= it <= 64

// A 64-bit load or store that starts within a byte has room for this many bits. A wider field is
// handled in two pieces.
const piece_bits = 56

pub fn byte_count(width: Width, count: Size) -> Int { (count * width + 7) / 8 }

// Each store writes a whole word, so `bytes` has 8 to spare. The bytes before `at` are finished,
// and the next `pending` bits are in `word`.
pub type Writer {
  width: Width,
  bytes: List<u8>,
  at: Size = 0,
  word: u64 = 0,
  pending: Int where 0 <= it < 8 = 0,
}

// Makes a writer with room for this many fields.
pub fn Writer.new(width: Width, count: Size) -> Writer {
  Writer { width, bytes: List.filled(byte_count(width, count) + 8, u8(0)) }
}

pub fn Writer.write(edit self, numbers: [u64]) {
  hint.no_inline()

  // These are copied so that they stay in registers.
  var at: Int = @at, word = @word, pending: Int = @pending
  for number in numbers {
    invariant at >= 0 and 0 <= pending < 8

    put(edit @bytes, edit at, edit word, edit pending, number, min(@width, piece_bits))
    if @width > piece_bits {
      put(edit @bytes, edit at, edit word, edit pending, number >> piece_bits, @width - piece_bits)
    }
  }

  (@at, @word, @pending) = (at, word, pending)
}

inline fn put(
  edit bytes: [u8],
  edit at: Int,
  edit word: u64,
  edit pending: Int,
  number: u64,
  bits: Int,
) {
  low_bits.add_bits(edit word, edit pending, number, bits)
  low_bits.flush_bytes(edit bytes, edit at, edit word, edit pending)
}

pub fn Writer.finish(take self) -> List<u8> {
  var bytes = take @bytes
  bytes.truncate(@at + Int(@pending > 0))
  bytes
}

pub inline fn read(bytes: [u8], width: Width, index: Size) -> u64 {
  position = index * width
  low = read_piece(bytes, position, min(width, piece_bits))
  if width <= piece_bits { return low }
  low + (read_piece(bytes, position + piece_bits, width - piece_bits) << piece_bits)
}

inline fn read_piece(bytes: [u8], position: Int, bits: Int) -> u64 {
  low_bits.peek_at(bytes, position) & ((u64(1) << bits) - 1)
}
