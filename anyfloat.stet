// Packs floats into formats of any width, with exact rounding, and proposes the narrowest format
// for some data.

pub module

// Every index, shift and sum in the package has to be proved safe, so no data can crash it.
must not panic

part parts/format, parts/decoding, parts/encoding, parts/offsets, parts/packing
part parts/tolerance, parts/surveying, parts/shapes, parts/biases, parts/searching, parts/proposing
part parts/meaning, parts/laws
part proofs/decoding, proofs/encoding, proofs/offsets, proofs/order, proofs/proposing
