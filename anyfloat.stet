// Packs floats into formats of any width, with exact rounding.

pub module

part parts/format, parts/decoding, parts/encoding, parts/packing
