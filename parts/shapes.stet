// Lists the shapes that a proposal tries, in the order of preference that parts/meaning.stet gives.

part of anyfloat

// A format, apart from its bias, the offset that goes with that, and plain zeros.
data Shape {
  is_signed: Bool,
  exponent_bits: ExponentBits,
  fraction_bits: FractionBits,
  specials: Specials,
  has_subnormals: Bool,
  has_offset: Bool = false,
}

spec fn Shape.width(self) -> Int { Int(@is_signed) + @exponent_bits + @fraction_bits }

spec fn are_best_first(shapes: [Shape]) -> Bool {
  every later in 0..shapes.size {
    every earlier in 0..later { shapes[earlier].preference() < shapes[later].preference() }
  }
}

fn Shape.lowest_bias(self) -> Int { lowest_bias(@exponent_bits, @fraction_bits, @specials) }

fn Shape.highest_bias(self) -> Bias { highest_bias(@fraction_bits, @has_subnormals) }

// Returns the format that has no offset yet.
fn Shape.with_bias(self, bias: Bias) -> Format {
  require @lowest_bias() <= bias <= @highest_bias()

  Format {
    is_signed: @is_signed,
    exponent_bits: @exponent_bits,
    fraction_bits: @fraction_bits,
    bias,
    specials: @specials,
    has_subnormals: @has_subnormals,
  }
}

// Lists the shapes of a width, in the order that they're preferred.
fn shapes_of(width: Width, with_offsets: Bool = false) -> List<Shape> {
  claim every shape: Shape {
    result.has(shape) == (shape.width() == width and (with_offsets or not shape.has_offset))
  }

  claim are_best_first(result)

  var shapes = List<Shape>()
  for exponent_bits in 1..max_exponent_bits + 1 {
    invariant every shape: Shape {
      shapes.has(shape)
        == (shape.width() == width and shape.exponent_bits < exponent_bits and not shape.has_offset)
    }

    invariant are_best_first(shapes)

    shapes.append(shapes_with(width, exponent_bits, :ieee))
    shapes.append(shapes_with(width, exponent_bits, :nan_only))
    shapes.append(shapes_with(width, exponent_bits, :finite))
  }

  if not with_offsets { return shapes }
  moved = shapes.map(shape => Shape { ..shape, has_offset: true })
  prove every shape: Shape {
    if shape.has_offset and shapes.has(Shape { ..shape, has_offset: false }) { moved.has(shape) }
  }

  shapes + moved
}

fn shapes_with(width: Width, exponent_bits: ExponentBits, specials: Specials) -> List<Shape> {
  claim every shape: Shape {
    result.has(shape)
      == (shape.width() == width
        and shape.exponent_bits == exponent_bits
        and shape.specials == specials
        and not shape.has_offset)
  }

  claim are_best_first(result)

  [(true, true), (true, false), (false, true), (false, false)].filter_map(
    ((has_subnormals, is_signed)) => {
      fraction_bits = try FractionBits.of(width - exponent_bits - Int(is_signed))
      Shape { is_signed, exponent_bits, fraction_bits, specials, has_subnormals }
    }
  )
}
