// Takes NaNs, infinities, ties and values that are out of range through the built package's vector
// loops, in every rounding and every kind of format. Tests only run those loops a lane at a time.
import anyfloat { Format, Report, Specials, Tolerance }
import random
import ./helpers/checks { Mismatch, check_packing, should_meet, verify }

const infinity = F64.infinity()

// Several blocks, and then a part of a vector.
const count = 1003

// Returns every combination of options, at the standard bias and at both ends of an F64's range.
fn formats_of(exponent_bits: Int, fraction_bits: Int) -> List<Format> {
  var formats = List<Format>()
  for specials in Specials.all {
    for options in 0..4 {
      (is_signed, has_subnormals) = (options % 2 == 0, options < 2)
      lacks_top_field = specials is :ieee or specials is :nan_only and fraction_bits == 0
      lowest = (1 << exponent_bits) - 1024 - Int(lacks_top_field)
      highest = 1022 + Int(has_subnormals or fraction_bits == 0)
      for bias in [lowest, (1 << (exponent_bits - 1)) - 1, highest] {
        format = Format(
          exponent_bits, fraction_bits, bias, is_signed, specials, has_subnormals,
        ) catch :bias(_) {
          continue
        }

        formats.push_unique(format)
      }
    }
  }

  formats
}

// Returns the format with each offset that it can have, of a few that are small, and a few that
// leave no room to spare.
fn with_offsets(format: Format) -> List<Format> {
  scale = Int(format.has_subnormals) - format.bias - format.fraction_bits
  room = (1.0).ldexp(min(53, 1024 - scale)) - format.largest().ldexp(-scale)
  [1.0, -1001.0, room - 1.0, 2.0 - room].filter_map(units => {
    moved = Format(
      format.exponent_bits,
      format.fraction_bits,
      format.bias,
      format.is_signed,
      format.specials,
      format.has_subnormals,
      offset: units.ldexp(scale),
    ) catch _ {
      return none
    }

    moved
  })
}

fn hard_value(format: Format, edit rng: random.Rng) -> F64 {
  (largest, smallest) = (format.largest(), format.smallest() else 1.0)
  code = rng.next() >> (64 - format.width())
  (own, neighbor) = (format.decode(code), format.decode(code ^ 1))
  tie = own + (neighbor - own) / 2.0
  anywhere = F64.from_bits(rng.next())
  any_nan = F64.from_bits(rng.next() | 0x7ff0_0000_0000_0001)
  kinds = [
    own,
    tie,
    anywhere,
    any_nan,
    0.0,
    infinity,
    largest,
    largest * (1.0 + rng.float()),
    smallest / 2.0,
    smallest * rng.float(),
  ]
  kind = kinds[rng.below(kinds.size)]
  nudged = if rng.below(3) == 0 { kind.nextafter([0.0, infinity][rng.below(2)]) } else { kind }
  if rng.below(2) == 0 { nudged } else { -nudged }
}

// An infinity takes the place of a NaN that the format would refuse.
fn hard_values(format: Format, edit rng: random.Rng) -> List<F64> {
  List
    .filled_by(count, _ => hard_value(format, edit rng))
    .map(value => if value.is_nan() and not format.has_nan() { infinity } else { value })
}

// Puts each value among copies of the offset, which the format keeps, so that it alone decides.
// They take turns in each lane.
fn check_meeting(format: Format, values: [F64], tolerance: Tolerance, rounding: Round) {
  for i, value in values {
    var among_kept = [format.offset(); 71]
    among_kept[i % among_kept.size] = value
    is_kept = should_meet(format, value, tolerance, rounding)
    verify(format.meets(among_kept, tolerance, rounding) == is_kept, "meets is wrong about {value}")
  }
}

fn check_refusal(format: Format, take values: List<F64>, at: Int, rounding: Round) {
  values[at] = F64.nan()
  values[count - 1] = F64.nan()
  _ = format.pack(values, rounding) catch e {
    verify(e.index == at, "the first NaN is at {at}, not {e.index}")
    return
  }

  verify(false, "a NaN wasn't refused")
}

fn check_proposal(format: Format, values: [F64], rounding: Round) {
  stored = format.pack(values, rounding).0.unpack()
  may_use_offset = format.offset() != 0.0
  proposed = anyfloat.propose(stored, Tolerance {}, rounding, may_use_offset)
  verify(proposed.width() <= format.width(), "its own values got {proposed}")
  verify(
    proposed.pack(stored, rounding).1 == Report { exact: stored.size },
    "{proposed} isn't exact",
  )
}

fn check(format: Format, rounding: Round, edit rng: random.Rng) -> Report {
  values = hard_values(format, edit rng)
  tolerance = Tolerance { relative: [0.0, 0.01, 0.5, infinity][rng.below(4)] }
  check_meeting(format, values[..200] + [F64.nan()], tolerance, rounding)
  if not format.has_nan() { check_refusal(format, values, rng.below(count), rounding) }
  if format.width() <= 16 { check_proposal(format, values, rounding) }
  check_packing(format, values, rounding)
}

// This comparison shares no code with the package.
fn check_against_processor(edit rng: random.Rng) {
  values = hard_values(anyfloat.binary32, edit rng)
  (packed, _) = anyfloat.binary32.pack(values)
  verify(
    packed.bytes == values.flat_map(x => F32(x).bits().le_bytes()),
    "binary32 isn't packed as an F32",
  )
  verify(
    packed.unpack().map(x => x.bits()) == values.map(x => F64(F32(x)).bits()),
    "binary32 isn't unpacked as an F32",
  )
}

fn main() {
  var rng = random.new(11)
  check_against_processor(edit rng)
  from_zero = [
    (1, 0),
    (1, 1),
    (2, 1),
    (3, 0),
    (4, 3),
    (5, 10),
    (8, 23),
    (4, 52),
    (10, 50),
    (11, 0),
    (11, 52),
  ].flat_map(((exponent_bits, fraction_bits)) => formats_of(exponent_bits, fraction_bits))
  plain = from_zero.filter(format => format.is_signed).map(format => format.with_plain_zeros())
  formats = from_zero + plain + (from_zero + formats_of(1, 51)).flat_map(with_offsets)
  verify(plain.size > 150, "few formats have plain zeros")
  verify(formats.count(format => format.offset() != 0.0) > 300, "few formats have an offset")
  for rounding in Round.all {
    reports = formats.map(format => check(format, rounding, edit rng) catch Mismatch(e) {
      fail Mismatch { what: "{format}, {rounding}: {e}" }
    })

    // Otherwise the data has stopped being hard.
    verify(
      reports.any(report => report.rounded > 0 and report.overflowed > 0),
      "nothing overflowed",
    )
    verify(rounding is :up or reports.any(report => report.vanished > 0), "nothing vanished")
  }

  Console.print("{formats.size} formats agree in every rounding")
}
