// The depth tests of the SIMD pipeline. A test only saves a mask, and the masks are counted
// afterwards, which takes far fewer instructions than counting each as it's made.
import ./depth { Direction, Format, format_count }
import ./lanes { Floats, Mask, mask_where }
import ./question { Question }
import ./tally { Tally }

// A slot holds the masks for 16 pairs.
pub const slot_count = 256
pub type Slot = Int where 0 <= it < slot_count

type Masks = [Mask; slot_count]

const blank: Masks = [0; slot_count]

// Within some range of depths, `depth * scale + offset` rounds just as a format does.
pub data Rounding { scale: F32, offset: F32 }

pub type Verdicts {
  pub readonly asked: Question = question.all_counts,
  roundings: [Rounding?; format_count] = [none; format_count],
  in_view: Masks = blank,
  first_in_front: Masks = blank,

  // For each direction, the pairs whose first point would be drawn if no format rounded its depth.
  first_drawn: [Masks; 2] = [blank; 2],
  tied: [Masks; format_count] = [blank; format_count],
}

pub inline fn Verdicts.new() -> Verdicts { Verdicts {} }

// Gets ready for another tile.
pub inline fn Verdicts.start(edit self, asked: Question) {
  @asked = asked
  @roundings = [none; format_count]
}

pub inline fn Verdicts.use_rounding(edit self, format: Format, rounding: Rounding?) {
  @roundings[Int(format)] = rounding
}

pub inline fn Verdicts.describe(
  edit self,
  from: Int,
  to: Int,
  in_view: Mask,
  first_in_front: Mask,
) {
  require 0 <= from <= to <= slot_count

  for slot in from..to {
    (@in_view[slot], @first_in_front[slot]) = (in_view, first_in_front)
  }
}

inline fn Verdicts.ties(self, format: Format, first: Floats, second: Floats) -> Mask {
  encoding = format.encoding
  if encoding is not :float32 and @roundings[Int(format)] is some(Rounding { scale, offset }) {
    mask_where(k => first[k].mul_add(scale, offset) == second[k].mul_add(scale, offset))
  } else {
    mask_where(k => lanes.round(encoding, first[k]) == lanes.round(encoding, second[k]))
  }
}

// Tests the clamped depths of 16 pairs, in the formats that have this direction.
pub inline fn Verdicts.test(
  edit self,
  slot: Slot,
  direction: Direction,
  first: Floats,
  second: Floats,
) {
  // Rounding never swaps two depths. So unless it ties them, it leaves this order.
  @first_drawn[Int(direction)][slot] = if direction is :standard {
    mask_where(k => first[k] < second[k])
  } else {
    mask_where(k => first[k] > second[k])
  }

  direction.each_format(format => {
    if @asked.wants(format) { @tied[Int(format)][slot] = @ties(format, first, second) }
  })
}

inline fn count_where(slots: Int, mask: fn(Slot) -> Mask) -> Size {
  require 0 <= slots <= slot_count

  var count: u16 = 0
  for slot in 0..slots { count += u16(mask(slot).count_ones()) }
  count
}

// Counts the first `slots` slots, which hold `size` pairs. Those in view that don't flicker are
// correct. Returns how many are in view.
pub simd fn Verdicts.add_to(
  self,
  edit tallies: [Tally; format_count],
  slots: Int,
  size: Size,
) -> Size {
  require 0 <= slots <= slot_count

  in_view = count_where(slots, slot => @in_view[slot])
  for index, format in Format.all {
    if not @asked.wants(format) { continue }
    (ties, drawn) = (@tied[index][..], @first_drawn[Int(format.direction)][..])
    tied = count_where(slots, slot => @in_view[slot] & ties[slot])
    reversed = count_where(
      slots,
      slot => @in_view[slot] & (drawn[slot] ^ @first_in_front[slot]) & ~ties[slot],
    )
    correct = in_view - tied - reversed
    tallies[index] =
      tallies[index].plus(Tally { correct, tied, reversed, out_of_view: size - in_view })
  }

  in_view
}
