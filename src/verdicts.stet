// The depth tests of the SIMD pipeline. A test only saves a mask, and the masks are counted
// afterwards, which takes far fewer instructions than counting each as it's made.
import ./depth { Direction, Format, each_direction, format_count }
import ./lanes { Floats, Mask, mask_where, width }
import ./question { Question }
import ./tally { Survey, Tally }

// A slot holds the masks for 16 pairs.
pub const slot_count = 256
pub type Slot = Int where 0 <= it < slot_count

type Masks = [Mask; slot_count]

const blank: Masks = [0; slot_count]

// The depths are tested a batch at a time, so that each format has a short loop of its own.
pub const batch_slots = 32

// Within some range of depths, `depth * scale + offset` rounds just as a format does.
pub data Rounding { scale: F32, offset: F32 }

// Scratch space for the depth tests of one tile at a time.
pub type Verdicts {
  // The batch, by direction and then for the first and the second point.
  depths: [[[Floats; batch_slots]; 2]; 2] = [[[[0.0; width]; batch_slots]; 2]; 2],
  nearest: Floats = [0.0; width],
  in_view: Masks = blank,
  first_in_front: Masks = blank,

  // For each direction, the pairs whose first point would be drawn if no format rounded its depth.
  first_drawn: [Masks; 2] = [blank; 2],
  tied: [Masks; format_count] = [blank; format_count],
  roundings: [Rounding?; format_count] = [none; format_count],
  is_in_order: [Bool; 2] = [false; 2],  // by direction
  pub readonly asked: Question = question.nothing,
}

pub inline fn Verdicts.new() -> Verdicts { Verdicts {} }

// Gets ready for another tile.
pub inline fn Verdicts.start(edit self, asked: Question) {
  @asked = asked
  @is_in_order = [false; 2]
  @nearest = [F32.infinity(); width]
  @roundings = [none; format_count]
}

// Puts depths in the batch. They have to be from 0 to 1.
pub inline fn Verdicts.put(
  edit self,
  slot: Int,
  direction: Direction,
  first: Floats,
  second: Floats,
) {
  require 0 <= slot < batch_slots

  @depths[Int(direction)][0][slot] = first
  @depths[Int(direction)][1][slot] = second
}

pub inline fn Verdicts.rule_out_reversals(edit self, direction: Direction) {
  @is_in_order[Int(direction)] = true
}

pub inline fn Verdicts.use_rounding(edit self, format: Format, rounding: Rounding?) {
  @roundings[Int(format)] = rounding
}

pub inline fn Verdicts.describe(
  edit self,
  from: Int,
  to: Int,
  in_view: Mask,
  first_in_front: Mask,
) {
  require 0 <= from <= to <= slot_count

  for slot in from..to {
    (@in_view[slot], @first_in_front[slot]) = (in_view, first_in_front)
  }
}

pub inline fn Verdicts.note_visible(edit self, distances: Floats) {
  @nearest = lanes.floats(k => lanes.lesser(distances[k], @nearest[k]))
}

inline fn compare(
  edit masks: [Mask],
  depths: [[Floats; batch_slots]; 2],
  holds: fn(F32, F32) -> Bool,
) {
  require masks.size <= batch_slots

  for slot in 0..masks.size {
    masks[slot] = mask_where(k => holds(depths[0][slot][k], depths[1][slot][k]))
  }
}

// Tests the first `count` slots of the batch, and keeps their masks from slot `start` on.
pub simd fn Verdicts.test(edit self, start: Int, count: Int) {
  require 0 <= start, 0 <= count <= batch_slots, start + count <= slot_count

  each_direction(direction => {
    if not @asked.needs(direction) { return }
    depths = @depths[Int(direction)]

    // Rounding never swaps two depths. So unless it ties them, it leaves this order.
    if not @is_in_order[Int(direction)] {
      compare(edit @first_drawn[Int(direction)][start..start + count], depths, (first, second) => {
        if direction is :standard { first < second } else { first > second }
      })
    }

    direction.each_format(format => {
      if not @asked.wants(format) { return }
      (encoding, rounding) = (format.encoding, @roundings[Int(format)])
      edit tied = @tied[Int(format)][start..start + count]
      if encoding is not :float32 and rounding is some(Rounding { scale, offset }) {
        compare(edit tied, depths, (a, b) => a.mul_add(scale, offset) == b.mul_add(scale, offset))
      } else {
        compare(edit tied, depths, (a, b) => lanes.round(encoding, a) == lanes.round(encoding, b))
      }
    })
  })
}

inline fn count_where(slots: Int, mask: fn(Slot) -> Mask) -> Size {
  require 0 <= slots <= slot_count

  var count: u16 = 0
  for slot in 0..slots { count += u16(mask(slot).count_ones()) }
  count
}

// Counts the first `slots` slots, which hold `size` pairs. Those in view that don't flicker are
// correct. Returns how many are in view.
pub simd fn Verdicts.add_to(self, edit found: Survey, slots: Int, size: Size) -> Size {
  require 0 <= slots <= slot_count
  claim found.adds(old found, @asked, size)

  in_view = count_where(slots, slot => @in_view[slot])
  for index in 0..format_count {
    format = Format.all[index]
    if not @asked.wants(format) { continue }
    (ties, drawn) = (@tied[index][..], @first_drawn[Int(format.direction)][..])
    tied = count_where(slots, slot => @in_view[slot] & ties[slot])
    reversed = if not @is_in_order[Int(format.direction)] {
      count_where(
        slots,
        slot => @in_view[slot] & (drawn[slot] ^ @first_in_front[slot]) & ~ties[slot],
      )
    } else {
      0
    }

    correct = in_view - tied - reversed
    found.tallies[index] =
      found.tallies[index].plus(Tally { correct, tied, reversed, out_of_view: size - in_view })
  }

  if @asked.wants_points {
    found.nearest = lanes.lesser(lanes.least(@nearest), found.nearest)
  }

  in_view
}
