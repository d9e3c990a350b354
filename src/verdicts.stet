// The depth tests of the SIMD pipeline. A test only saves a mask, and the masks are counted
// afterwards, which takes far fewer instructions than counting each as it's made.
import ./depth { Direction, Format, format_count }
import ./lanes { Floats, Mask, mask_where }
import ./question { Question }
import ./tally { Tally }

// A slot holds the masks for 16 pairs.
pub const slot_count = 256
pub type Slot = Int where 0 <= it < slot_count

type Masks = [Mask; slot_count]

const blank: Masks = [0; slot_count]

pub type Verdicts {
  asked: Question,
  in_view: Masks = blank,

  // For each direction, the pairs whose unrounded depths wouldn't draw the front surface.
  misordered: [Masks; 2] = [blank; 2],
  tied: [Masks; format_count] = [blank; format_count],
}

pub inline fn Verdicts.new(asked: Question) -> Verdicts { Verdicts { asked } }

// The clamped depths of 16 pairs, in one direction.
pub data Contest { first: Floats, second: Floats, first_in_front: Mask }

pub inline fn Verdicts.set_in_view(edit self, slot: Slot, pairs: Mask) { @in_view[slot] = pairs }

pub inline fn Verdicts.test(edit self, slot: Slot, direction: Direction, contest: Contest) {
  (first, second) = (contest.first, contest.second)

  // Rounding never swaps two depths. So unless it ties them, it leaves this order.
  first_drawn = if direction is :standard {
    mask_where(k => first[k] < second[k])
  } else {
    mask_where(k => first[k] > second[k])
  }

  @misordered[Int(direction)][slot] = first_drawn ^ contest.first_in_front
  direction.each_format(format => {
    if @asked.wants(format) {
      @tied[Int(format)][slot] = mask_where(k => {
        lanes.round(format.encoding, first[k]) == lanes.round(format.encoding, second[k])
      })
    }
  })
}

inline fn count_where(slots: Int, mask: fn(Slot) -> Mask) -> Size {
  require 0 <= slots <= slot_count

  var count: u16 = 0
  for slot in 0..slots { count += u16(mask(slot).count_ones()) }
  count
}

// Counts the first `slots` slots, which hold `size` pairs. Those in view that don't flicker are
// correct. Returns how many are in view.
pub simd fn Verdicts.add_to(
  self,
  edit tallies: [Tally; format_count],
  slots: Int,
  size: Size,
) -> Size {
  require 0 <= slots <= slot_count

  in_view = count_where(slots, slot => @in_view[slot])
  for index, format in Format.all {
    if not @asked.wants(format) { continue }
    (ties, misordered) = (@tied[index][..], @misordered[Int(format.direction)][..])
    tied = count_where(slots, slot => @in_view[slot] & ties[slot])
    reversed = count_where(slots, slot => @in_view[slot] & misordered[slot] & ~ties[slot])
    correct = in_view - tied - reversed
    tallies[index] =
      tallies[index].plus(Tally { correct, tied, reversed, out_of_view: size - in_view })
  }

  in_view
}
