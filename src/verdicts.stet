// The depth tests of the SIMD pipelines. A test only saves a mask, and the masks are counted
// afterwards, which takes far fewer instructions than counting each as it's made.
part proofs/verdicts

import masks { Lane16 }
import ./camera { Lens }
import ./census { Heading }
import ./depth { Bias, Direction, Format, each_direction, each_format, format_count }
import ./journey { Outcome, Sample }
import ./lanes { Floats, Mask, mask_where, width }
import ./question { Question }
import ./tally { Matches, Survey, Tally }

// A slot holds the masks for 16 pairs.
pub const slot_count = 256
pub type Slot = Int where 0 <= it < slot_count

type Masks = [Mask; slot_count]

const blank: Masks = [0; slot_count]

// The depths are tested a batch at a time, so that each format has a short loop of its own.
pub const batch_slots = 32

// Within some range of depths, `depth * scale + offset` rounds just as a format does.
pub data Rounding { scale: F32, offset: F32 }

inline fn Rounding.apply(self, depth: F32) -> F32 { depth.mul_add(@scale, @offset) }

// Scratch space for the depth tests of one tile at a time. A map makes one for each frame, so the
// large arrays are filled with zeros, which is quicker than copying `blank`.
pub type Verdicts {
  // The batch, by direction and then for the first and the second point.
  depths: [[[Floats; batch_slots]; 2]; 2] = [[[[0.0; width]; batch_slots]; 2]; 2],
  nearest: Floats = [0.0; width],
  pub readonly live: Masks = blank,  // the lanes that have a pair
  pub readonly in_view: Masks = blank,
  first_in_front: Masks = blank,

  // For each direction, the pairs whose first point would be drawn if no format rounded its depth.
  // With a bias, each format has its own. `order_of` says which is where.
  first_drawn: [Masks; format_count] = [[0; slot_count]; format_count],
  tied: [Masks; format_count] = [[0; slot_count]; format_count],
  roundings: [Rounding?; format_count] = [none; format_count],
  is_in_order: [Bool; 2] = [false; 2],  // by direction
  pub readonly asked: Question = question.nothing,
  pub readonly bias: Bias = 0,
  pub readonly is_audited: Bool,
  pub audited: Matches = Matches {},

  // How many slots are in the batch, and how many were tested before it. With these it's proved
  // that each slot is filled once and tested once, so that nothing stale is counted.
  pub readonly filled: ProofOnly<Size> = proof_only(0),
  pub readonly tested: ProofOnly<Size> = proof_only(0),
}

pub inline fn Verdicts.new(is_audited: Bool = false) -> Verdicts { Verdicts { is_audited } }

inline fn Verdicts.order_of(self, format: Format) -> Int {
  if @bias == 0 { Int(format.direction) } else { Int(format) }
}

pub spec fn Verdicts.is_empty(self) -> Bool { @filled == 0 and @tested == 0 }

pub spec fn Verdicts.has_no_shortcuts(self) -> Bool {
  every format: Format {
    @roundings[Int(format)] is none and not @is_in_order[Int(format.direction)]
  }
}

// Whether a lane of the first batch has all that's needed of this sample.
pub spec fn Verdicts.holds(self, slot: Int, k: Lane16, sample: Sample, lens: Lens) -> Bool {
  if not (0 <= slot < batch_slots) { return false }
  if not sample.is_in_view(lens) { return not has_bit(@in_view[slot], k) }
  has_bit(@in_view[slot], k)
    and has_bit(@first_in_front[slot], k) == sample.is_first_in_front()
    and every direction: Direction {
      not @asked.needs(direction)
        or identical(
          @depths[Int(direction)][0][slot][k],
          lanes.clamp(sample.first.depth(direction)),
        )
          and identical(
            @depths[Int(direction)][1][slot][k],
            lanes.clamp(sample.second.depth(direction)),
          )
    }
}

// Whether the masks for a lane of the first batch say how its depths compare.
pub spec fn Verdicts.has_compared(self, slot: Int, k: Lane16, format: Format) -> Bool {
  if not (0 <= slot < batch_slots) { return false }
  (encoding, direction) = (format.encoding, format.direction)
  (first, second) = (@depths[Int(direction)][0][slot][k], @depths[Int(direction)][1][slot][k])
  if @is_in_order[Int(direction)] { return false }
  if @bias != 0 { return @has_compared_bits(slot, k, format) }
  has_bit(@tied[Int(format)][slot], k)
      == (lanes.round(encoding, first) == lanes.round(encoding, second))
    and has_bit(@first_drawn[Int(direction)][slot], k)
      == if direction is :standard { first < second } else { first > second }
}

spec fn Verdicts.has_compared_bits(self, slot: Int, k: Lane16, format: Format) -> Bool {
  if not (0 <= slot < batch_slots) { return false }
  depths = @depths[Int(format.direction)]
  first = format.biased(lanes.stored_bits(format.encoding, depths[0][slot][k]), @bias)
  second = lanes.stored_bits(format.encoding, depths[1][slot][k])
  has_bit(@tied[Int(format)][slot], k) == (first == second)
    and has_bit(@first_drawn[Int(format)][slot], k)
      == if format.direction is :standard { first < second } else { first > second }
}

// Gets ready for another tile.
pub inline fn Verdicts.start(edit self, asked: Question, bias: Bias) {
  @asked = asked
  @bias = bias
  @audited = Matches {}
  @filled = proof_only(0)
  @tested = proof_only(0)
  @is_in_order = [false; 2]
  @nearest = [F32.infinity(); width]
  @roundings = [none; format_count]
}

// Fills the batch's next slot with the first and second points' depths, which have to be from 0
// to 1.
pub inline fn Verdicts.put(
  edit self,
  slot: Int,
  asked: Question,
  depths: fn(Direction) -> (Floats, Floats),
) {
  require 0 <= slot < batch_slots
  proved require slot == @filled and asked == @asked

  @filled = proof_only(slot + 1)
  each_direction(direction => {
    if not asked.needs(direction) { return }
    (first, second) = depths(direction)
    @depths[Int(direction)][0][slot] = first
    @depths[Int(direction)][1][slot] = second
  })
}

// Leaves old depths in the batch's next slot. That's harmless if none of its pairs is in view.
pub inline fn Verdicts.skip(edit self) {
  proved require @tested + @filled < slot_count and @in_view[@tested + @filled] == 0

  @filled = proof_only(@filled + 1)
}

pub inline fn Verdicts.rule_out_reversals(edit self, direction: Direction) {
  @is_in_order[Int(direction)] = true
}

pub inline fn Verdicts.use_rounding(edit self, format: Format, rounding: Rounding?) {
  @roundings[Int(format)] = rounding
}

pub inline fn Verdicts.describe(
  edit self,
  slot: Slot,
  live: Mask,
  in_view: Mask,
  first_in_front: Mask,
) {
  (@live[slot], @in_view[slot], @first_in_front[slot]) = (live, in_view, first_in_front)
}

pub inline fn Verdicts.note_visible(edit self, distances: Floats) {
  @nearest = lanes.floats(k => lanes.lesser(distances[k], @nearest[k]))
}

inline fn compare(
  edit results: [Mask],
  depths: [[Floats; batch_slots]; 2],
  holds: fn(F32, F32) -> Bool,
) {
  require results.size <= batch_slots
  claim every slot in 0..results.size, k in 0..width {
    has_bit(results[slot], k) == holds(depths[0][slot][k], depths[1][slot][k])
  }

  for slot in 0..results.size {
    results[slot] = mask_where(k => holds(depths[0][slot][k], depths[1][slot][k]))
  }
}

// A bias counts in stored values and can swap two depths, so this compares their bits.
simd fn Verdicts.compare_biased(edit self, start: Int, count: Int) {
  require 0 <= start, 0 <= count <= batch_slots, start + count <= slot_count
  claim if start == 0 and @has_no_shortcuts() {
    every slot in 0..count, k in 0..width, format: Format {
      if @asked.wants(format) { @has_compared_bits(slot, k, format) }
    }
  }

  each_format(format => {
    if not @asked.wants(format) { return }
    spec earlier = self
    for slot in 0..count {
      invariant every other in 0..format_count {
        other == Int(format)
          or (identical(@tied[other], earlier.tied[other])
            and identical(@first_drawn[other], earlier.first_drawn[other]))
      }

      invariant if start == 0 and @has_no_shortcuts() {
        every done in 0..slot, k in 0..width { @has_compared_bits(done, k, format) }
      }

      (first, second) = (@stored(format, 0, slot), @stored(format, 1, slot))
      @tied[Int(format)][start + slot] = mask_where(k => first[k] == second[k])
      @first_drawn[Int(format)][start + slot] = mask_where(k => {
        if format.direction is :standard { first[k] < second[k] } else { first[k] > second[k] }
      })
    }
  })
}

// Tests the first `count` slots of the batch, and keeps their masks from slot `start` on.
pub simd fn Verdicts.test(edit self, start: Int, count: Int) {
  require 0 <= start, 0 <= count <= batch_slots, start + count <= slot_count
  proved require start == @tested and count == @filled
  claim @tested == start + count and @filled == 0
  claim if start == 0 and @has_no_shortcuts() {
    every slot in 0..count, k in 0..width, format: Format {
      if @asked.wants(format) { @has_compared(slot, k, format) }
    }
  }

  @filled = proof_only(0)
  @tested = proof_only(start + count)
  if @bias != 0 { return @compare_biased(start, count) }
  each_direction(direction => {
    if not @asked.needs(direction) { return }
    depths = @depths[Int(direction)]

    // Rounding never swaps two depths. So unless it ties them, it leaves this order.
    if not @is_in_order[Int(direction)] {
      compare(edit @first_drawn[Int(direction)][start..start + count], depths, (first, second) => {
        if direction is :standard { first < second } else { first > second }
      })
    }

    direction.each_format(format => {
      if not @asked.wants(format) { return }
      (encoding, rounding) = (format.encoding, @roundings[Int(format)])
      edit tied = @tied[Int(format)][start..start + count]
      if encoding is not :float32 and rounding is some(quick) {
        compare(edit tied, depths, (a, b) => quick.apply(a) == quick.apply(b))
      } else {
        compare(edit tied, depths, (a, b) => lanes.round(encoding, a) == lanes.round(encoding, b))
      }
    })
  })
}

// Returns the bits of what `test` rounds a slot's first or second points to.
inline fn Verdicts.rounded(self, format: Format, point: Int, slot: Int) -> lanes.Words {
  depths = @depths[Int(format.direction)][point][slot]
  quick = @roundings[Int(format)] else return lanes.store(format.encoding, depths)
  rounded = lanes.floats(k => (quick.apply(depths[k]) - quick.offset) / quick.scale)
  lanes.store(format.encoding, rounded)
}

// Returns the same after the bias, which only the first points have.
pub inline fn Verdicts.stored(self, format: Format, point: Int, slot: Int) -> lanes.Words {
  lanes.biased(format, @rounded(format, point, slot), if point == 0 { @bias } else { 0 })
}

// Returns a slot's lanes that have this outcome.
pub inline fn Verdicts.lanes_with(self, outcome: Outcome, format: Format, slot: Slot) -> Mask {
  (seen, ties) = (@live[slot] & @in_view[slot], @tied[Int(format)][slot])
  wrong: Mask = if @is_in_order[Int(format.direction)] {
    0
  } else {
    @first_drawn[@order_of(format)][slot] ^ @first_in_front[slot]
  }

  match outcome {
    :correct => seen & ~ties & ~wrong
    :tied => seen & ties
    :reversed => seen & ~ties & wrong
    :out_of_view => @live[slot] & ~@in_view[slot]
  }
}

// A live lane has just one outcome, and any other lane has none.
pub proof fn each_lane_has_one_outcome(tests: Verdicts, format: Format, slot: Slot) {
  spec correct = tests.lanes_with(:correct, format, slot)
  spec tied = tests.lanes_with(:tied, format, slot)
  spec reversed = tests.lanes_with(:reversed, format, slot)
  spec unseen = tests.lanes_with(:out_of_view, format, slot)
  claim (correct | tied | reversed | unseen) == tests.live[slot]
  claim correct.count_ones() + tied.count_ones() + reversed.count_ones() + unseen.count_ones()
    == tests.live[slot].count_ones()
}

// How many lanes of the first `slots` slots are live.
pub spec fn Verdicts.pair_count(self, slots: Int) -> Int {
  range_list(0, slots)
    .sum(slot => if 0 <= slot < slot_count { @live[slot].count_ones() } else { 0 })
}

// How many of them have this outcome.
pub spec fn Verdicts.count(self, outcome: Outcome, format: Format, slots: Int) -> Int {
  range_list(0, slots).sum(slot => {
    if 0 <= slot < slot_count { @lanes_with(outcome, format, slot).count_ones() } else { 0 }
  })
}

inline fn count_where(slots: Int, mask: fn(Slot) -> Mask) -> Size {
  require 0 <= slots <= slot_count
  claim result == range_list(0, slots).sum(slot => mask(slot).count_ones())

  var count: u16 = 0
  for slot in 0..slots { count += u16(mask(slot).count_ones()) }
  count
}

// It's quicker to take the correct pairs as what's left, and the claim says that's the same.
inline fn Verdicts.tally(
  self,
  format: Format,
  slots: Int,
  pairs: Size,
  out_of_view: Size,
) -> Tally {
  require 0 <= slots <= slot_count
  proved require pairs == @pair_count(slots) and out_of_view == @count(:out_of_view, format, slots)
  claim result.total() == pairs
  claim every outcome: Outcome { result.count(outcome) == @count(outcome, format, slots) }

  proof outcomes_add_up(self, format, slots)
  tied = count_where(slots, slot => @lanes_with(:tied, format, slot))
  reversed = if @is_in_order[Int(format.direction)] {
    0
  } else {
    count_where(slots, slot => @lanes_with(:reversed, format, slot))
  }

  prove tied == @count(:tied, format, slots)
  prove reversed == @count(:reversed, format, slots)
  Tally { correct: pairs - out_of_view - tied - reversed, tied, reversed, out_of_view }
}

// Counts the live lanes of the slots that were tested, and returns how many are in view.
pub simd fn Verdicts.add_to(self, edit found: Survey, slots: Int) -> Size {
  require 0 <= slots <= slot_count
  proved require slots == @tested
  claim found.adds(old found, @asked, @pair_count(slots))
  claim result == @pair_count(slots) - @count(:out_of_view, :int16, slots)
  claim every heading: Heading {
    found.count(heading)
      == (old found).count(heading)
        + if @asked.wants(heading.format) {
          @count(heading.outcome, heading.format, slots)
        } else {
          0
        }
  }

  pairs = count_where(slots, slot => @live[slot])
  out_of_view = count_where(slots, slot => @live[slot] & ~@in_view[slot])
  for index in 0..format_count {
    format = Format.all[index]
    if not @asked.wants(format) { continue }
    found.tallies[index] = found.tallies[index].plus(@tally(format, slots, pairs, out_of_view))
  }

  if @asked.wants_points {
    found.nearest = lanes.lesser(lanes.least(@nearest), found.nearest)
  }

  if @is_audited { found.audited = found.audited.plus(@audited) }
  pairs - out_of_view
}
