// From the lanes of a batch to its counts.
part of vector

proof fn a_batch_is_counted(
  tests: Verdicts,
  slots: Int,
  heading: Heading,
  shot: Shot,
  tile: Tile,
  start: Size,
) {
  require lanes.tests_plainly(shot.bias), tests.bias == shot.bias, 0 <= slots <= batch_slots
  require start <= tile.size(), start + (slots - 1) * width < tile.size()
  require every slot in 0..slots { is_loaded(tests, slot, shot, tile, start) }
  require heading.outcome is :out_of_view
    or (tests.asked.wants(heading.format)
      and every slot in 0..slots, k in 0..width { tests.has_compared(slot, k, heading.format) })
  claim tests.count(heading.outcome, heading.format, slots)
    == census.of_first(heading, shot, tile, min(start + slots * width, tile.size()))
      - census.of_first(heading, shot, tile, start)

  if slots > 0 {
    spec from = start + (slots - 1) * width
    spec size = min(tile.size() - from, width)
    spec mask = tests.lanes_with(heading.outcome, heading.format, slots - 1)
    prove every k in 0..size {
      has_bit(mask, k)
        == census.is_under(heading, shot, tile.column_of(from + k), tile.row_of(from + k))
    } by {
      verdicts.a_lane_gets_its_outcome(
        tests,
        slots - 1,
        k,
        heading,
        shot.sample_of(tile, from + k),
        shot.lens,
      )
    }

    prove every k in size..width {
      not has_bit(tests.live[slots - 1], k) and not has_bit(mask, k)
    }

    prove every k in 0..width + 1 {
      bits_below(mask, k)
        == census.of_first(heading, shot, tile, from + min(k, size))
          - census.of_first(heading, shot, tile, from)
    }

    all_bits_are_counted(mask)
    a_batch_is_counted(tests, slots - 1, heading, shot, tile, start)
  }
}

spec fn bits_below(mask: Mask, end: Int) -> Int {
  if end <= 0 { 0 } else { bits_below(mask, end - 1) + Int(has_bit(mask, end - 1)) }
}

proof fn all_bits_are_counted(mask: Mask) { claim bits_below(mask, width) == mask.count_ones() }
