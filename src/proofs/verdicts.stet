part of verdicts

proof fn outcomes_add_up(tests: Verdicts, format: Format, slots: Int) {
  require 0 <= slots <= slot_count
  claim tests.count(:correct, format, slots)
      + tests.count(:tied, format, slots)
      + tests.count(:reversed, format, slots)
      + tests.count(:out_of_view, format, slots)
    == tests.pair_count(slots)

  if slots > 0 {
    outcomes_add_up(tests, format, slots - 1)
    each_lane_has_one_outcome(tests, format, slots - 1)
  }
}

// A lane that holds a sample gets the plain depth test's outcome.
pub proof fn a_lane_gets_its_outcome(
  tests: Verdicts,
  slot: Slot,
  k: Lane16,
  heading: Heading,
  sample: Sample,
  lens: Lens,
) {
  spec format = heading.format

  require lanes.tests_plainly(tests.bias),
    has_bit(tests.live[slot], k),
    tests.holds(slot, k, sample, lens)
  require sample.bias == tests.bias
  require heading.outcome is :out_of_view
    or (tests.asked.wants(format) and tests.has_compared(slot, k, format))

  claim has_bit(tests.lanes_with(heading.outcome, format, slot), k)
    == (sample.outcome(lens, format) == heading.outcome)

  spec first = sample.first.depth(format.direction)
  spec second = sample.second.depth(format.direction)
  prove tests.bias != 0
    or lanes.compares_alike(format.encoding, lanes.clamp(first), lanes.clamp(second))
  prove format.encoding.store(lanes.clamp(first)) == sample.first.stored(format)
  prove format.encoding.store(lanes.clamp(second)) == sample.second.stored(format)
  prove if tests.asked.wants(format) { tests.asked.needs(format.direction) }
}
