part of verdicts

proof fn outcomes_add_up(tests: Verdicts, format: Format, slots: Int) {
  require 0 <= slots <= slot_count
  claim tests.count(:correct, format, slots)
      + tests.count(:tied, format, slots)
      + tests.count(:reversed, format, slots)
      + tests.count(:out_of_view, format, slots)
    == tests.pair_count(slots)

  if slots > 0 {
    outcomes_add_up(tests, format, slots - 1)
    each_lane_has_one_outcome(tests, format, slots - 1)
  }
}
