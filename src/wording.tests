test "a share is never rounded to none or all" {
  expect flicker_share(Tally { out_of_view: 5 }) == "-"
  expect flicker_share(Tally { correct: 5 }) == "0%"
  expect flicker_share(Tally { correct: 9999, reversed: 1 }) == "<0.1%"
  expect flicker_share(Tally { correct: 1, tied: 1, reversed: 1, out_of_view: 9 }) == "66.7%"
  expect flicker_share(Tally { correct: 1, tied: 9999 }) == ">99.9%"
  expect flicker_share(Tally { tied: 5 }) == "100%"
}

expect [0.0, 0.012345, -987_654.0, 9.996].map(roughly) == ["0", "0.0123", "-988000", "10"]
