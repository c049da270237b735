import ./samples { eight_to_nine, gaps_at }

test "the histogram counts a gap at its whole length, with just the riders in the hours" {
  bins = histogram(gaps_at([0, 0, 2, 5, 13, 50, 70]), eight_to_nine)
  expect bins.map(bin => bin.gaps) == [2, 1, 0, 1, 0, 0, 0, 0, 0, 1, 0, 0, 1]
  expect bins.map(bin => bin.riders / 60) == [2, 3, 0, 8, 0, 0, 0, 0, 0, 10, 0, 0, 37]
}

test "a gap that's just at the limit isn't over it, in the sentence or in the columns" {
  gaps = gaps_at([0, 0, 12, 24, 60])
  expect shares_over(720, gaps, eight_to_nine) == Shares { of_gaps: 0.25, of_riders: 0.6 }
  expect shares_by_length(gaps, eight_to_nine)[5] == Shares { of_gaps: 0.5, of_riders: 0.4 }
}

test "there are no shares of nothing" {
  expect shares_over(720, [], eight_to_nine) == Shares { of_gaps: none, of_riders: none }
  expect shares_by_length(gaps_at([5, 5]), eight_to_nine)[0]
    == Shares { of_gaps: 1.0, of_riders: none }
}
