test "the missing cents go to the amounts that lost most, and not to the largest" {
  expect round_to_total([5.001, 0.009, 0.02, 1.005], 6.03) == [5.00, 0.01, 0.02, 1.00]
  expect round_to_total([5.001, 0.009, 0.02, 1.005], 6.04) == [5.00, 0.01, 0.02, 1.01]
}

test "on a tie, the earlier amount wins, however many there are" {
  expect round_to_total(List.filled<Money>(1000, 0.004), 4)
    == List.filled<Price>(400, 0.01) + List.filled<Price>(600, 0)
}

test "a total may be rounded either way" {
  expect round_to_total([0, 0.000001], 0) == [0, 0]
  expect round_to_total([0, 0.000001], 0.01) == [0, 0.01]
}
