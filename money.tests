test percent_of {
  200, 12.5                 => 25
  200, 0                    => 0
  0.01, 49.99               => 0
  0.01, 50                  => 0.01
  92233720368547758.07, 100 => 92233720368547758.07
}

test "shares add up, and a spare cent goes to the largest remainder and then to the first" {
  expect share_pro_rata(1, [10, 10, 10]) == [0.34, 0.33, 0.33]
  expect share_pro_rata(1, [0, 10, 20]) == [0, 0.33, 0.67]
  expect share_pro_rata(0, [0, 0]) == [0, 0]
}
