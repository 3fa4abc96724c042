fn percent(figure: Int, rating: Limit) -> Text { "{percentage(Integer.from_int(figure), rating)}" }

test "a percentage is rounded up, and is 0 of a rating of 0" {
  expect percent(4000, 5000) == "80"
  expect percent(4001, 5000) == "81"
  expect percent(0, each(0, 5000)) == "0"
  expect percent(1, Int.max_value()) == "1"
  expect percent(Int.max_value(), Int.max_value()) == "100"
}
