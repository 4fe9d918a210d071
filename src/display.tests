import ./fraction { ratio, whole }

expect chance_text(ratio(1, 3), 2) == "33.33%" and chance_text(ratio(2, 3), 0) == "67%"
expect chance_text(ratio(1, 3), 18) == "33.333333333333333333%"
expect chance_text(ratio(1, 800), 2) == "0.13%"
expect draws_text(ratio(500, 3), 2) == "166.67" and draws_text(none, 2) == "never"

test "only an impossible prize is zero" {
  expect chance_text(whole(0), 2) == "0.00%"
  expect chance_text(ratio(1, 20_001), 2) == "<0.01%"
  expect chance_text(ratio(1, 20_000), 2) == "0.01%"
  expect chance_text(ratio(1, 201), 0) == "<1%"
}

test "only a certain prize is guaranteed" {
  expect chance_text(ratio(5, 5), 2) == "guaranteed"
  expect chance_text(ratio(19_999, 20_000), 2) == ">99.99%"
  expect chance_text(ratio(19_998, 20_000), 2) == "99.99%"
  expect chance_text(ratio(199, 200), 0) == ">99%"
}

test "a written chance never hides a prize or a failure" (wins: u32, losses: u32, places: Places) {
  if wins == 0 and losses == 0 { return }
  text = chance_text(ratio(wins, u64(wins) + losses), places)
  expect (text == "guaranteed") == (losses == 0)
  expect text.bytes.all(byte => byte is '0' | '.' | '%') == (wins == 0)
  expect not text.starts_with("100")
}
