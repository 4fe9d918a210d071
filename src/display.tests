import server/scenarios
import ./fraction { ratio, whole }
import ./main { expect_report }
import ./samples { one_box, with_places }

expect chance_text(ratio(1, 3), 2) == "33.33%" and chance_text(ratio(2, 3), 0) == "67%"
expect chance_text(ratio(1, 3), 18) == "33.333333333333333333%"
expect chance_text(ratio(1, 800), 2) == "0.13%"
expect draws_text(ratio(500, 3), 2) == "166.67" and draws_text(none, 2) == "never"

test "only an impossible prize is zero" {
  expect chance_text(whole(0), 2) == "0.00%"
  expect chance_text(ratio(1, 20_001), 2) == "<0.01%"
  expect chance_text(ratio(1, 20_000), 2) == "0.01%"
  expect chance_text(ratio(1, 201), 0) == "<1%"
}

test "only a certain prize is guaranteed" {
  expect chance_text(ratio(5, 5), 2) == "guaranteed"
  expect chance_text(ratio(19_999, 20_000), 2) == ">99.99%"
  expect chance_text(ratio(19_998, 20_000), 2) == "99.99%"
  expect chance_text(ratio(199, 200), 0) == ">99%"
}

test "a written chance never hides a prize or a failure" (
  wins: u32,
  failures: u32,
  places: Places,
) {
  if wins == 0 and failures == 0 { return }
  text = chance_text(ratio(wins, u64(wins) + failures), places)
  expect (text == "guaranteed") == (failures == 0)
  expect text.bytes.all(byte => byte is '0' | '.' | '%') == (wins == 0)
  expect not text.starts_with("100")
}

test "with no places, a small chance is <1% and a large one is >99%" with scenarios {
  report = """
    box (Box)

    Prize     On draw 1     On draw 2
    gem       0% -> <1%     0% -> <1%
    gold   100% -> >99%  100% -> >99%

    Prize      Within 1      Within 2  Expected draws
    gem       0% -> <1%            1%             300
    gold   100% -> >99%  100% -> >99%               1

    Notices that need correcting: 1 of 1
      box (Box): 3 possible wins shown as 0%, 4 uncertain wins shown as 100%

    """

  expect_report(with_places(one_box("all: gem 1 | gold 299", [1, 2]), 0), report)
}

test "with 18 places, every digit of a rise's percent counts" with scenarios {
  pity = `"pity": {"table": "rare", "rise": {"after": 1, "percent": 33.3333333333333}}`
  source = one_box("all: rare 1 | gold 2; rare: gem 1", [1, 2], [pity])
  report = """
    box (Box)

    Prize               On draw 1                                         On draw 2
    gold   66.666666666666666667%  66.666666666666666667% -> 44.444444444444466667%
    gem    33.333333333333333333%  33.333333333333333333% -> 55.555555555555533333%

    Prize                        Within 1                                          Within 2                                Expected draws
    Any from rare  33.333333333333333333%  55.555555555555555556% -> 77.777777777777755556%  3.000000000000000000 -> 1.888888888888889259
    gold           66.666666666666666667%                            88.888888888888888889%                          1.500000000000000000
    gem            33.333333333333333333%  55.555555555555555556% -> 77.777777777777755556%  3.000000000000000000 -> 1.888888888888889259

    Notices that need correcting: 1 of 1
      box (Box): 6 wrong figures

    """

  expect_report(with_places(source, 18), report)
}
