import server/scenarios
import ./catalog { Rise }
import ./fraction { ratio }
import ./main { coins, coins_report, expect_report }
import ./samples { box_of, file_of, guarantee, one_box, pity_of, small_banner }

// Returns each position's rolls, as their weights and where they lead.
fn described(banner: Banner) -> List<Text> {
  List.filled_by(banner.featured_wait, position => {
    weights = banner.rolls(position)
    Roll.all
      .filter(roll => not weights.on(roll).is_zero())
      .map(roll => "{roll.name} {weights.on(roll)} to {banner.next(position, roll)}")
      .join(", ")
  })
}

test "a miss keeps the losses, and the hit after a lost toss is featured" {
  expect described(Banner.of(guarantee(ratio(1, 5), 2), guarantee(ratio(1, 3), 2))) == [
    "featured 1 to 0, loss 2 to 2, miss 12 to 1",
    "featured 5 to 0, loss 10 to 2",
    "featured 3 to 0, miss 12 to 3",
    "featured 15 to 0",
  ]
}

// ## Reports of a featured table

test "a featured prize is guaranteed within 180 draws, and not within 179" with scenarios {
  tables = `
    all: legend 6 | gold 994; legend: pickup 1 | standard 1;
    pickup: dragon 1; standard: knight 1 | archer 1
    `
  pity = pity_of("legend", 90, featured_at: 2, rise: Rise { after: 73, percent: 6 })
  source = file_of(tables, [box_of("banner", [1, 90, 179, 180], [pity], "Dragon Banner")])

  report = """
    banner (Dragon Banner)

    Prize   On draw 1        On draw 90       On draw 179       On draw 180
    gold       99.40%  99.40% -> 99.02%  99.40% -> 98.79%  99.40% -> 98.79%
    dragon      0.30%    0.30% -> 0.72%    0.30% -> 0.78%    0.30% -> 0.78%
    knight      0.15%    0.15% -> 0.13%    0.15% -> 0.22%    0.15% -> 0.22%
    archer      0.15%    0.15% -> 0.13%    0.15% -> 0.22%    0.15% -> 0.22%

    Prize            Within 1             Within 90            Within 179            Within 180    Expected draws
    Any from legend     0.60%  41.82% -> guaranteed  65.95% -> guaranteed  66.15% -> guaranteed   166.67 -> 62.30
    Any from pickup     0.30%      23.69% -> 59.39%     41.60% -> >99.99%  41.77% -> guaranteed   333.33 -> 93.45
    gold               99.40%    100.00% -> >99.99%    100.00% -> >99.99%    100.00% -> >99.99%              1.01
    dragon              0.30%      23.69% -> 59.39%     41.60% -> >99.99%  41.77% -> guaranteed   333.33 -> 93.45
    knight              0.15%      12.64% -> 27.64%      23.56% -> 43.72%      23.68% -> 43.86%  666.67 -> 311.49
    archer              0.15%      12.64% -> 27.64%      23.56% -> 43.72%      23.68% -> 43.86%  666.67 -> 311.49

    Notices that need correcting: 1 of 1
      banner (Dragon Banner): 32 wrong figures, 3 uncertain wins shown as 100%

    """

  expect_report(source, report)
}

test "a featured item that comes by another way doesn't clear the losses" with scenarios {
  tables = `
    all: rare 1 | gold 2 | ring 1; rare: event 2 | ring 1; event: pickup 1 | knight 1;
    pickup: dragon 3 | ring 1
    `
  source = one_box(tables, [1, 5, 6], [pity_of("rare", 2, featured_at: 3)])

  report = """
    box (Box)

    Prize   On draw 1         On draw 5         On draw 6
    gold       50.00%  50.00% -> 35.35%  50.00% -> 23.49%
    ring       35.42%  35.42% -> 34.00%  35.42% -> 35.05%
    knight      8.33%    8.33% -> 9.17%   8.33% -> 14.22%
    dragon      6.25%   6.25% -> 21.47%   6.25% -> 27.24%

    Prize            Within 1              Within 5              Within 6  Expected draws
    Any from rare      25.00%  76.27% -> guaranteed  82.20% -> guaranteed    4.00 -> 1.75
    Any from pickup     8.33%      35.28% -> 81.25%  40.67% -> guaranteed   12.00 -> 3.69
    gold               50.00%      96.88% -> 90.82%      98.44% -> 93.99%    2.00 -> 2.50
    ring               35.42%      88.76% -> 90.22%      92.74% -> 93.74%    2.82 -> 2.70
    knight              8.33%      35.28% -> 62.49%      40.67% -> 69.36%   12.00 -> 5.69
    dragon              6.25%      27.58% -> 65.08%      32.11% -> 81.90%   16.00 -> 4.93

    Notices that need correcting: 1 of 1
      box (Box): 26 wrong figures

    """

  expect_report(source, report)
}

test "the featured table and one beside it may both be protected" with scenarios {
  tables = `
    all: rare 1 | gold 2 | standard 1; rare: pickup 1 | standard 2;
    pickup: dragon 1 | phoenix 3; standard: knight 1 | archer 2 | monk 4
    `
  protection = `"no_duplicates": ["pickup", "standard"], "owned": ["monk"]`
  source = one_box(tables, [1, 4, 8], [pity_of("rare", 2, featured_at: 2), protection])

  report = """
    box (Box)

    Prize           On draw 1         On draw 4         On draw 8
    gold               50.00%  50.00% -> 19.53%  50.00% -> 25.71%
    dragon              2.08%   2.08% -> 19.03%   2.08% -> 16.55%
    phoenix             6.25%   6.25% -> 31.75%   6.25% -> 21.53%
    knight    5.95% -> 13.89%   5.95% -> 14.10%    5.95% -> 7.56%
    archer   11.90% -> 27.78%  11.90% -> 11.91%  11.90% -> 10.66%
    monk      23.81% -> 0.00%   23.81% -> 3.67%  23.81% -> 17.99%

    Prize                    Within 1              Within 4              Within 8  Expected draws
    Any from rare              25.00%  68.36% -> guaranteed  89.99% -> guaranteed    4.00 -> 1.75
    Any from pickup             8.33%  29.39% -> guaranteed  50.15% -> guaranteed   12.00 -> 2.92
    gold                       50.00%      93.75% -> 85.16%      99.61% -> 97.55%    2.00 -> 2.50
    dragon                      2.08%       8.08% -> 38.67%  15.50% -> guaranteed   48.00 -> 5.10
    phoenix                     6.25%      22.75% -> 79.56%  40.33% -> guaranteed   16.00 -> 3.65
    knight            5.95% -> 13.89%      21.77% -> 66.75%      38.80% -> 96.75%   16.80 -> 3.70
    archer           11.90% -> 27.78%      39.77% -> 81.10%      63.72% -> 98.28%    8.40 -> 2.85
    monk              23.81% -> 0.00%       66.30% -> 6.05%      88.64% -> 50.24%    4.20 -> 9.30

    Notices that need correcting: 1 of 1
      box (Box): 42 wrong figures

    """

  expect_report(source, report)
}

test "a toss may be certain, have no weight, or have all of it" with scenarios {
  tables = small_banner + "; " + `
    all0: rare0 1 | gold 3; rare0: pickup 0 | knight 1;
    all1: rare1 1 | gold 3; rare1: pickup 1 | knight 0
    `
  source = file_of(tables, [
    box_of("always", [1, 3], [pity_of("rare", 3, featured_at: 1)]),
    box_of("no-weight", [1, 2, 6], [pity_of("rare0", 3, featured_at: 2)], root: "all0"),
    box_of("no-loss", [1, 3], [pity_of("rare1", 3, featured_at: 1_000_000_000)], root: "all1"),
  ])

  report = """
    always (Box)

    Prize          On draw 1         On draw 3
    gold              75.00%  75.00% -> 32.81%
    knight   12.50% -> 0.00%   12.50% -> 0.00%
    dragon  12.50% -> 25.00%  12.50% -> 67.19%

    Prize                    Within 1              Within 3  Expected draws
    Any from rare              25.00%  57.81% -> guaranteed    4.00 -> 2.31
    Any from pickup  12.50% -> 25.00%  33.01% -> guaranteed    8.00 -> 2.31
    gold                       75.00%                98.44%            1.33
    knight            12.50% -> 0.00%       33.01% -> 0.00%   8.00 -> never
    dragon           12.50% -> 25.00%  33.01% -> guaranteed    8.00 -> 2.31

    no-weight (Box)

    Prize   On draw 1         On draw 2         On draw 6
    gold       75.00%            75.00%  75.00% -> 46.66%
    knight     25.00%  25.00% -> 18.75%  25.00% -> 16.85%
    dragon      0.00%    0.00% -> 6.25%   0.00% -> 36.50%

    Prize            Within 1        Within 2              Within 6  Expected draws
    Any from rare0     25.00%          43.75%  82.20% -> guaranteed    4.00 -> 2.31
    Any from pickup     0.00%  0.00% -> 6.25%   0.00% -> guaranteed   never -> 4.63
    gold               75.00%          93.75%                99.98%            1.33
    knight             25.00%          43.75%  82.20% -> guaranteed    4.00 -> 2.31
    dragon              0.00%  0.00% -> 6.25%   0.00% -> guaranteed   never -> 4.63

    no-loss (Box)

    Prize   On draw 1         On draw 3
    gold       75.00%  75.00% -> 32.81%
    knight      0.00%             0.00%
    dragon     25.00%  25.00% -> 67.19%

    Prize            Within 1              Within 3  Expected draws
    Any from rare1     25.00%  57.81% -> guaranteed    4.00 -> 2.31
    Any from pickup    25.00%  57.81% -> guaranteed    4.00 -> 2.31
    gold               75.00%                98.44%            1.33
    knight              0.00%                 0.00%           never
    dragon             25.00%  57.81% -> guaranteed    4.00 -> 2.31

    Notices that need correcting: 3 of 3
      always (Box): 16 wrong figures
      no-weight (Box): 15 wrong figures
      no-loss (Box): 8 wrong figures

    """

  expect_report(source, report)
}

// ## Reports from a start

test "the new figures count from the start, and the old ones ignore it" with scenarios {
  with_toss = pity_of("rare", 5, featured_at: 2)
  with_rise = pity_of("rare", 5, rise: Rise { after: 2, percent: 10 })
  source = file_of(small_banner, [
    box_of("due", [1, 2], [with_toss, `"start": {"misses": 4, "losses": 1}`]),
    box_of("half-way", [1, 6, 7], [with_toss, `"start": {"misses": 3}`]),
    box_of("plain", [1, 2], [with_rise, `"start": {"misses": 3}`]),
  ])

  report = """
    due (Box)

    Prize              On draw 1  On draw 2
    gold         75.00% -> 0.00%     75.00%
    knight       12.50% -> 0.00%     12.50%
    dragon  12.50% -> guaranteed     12.50%

    Prize                        Within 1              Within 2  Expected draws
    Any from rare    25.00% -> guaranteed  43.75% -> guaranteed    4.00 -> 1.00
    Any from pickup  12.50% -> guaranteed  23.44% -> guaranteed    8.00 -> 1.00
    gold                  75.00% -> 0.00%      93.75% -> 75.00%    1.33 -> 2.33
    knight                12.50% -> 0.00%      23.44% -> 12.50%    8.00 -> 7.10
    dragon           12.50% -> guaranteed  23.44% -> guaranteed    8.00 -> 1.00

    half-way (Box)

    Prize   On draw 1         On draw 6         On draw 7
    gold       75.00%  75.00% -> 69.07%  75.00% -> 55.72%
    knight     12.50%   12.50% -> 9.36%  12.50% -> 13.24%
    dragon     12.50%  12.50% -> 21.58%  12.50% -> 31.04%

    Prize            Within 1              Within 6              Within 7  Expected draws
    Any from rare      25.00%  82.20% -> guaranteed  86.65% -> guaranteed    4.00 -> 1.75
    Any from pickup    12.50%      55.12% -> 88.13%  60.73% -> guaranteed    8.00 -> 3.28
    gold               75.00%                99.98%                99.99%            1.33
    knight             12.50%      55.12% -> 73.09%      60.73% -> 81.09%    8.00 -> 4.80
    dragon             12.50%      55.12% -> 88.13%  60.73% -> guaranteed    8.00 -> 3.28

    plain (Box)

    Prize          On draw 1         On draw 2
    gold    75.00% -> 55.00%  75.00% -> 33.75%
    knight  12.50% -> 22.50%  12.50% -> 33.13%
    dragon  12.50% -> 22.50%  12.50% -> 33.13%

    Prize                  Within 1              Within 2  Expected draws
    Any from rare  25.00% -> 45.00%  43.75% -> guaranteed    4.00 -> 1.55
    gold           75.00% -> 55.00%      93.75% -> 88.75%    1.33 -> 1.60
    knight         12.50% -> 22.50%      23.44% -> 52.81%    8.00 -> 4.43
    dragon         12.50% -> 22.50%      23.44% -> 52.81%    8.00 -> 4.43

    Notices that need correcting: 3 of 3
      due (Box): 18 wrong figures
      half-way (Box): 18 wrong figures
      plain (Box): 18 wrong figures

    """

  expect_report(source, report)
}

test "a start of zeros changes nothing" with scenarios {
  start = each(`"start": {}`, `"start": {"misses": 0, "losses": 0}`)
  expect_report(coins.replace("[2]", "[2], {start}"), coins_report)
}
