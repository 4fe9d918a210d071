import ./catalog { Invalid }
import ./fraction { ratio, whole }
import ./samples { guarantee }

// Returns each position's rolls, as their weights and where they lead.
fn described(banner: Banner) -> List<Text> {
  List.filled_by(banner.longest_wait, position => {
    weights = banner.rolls(position)
    Roll.all
      .filter(roll => not weights.on(roll).is_zero())
      .map(roll => "{roll.name} {weights.on(roll)} to {banner.next(position, roll)}")
      .join(", ")
  })
}

test "a miss keeps the losses, and the hit after a lost toss is featured" {
  expect described(Banner.of(guarantee(ratio(1, 5), 2), guarantee(ratio(1, 3), 2))) == [
    "featured 1 to 0, loss 2 to 2, miss 12 to 1",
    "featured 5 to 0, loss 10 to 2",
    "featured 3 to 0, miss 12 to 3",
    "featured 15 to 0",
  ]
}

test "the featured wait may be 10,000 draws, and no more" {
  half = ratio(1, 2)
  expect Banner.of(guarantee(half, 100), guarantee(half, 100)).longest_wait == 10_000
  expect Banner.of(guarantee(half, 100), guarantee(whole(1), 101)).longest_wait == 100
  expect Banner.of(guarantee(half, 73), guarantee(half, 137)) fails Invalid {
    message: "the wait for a guarantee is over 10,000 draws",
  }
}
