import ./fraction { Fraction, ratio, whole }
import ./samples { guarantee, without_toss }
import ./schedule { Schedule }
import ./stages { Rate }

fn waits(banner: Banner, all: Stages) -> List<Fraction>? {
  found = try expected_draws(banner, all)
  found.numerators.map(
    numerator => Fraction { numerator, denominator: found.denominator }.reduced()
  )
}

test "with no pity, each stage takes one over its chance" {
  rate = Rate(ratio(3, 500), whole(0), whole(0))
  expect waits(without_toss(Schedule.always()), [rate, rate]) == [ratio(500, 3), ratio(1000, 3)]
}

test "a guarantee cuts the wait short" {
  // A hit takes 1 + 1/2 + 1/4 draws, and one of two items takes two hits.
  expect waits(without_toss(guarantee(ratio(1, 2), 3)), [Rate(whole(1), whole(0), whole(0))])
    == [ratio(7, 4)]
  expect waits(without_toss(guarantee(ratio(1, 2), 3)), [Rate(ratio(1, 2), whole(0), whole(0))])
    == [ratio(7, 2)]
}

test "the misses carry over from one stage to the next" {
  // Every third draw hits, and all the others advance.
  rate = Rate(whole(0), whole(0), whole(1))
  expect waits(without_toss(guarantee(whole(0), 3)), [rate, rate, rate])
    == [whole(1), whole(2), whole(4)]
}

test "a last stage may have a share of the others' rate" {
  // Draws 1 and 2 clear two stages, and then draws 4, 5, 7, 8 and so on each have half a chance.
  rate = Rate(whole(0), whole(0), whole(1))
  (full, half) = (rate.times(ratio(2, 2)), rate.times(ratio(1, 2)))
  expect waits(without_toss(guarantee(whole(0), 3)), [full, full, half])
    == [whole(1), whole(2), ratio(16, 3)]
}

test "a prize that can't be won has no expected draws" {
  expect waits(without_toss(guarantee(ratio(1, 2), 3)), [Rate(whole(0), whole(0), whole(0))])
    is none
  expect waits(without_toss(guarantee(ratio(1, 2), 1)), [Rate(whole(0), whole(0), whole(1))])
    is none
}

test "the losses carry over from one stage to the next" {
  // A hit takes 7/4 draws. The first loss takes two hits, and the next takes a featured one too.
  banner = Banner.of(guarantee(ratio(1, 2), 3), guarantee(ratio(1, 2), 2))
  (featured, lost) = (Rate(whole(1), whole(0), whole(0)), Rate(whole(0), whole(1), whole(0)))
  expect waits(banner, [featured, featured]) == [ratio(21, 8), ratio(21, 4)]
  expect waits(banner, [lost, lost]) == [ratio(7, 2), ratio(35, 4)]
  expect waits(without_toss(guarantee(ratio(1, 2), 3)), [lost]) is none
}
