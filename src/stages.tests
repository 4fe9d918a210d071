import ./fraction { ratio, whole }
import ./samples { guarantee, without_toss }
import ./schedule { Schedule }

fn in_lowest_terms(values: Fractions) -> List<Fraction> {
  values.numerators.map(
    numerator => Fraction { numerator, denominator: values.denominator }.reduced()
  )
}

test "with no pity, draws are independent" {
  rate = Rate(ratio(1, 3), whole(0), whole(0))
  [at] =
    progress(without_toss(Schedule.always()), [rate, rate], [3]) else panic("one was asked for")
  expect in_lowest_terms(at.cleared) == [ratio(19, 27), ratio(7, 27)]
  expect in_lowest_terms(at.clearing) == [ratio(4, 27), ratio(4, 27)]
  expect at.extra_advance.reduced() == ratio(1, 27)
}

test "a guarantee clears a stage in time, and starts again after each hit" {
  banner = without_toss(guarantee(ratio(1, 10), 2))
  rate = Rate(whole(1), whole(0), whole(0))
  expect progress(banner, [rate, rate], [1, 2, 3, 4]).map(at => in_lowest_terms(at.cleared)) == [
    [ratio(1, 10), whole(0)],
    [whole(1), ratio(1, 100)],
    [whole(1), ratio(19, 100)],
    [whole(1), whole(1)],
  ]
}

test "a guaranteed draw gives nothing from outside the pity table" {
  banner = without_toss(guarantee(whole(0), 2))
  found = progress(banner, [Rate(whole(0), whole(0), ratio(1, 2))], [2, 3])
  expect found.map(at => in_lowest_terms(at.cleared)) == [[ratio(1, 2)], [ratio(3, 4)]]
}

test "the hit after a lost toss is featured" {
  banner = Banner.of(guarantee(ratio(1, 2), 2), guarantee(ratio(1, 2), 2))
  found = progress(banner, [Rate(whole(1), whole(0), whole(0))], [1, 2, 3, 4])
  expect found.flat_map(at => in_lowest_terms(at.cleared))
    == [ratio(1, 4), ratio(5, 8), ratio(7, 8), whole(1)]
}
