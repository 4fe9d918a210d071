import ./catalog { Pity }
import ./fraction { ratio, whole }

fn in_lowest_terms(values: Fractions) -> List<Fraction> {
  values.numerators.map(
    numerator => Fraction { numerator, denominator: values.denominator }.reduced()
  )
}

test "with no pity, draws are independent" {
  rate = Rate(ratio(1, 3), whole(0))
  [at] = progress(Schedule.always(), [rate, rate], [3]) else panic("one was asked for")
  expect in_lowest_terms(at.cleared) == [ratio(19, 27), ratio(7, 27)]
  expect in_lowest_terms(at.clearing) == [ratio(4, 27), ratio(4, 27)]
  expect at.extra_win.reduced() == ratio(1, 27)
}

test "a guarantee clears a stage in time, and starts again after each hit" {
  schedule = Schedule.of(Pity { inner: "rare", rise: none, guaranteed_at: 2 }, ratio(1, 10))
  rate = Rate(whole(1), whole(0))
  expect progress(schedule, [rate, rate], [1, 2, 3, 4]).map(at => in_lowest_terms(at.cleared)) == [
    [ratio(1, 10), whole(0)],
    [whole(1), ratio(1, 100)],
    [whole(1), ratio(19, 100)],
    [whole(1), whole(1)],
  ]
}

test "a guaranteed draw gives nothing from outside the pity table" {
  schedule = Schedule.of(Pity { inner: "rare", rise: none, guaranteed_at: 2 }, whole(0))
  found = progress(schedule, [Rate(whole(0), ratio(1, 2))], [2, 3])
  expect found.map(at => in_lowest_terms(at.cleared)) == [[ratio(1, 2)], [ratio(3, 4)]]
}
