import ./catalog { Rise }
import ./display
import ./fraction { ratio, whole }

fn shown(base: Chance, rise: Rise?, guaranteed_at: Draws?) -> Text {
  schedule = Schedule.of(Pity { inner: "rare", rise, guaranteed_at }, base)
  List
    .filled_by(schedule.tries(), misses => display.chance_text(schedule.chance(misses), 1))
    .join(" ")
}

expect shown(ratio(1, 10), none, 3) == "10.0% 10.0% guaranteed"
expect shown(ratio(1, 10), none, 1) == "guaranteed"
expect shown(whole(0), none, 2) == "0.0% guaranteed"
expect shown(whole(1), none, 50) == "guaranteed"

test "a rise ends at 100% or at the guarantee, whichever is first" {
  rise = Rise { after: 2, percent: 32.5 }
  expect shown(ratio(1, 10), rise, each(none, 5, 90)) == "10.0% 10.0% 42.5% 75.0% guaranteed"
  expect shown(ratio(1, 10), rise, 4) == "10.0% 10.0% 42.5% guaranteed"
  expect shown(ratio(1, 2), Rise { after: 0, percent: 25 }, none) == "75.0% guaranteed"
}

// Returns none if the pity is refused.
fn wait(base: Chance, rise: Rise?, guaranteed_at: Draws?) -> Int? {
  schedule = Schedule.of(Pity { inner: "rare", rise, guaranteed_at }, base) catch _ { return none }
  schedule.tries()
}

test wait {
  ratio(1, 10), none, 10_000                                     => 10_000
  ratio(1, 10), none, 10_001                                     => none
  ratio(1, 2), Rise { after: 9999, percent: 50 }, none           => 10_000
  ratio(499, 1000), Rise { after: 9999, percent: 50 }, none      => none
  whole(0), Rise { after: 0, percent: 0.01 }, 10_001             => 10_000
  whole(0), Rise { after: 0, percent: 0.0099999999999999 }, none => none
  ratio(1, 10), Rise { after: 1_000_000_000, percent: 6 }, 90    => 90
  whole(1), none, Int.max_value()                                => 1
}
