import ../share/samples { tiny_plan }

fn noon() -> Moment { Moment.epoch() + 12h }

fn week_long() -> Round {
  Round { host_id: "hal", plan: tiny_plan(), opened_at: noon() }
}

test "a day lasts 24 hours from the opening, and a clock that's set back gives the first" {
  expect week_long().day_at(noon() + each(0s, 12h, 24h - 1ms, 0s - 48h)) == 1
  expect week_long().day_at(noon() + 24h) == 2
  expect week_long().end_of_day(2) == noon() + 48h
}

test "a round ends with its last day, but only its host closes it" {
  expect week_long().stage_at(noon() + 168h - 1ms) == :open
  expect week_long().stage_at(noon() + each(168h, 24h * 36_500)) == :ended
  closed = Round { ..week_long(), closing: Closing { at: noon(), scores: [] } }
  expect closed.stage_at(noon()) == :closed
}

fn five_days_closed_after(time: Duration) -> Round {
  closing = Closing { at: noon() + time, scores: [] }
  Round { ..week_long(), plan: Plan { ..tiny_plan(), days: 5 }, closing }
}

test "a round is closed early until the moment that its days are up" {
  expect five_days_closed_after(0s).closed_early_on() == 1
  expect five_days_closed_after(30h).closed_early_on() == 2
  expect five_days_closed_after(120h - 1ms).closed_early_on() == 5
  expect five_days_closed_after(each(120h, 121h, 24h * 36_500)).closed_early_on() is none
  expect week_long().closed_early_on() is none
}
