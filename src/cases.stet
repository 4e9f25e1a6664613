// A tester's own cases in a round.
import calls
import server/backend { Now, Tx, User }
import server/private_rows { Private }
import ../share/fault { Case }
import ../share/rulebook { Answer, Rulebook, Values }
import ./access
import ./feedback { Verdict }
import ./round { Round }
import ./state { State }

// `more_at` is when the next day's cases come, if there's a next day.
pub data Progress { verdicts: List<Verdict>, caught: Int, cases_left: Int, more_at: Moment? }

export query mine(user: User, db: State, now: Now, number: Int) -> Progress {
  round = access.find_round(db, number)
  verdicts = access.own_verdicts(db, user, number)
  today = round.day_at(now)
  is_playing = round.stage_at(now) == :open and not access.is_host_of(user, round)
  sent_today = verdicts.count(verdict => verdict.day == today)
  Progress {
    verdicts,
    caught: verdicts.sum(verdict => verdict.fresh),
    cases_left: if is_playing { round.plan.cases_per_day - sent_today } else { 0 },
    more_at: if is_playing and today < round.plan.days { round.end_of_day(today) } else { none },
  }
}

export mutation send(
  user: User,
  edit db: State,
  edit tx: Tx,
  number: Int,
  values: Values,
  expected: Answer,
) -> Verdict {
  round = access.round_to_play(db, user, number)
  var cases = access.own_cases(db, user, number)
  check_has_turn(round, cases, tx.now)
  check_case(round.plan.rulebook, cases, values, expected)

  cases.push(Case { values, expected, day: round.day_at(tx.now) })
  db.entries.put((number, user.id), Private(user.id, cases))
  access.own_verdicts(db, user, number).last() else panic("a case has just been saved")
}

// The saved data's rules would hold if every case were refused, so these two claim exactly when one
// is accepted.
fn check_has_turn(round: Round, earlier: [Case], now: Moment) {
  claim succeeds
    == (round.stage_at(now) == :open
      and earlier.count(case => case.day == round.day_at(now)) < round.plan.cases_per_day)

  match round.stage_at(now) {
    :closed => fail calls.invalid("This round has been closed, so that case wasn't counted.")
    :ended => fail calls.invalid("This round's last day is over, so that case wasn't counted.")
    :open => {}
  }

  if earlier.count(case => case.day == round.day_at(now)) >= round.plan.cases_per_day {
    fail calls.invalid("You've used all of today's cases.")
  }
}

// This never looks at the faults, so a refusal can't be used to probe them for free.
fn check_case(rulebook: Rulebook, earlier: [Case], values: Values, expected: Answer) {
  claim succeeds
    == (rulebook.allows(values) and rulebook.answers().has(expected) and every case in earlier {
      if case.values == values { case.expected != expected and not case.is_right(rulebook) }
    })

  if not rulebook.allows(values) {
    ranges = rulebook.inputs.map(input => "{input.name} from {input.low} to {input.high}")
    fail calls.invalid("Choose {ranges.join(", and ")}.")
  }

  if not rulebook.answers().has(expected) {
    fail calls.invalid("Choose one of the rulebook's answers.")
  }

  if earlier.any(it => it.values == values and (it.expected == expected or it.is_right(rulebook))) {
    fail calls.invalid("You've already tried that, so it hasn't cost you a case.")
  }
}
