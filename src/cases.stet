// A tester's own cases in a round.
import calls
import server/backend { Now, Tx, User }
import server/private_rows { Private }
import ../share/fault { Case }
import ../share/rulebook { Answer, Rulebook, Values }
import ./access
import ./feedback { Verdict }
import ./round { Round }
import ./state { State }

// `more_at` is when the next day's cases come, if there's a next day.
pub data Progress { verdicts: List<Verdict>, caught: Int, cases_left: Int, more_at: Moment? }

export query mine(user: User, db: State, now: Now, number: Int) -> Progress {
  spec faults = db.saved_faults(number)
  spec sent = db.saved_cases(number, user.id)
  claim succeeds == (db.rounds.row(number) is not none)
  claim if succeeds and db.rounds.row(number) is some(asked) {
    feedback.are_truthful(result.verdicts, asked.plan.rulebook, faults, sent)
      and result.caught == feedback.caught_count(asked.plan.rulebook, faults, sent)
  }

  // They're told that they have a case left just when `send` would give them a turn.
  claim if succeeds and db.rounds.row(number) is some(asked) {
    (result.cases_left > 0) == (never_hosted(asked, user.id) and has_turn(asked, sent, now))
  }

  claim if succeeds and result.cases_left > 0 and db.rounds.row(number) is some(asked) {
    result.cases_left + sent.count(case => case.day == asked.day_at(now))
      == asked.plan.cases_per_day
  }

  round = access.find_round(db, number)
  verdicts = access.own_verdicts(db, user, number)
  today = round.day_at(now)
  is_playing = round.stage_at(now) == :open and access.may_play(user, round)
  sent_today = verdicts.count(verdict => verdict.day == today)
  Progress {
    verdicts,
    caught: verdicts.sum(verdict => verdict.fresh),
    cases_left: if is_playing { round.plan.cases_per_day - sent_today } else { 0 },
    more_at: if is_playing and today < round.plan.days { round.end_of_day(today) } else { none },
  }
}

export mutation send(
  user: User,
  edit db: State,
  edit tx: Tx,
  number: Int,
  values: Values,
  expected: Answer,
) -> Verdict {
  // The saved data's rules would hold if every case were refused, so this says just when one isn't.
  spec earlier = (old db).saved_cases(number, user.id)
  claim succeeds
    == ((old db).rounds.row(number) is some(asked)
      and never_hosted(asked, user.id)
      and has_turn(asked, earlier, old tx.now)
      and is_worth_a_turn(asked.plan.rulebook, earlier, values, expected))

  // The case is saved as it was sent, and the reply is the truth about it.
  claim if succeeds and (old db).rounds.row(number) is some(asked) {
    case = Case { values, expected, day: asked.day_at(old tx.now) }
    db.saved_cases(number, user.id) == earlier + [case]
      and result.is_truthful(asked.plan.rulebook, (old db).saved_faults(number), earlier, case)
  }

  round = access.round_to_play(db, user, number)
  var cases = access.own_cases(db, user, number)
  check_has_turn(round, cases, tx.now)
  check_case(round.plan.rulebook, cases, values, expected)

  cases.push(Case { values, expected, day: round.day_at(tx.now) })
  db.entries.put((number, user.id), Private(user.id, cases))
  access.own_verdicts(db, user, number).last() else panic("a case has just been saved")
}

fn check_has_turn(round: Round, earlier: [Case], now: Moment) {
  claim succeeds == has_turn(round, earlier, now)

  match round.stage_at(now) {
    :closed => fail calls.invalid("This round has been closed, so that case wasn't counted.")
    :ended => fail calls.invalid("This round's last day is over, so that case wasn't counted.")
    :open => {}
  }

  if earlier.count(case => case.day == round.day_at(now)) >= round.plan.cases_per_day {
    fail calls.invalid("You've used all of today's cases.")
  }
}

// This never looks at the faults, so a refusal can't be used to probe them for free.
fn check_case(rulebook: Rulebook, earlier: [Case], values: Values, expected: Answer) {
  claim succeeds == is_worth_a_turn(rulebook, earlier, values, expected)

  if not rulebook.allows(values) {
    ranges = rulebook.inputs.map(input => "{input.name} from {input.low} to {input.high}")
    fail calls.invalid("Choose {ranges.join(", and ")}.")
  }

  if not rulebook.answers().has(expected) {
    fail calls.invalid("Choose one of the rulebook's answers.")
  }

  if earlier.any(it => it.values == values and (it.expected == expected or it.is_right(rulebook))) {
    fail calls.invalid("You've already tried that, so it hasn't cost you a case.")
  }
}

// ## When a case is taken

spec fn never_hosted(round: Round, id: Str) -> Bool {
  round.host_id != id and not round.former_host_ids.has(id)
}

spec fn has_turn(round: Round, earlier: [Case], now: Moment) -> Bool {
  round.stage_at(now) == :open
    and earlier.count(case => case.day == round.day_at(now)) < round.plan.cases_per_day
}

spec fn is_worth_a_turn(
  rulebook: Rulebook,
  earlier: [Case],
  values: Values,
  expected: Answer,
) -> Bool {
  rulebook.allows(values) and rulebook.answers().has(expected) and every case in earlier {
    if case.values == values {
      case.expected != expected and case.expected != rulebook.answer(values)
    }
  }
}
