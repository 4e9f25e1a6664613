// All of a round's faults, cases and scores. Its host can follow this, and others get it at the
// close.
import fields
import server/backend { User }
import ../share/fault { Case, Fault }
import ../share/rulebook { Values }
import ./access
import ./account
import ./debrief { Debrief }
import ./scoring { Contest, Score }
import ./state { State }
import ./suite { NumberedFault, SuiteCase }

// Par is the size of `par_suite`. `mine` is none unless the reader played.
pub data Report {
  standings: List<Standing>,
  faults: List<ShownFault>,
  cases: List<ShownCase>,
  par_suite: List<SuiteCase>,
  mine: Debrief?,
}

pub data Standing {
  key id: Text,
  place: Int,
  name: Text,
  is_me: Bool,
  is_winner: Bool,
  caught: Int,
  points: Int,
  cases_needed: Int,
}

// `worth` is what it scores for each of its catchers.
pub data ShownFault {
  key number: Int,
  fault: Fault,
  catchers: List<Text>,
  is_caught_by_me: Bool,
  worth: Int,
}

// `exposed` has the numbers of the faults that it caught.
pub data ShownCase {
  key id: Text,
  tester: Text,
  day: Int,
  values: Values,
  expected: Text,
  is_right: Bool,
  exposed: List<Int>,
}

// The page shows these in a table.
pub Standing is fields.Fields

export query of_round(user: User, db: State, number: Int) -> Report {
  // Everyone gets it once the round is closed, and only its host gets it sooner.
  claim succeeds
    == (db.rounds.row(number) is some(asked)
      and (asked.closing is not none or asked.host_id == user.id))

  spec planted = db.saved_faults(number)

  // The standings rank a closed round's saved scores, and always have the true cases needed.
  claim if succeeds and db.rounds.row(number)?.closing is some(closing) {
    are_ranked(closing.scores, result.standings)
  }

  claim if succeeds and db.rounds.row(number) is some(asked) {
    every row in result.standings {
      scoring.needs(asked.plan.rulebook, planted, db.saved_cases(number, row.id), row.cases_needed)
    }
  }

  // The faults are all there, and are numbered from 1.
  claim if succeeds {
    result.faults.size == planted.size and every fault in planted {
      any shown in result.faults { shown.fault == fault }
    }
  }

  claim if succeeds {
    every at, shown in result.faults { shown.number == at + 1 }
  }

  // Those with no catchers are just the ones that survived.
  claim if succeeds and db.rounds.row(number) is some(asked) {
    every shown in result.faults {
      shown.catchers.is_empty() == every id: Text {
        every case in db.saved_cases(number, id) {
          not case.catches(asked.plan.rulebook, shown.fault)
        }
      }
    }
  }

  // Every tester's cases are listed, under their name.
  claim if succeeds {
    every id: Text { are_listed(db, id, db.saved_cases(number, id), result.cases) }
  }

  // Par's suite is for all the faults.
  claim if succeeds and db.rounds.row(number) is some(asked) {
    suite.is_for(asked.plan.rulebook, as_numbered(result.faults), result.par_suite)
  }

  // The reader gets a debrief just if they played, and it's true of their own cases.
  claim if succeeds {
    (result.mine is not none) == (db.entries.row((number, user.id)) is not none)
  }

  claim if succeeds and db.rounds.row(number) is some(asked) and result.mine is some(mine) {
    mine.is_true_of(
      asked.plan.rulebook,
      as_numbered(result.faults),
      db.saved_cases(number, user.id),
    )
  }

  var contest = access.whole_contest(db, user, number)
  contest.faults.sort_by(reading_order)
  scores = access.find_round(db, number).closing?.scores else contest.scores()
  faults = shown_faults(db, user, contest)
  numbered = faults.map(shown => NumberedFault { number: shown.number, fault: shown.fault })
  prove identical(numbered[..], as_numbered(faults))
  Report {
    standings: standings(db, user, contest, scores),
    faults,
    cases: shown_cases(db, contest),
    par_suite: suite.for_faults(contest.rulebook, numbered),
    mine: debrief.for_tester(contest, numbered, user.id),
  }
}

// Gives the best first, and then goes by name.
fn standings(db: State, user: User, contest: Contest, scores: [Score]) -> List<Standing> {
  claim are_ranked(scores, result)
  claim every row in result { tester_needs(contest, row.id, row.cases_needed) }

  // An older round's scores don't have the cases needed, so they're counted here.
  var needed = Map<Text, Int>()
  for entry in contest.entries {
    invariant every id, count in needed { tester_needs(contest, id, count) }

    needed[entry.tester_id] = contest.cases_needed(entry.cases)
  }

  everyones = scores.map(score => score.merit())
  rows = scores.map(score => Standing {
    id: score.tester_id,
    place: scoring.place(score.merit(), everyones),
    name: account.name_of(db, score.tester_id),
    is_me: score.tester_id == user.id,
    is_winner: score.is_win(everyones.max()),
    caught: score.caught,
    points: score.points,
    cases_needed: needed.get(score.tester_id) else panic("each score is for an entry"),
  })

  rows.sorted_by(row => (row.place, row.name[..]))
}

// Faults are numbered down the rulebook, and those of one condition from low to high.
fn reading_order(fault: Fault) -> (Int, Int, Int, Int) {
  planted = fault.condition_in(fault.altered)
  (fault.rule, fault.input, planted.low else Int.max_value(), planted.high else Int.max_value())
}

fn shown_faults(db: State, user: User, contest: Contest) -> List<ShownFault> {
  claim result.size == contest.faults.size
  claim every at, fault in contest.faults {
    result[at].number == at + 1
      and result[at].fault == fault
      and result[at].catchers.is_empty() == contest.is_survivor(fault)
  }

  var shown = List<ShownFault>()
  for at, fault in contest.faults {
    catchers = contest.catcher_ids(fault)
    shown.push(ShownFault {
      number: at + 1,
      fault,
      catchers: catchers.map(id => account.name_of(db, id)).sorted(),
      is_caught_by_me: catchers.has(user.id),
      worth: contest.worth(fault),
    })
  }

  shown
}

fn shown_cases(db: State, contest: Contest) -> List<ShownCase> {
  claim result.size == contest.entries.sum(entry => entry.cases.size)
  claim every entry in contest.entries { are_listed(db, entry.tester_id, entry.cases, result) }

  var shown = List<ShownCase>()
  for entry in contest.entries {
    for at, case in entry.cases {
      shown.push(ShownCase {
        id: "{entry.tester_id}/{at}",
        tester: account.name_of(db, entry.tester_id),
        day: case.day,
        values: case.values,
        expected: case.expected,
        is_right: case.is_right(contest.rulebook),
        exposed: numbers_caught_by(contest, case),
      })
    }
  }

  shown
}

fn numbers_caught_by(contest: Contest, case: Case) -> List<Int> {
  var numbers = List<Int>()
  for at, fault in contest.faults {
    if case.catches(contest.rulebook, fault) { numbers.push(at + 1) }
  }

  numbers
}

// ## What's proved of a report

spec fn are_ranked(scores: [Score], rows: [Standing]) -> Bool {
  rows.size == scores.size and every score in scores {
    any row in rows {
      row.id == score.tester_id
        and row.points == score.points
        and row.caught == score.caught
        and row.place == 1 + scores.count(other => other.beats(score))
        and row.is_winner == (score.points > 0 and every other in scores { not other.beats(score) })
    }
  }
}

spec fn tester_needs(contest: Contest, id: Str, count: Int) -> Bool {
  any entry in contest.entries {
    entry.tester_id == id and scoring.needs(contest.rulebook, contest.faults, entry.cases, count)
  }
}

spec fn are_listed(db: State, tester_id: Str, cases: [Case], rows: [ShownCase]) -> Bool {
  every case in cases {
    any row in rows {
      row.tester == account.shown_name(db, tester_id)
        and row.day == case.day
        and row.values == case.values
        and row.expected == case.expected
    }
  }
}

spec fn as_numbered(faults: [ShownFault]) -> [NumberedFault] {
  faults.map(shown => NumberedFault { number: shown.number, fault: shown.fault })
}
