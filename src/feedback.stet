// What a tester learns while a round is open, which is only counts.
import ../share/fault { Case, Fault }
import ../share/rulebook { Rulebook, Values }
import ./scoring { is_caught }

// `exposed` is how many copies the case caught, and `fresh` is how many of those the tester hadn't
// caught before.
pub data Verdict {
  key number: Int,
  day: Int,
  values: Values,
  expected: Text,
  right_answer: Text,
  exposed: Int,
  fresh: Int,
}

pub fn verdicts(rulebook: Rulebook, faults: [Fault], cases: [Case]) -> List<Verdict> {
  claim are_truthful(result, rulebook, faults, cases)

  // However the cases are spread over the days, each fault that's caught is called new just once.
  claim result.sum(verdict => verdict.fresh) == caught_count(rulebook, faults, cases)

  claim every verdict in result {
    if verdict.expected != rulebook.answer(verdict.values) {
      verdict.exposed == 0 and verdict.fresh == 0
    }
  }

  var found = List<Verdict>()
  for at, case in cases {
    invariant found.sum(verdict => verdict.fresh) == caught_count(rulebook, faults, cases[..at])

    proof fresh_ones_add_up(rulebook, faults, cases, at)

    found.push(verdict_on(rulebook, faults, cases[..at], case))
  }

  found
}

fn verdict_on(rulebook: Rulebook, faults: [Fault], earlier: [Case], case: Case) -> Verdict {
  claim result.is_truthful(rulebook, faults, earlier, case)

  Verdict {
    number: earlier.size + 1,
    day: case.day,
    values: case.values,
    expected: case.expected,
    right_answer: rulebook.answer(case.values),
    exposed: faults.count(fault => case.catches(rulebook, fault)),
    fresh: faults.count(fault => {
      case.catches(rulebook, fault) and not is_caught(rulebook, fault, earlier)
    }),
  }
}

// ## What's proved of the verdicts

pub spec fn are_truthful(
  told: [Verdict],
  rulebook: Rulebook,
  faults: [Fault],
  cases: [Case],
) -> Bool {
  told.size == cases.size
    and every at, case in cases { told[at].is_truthful(rulebook, faults, cases[..at], case) }
}

pub spec fn Verdict.is_truthful(
  self,
  rulebook: Rulebook,
  faults: [Fault],
  earlier: [Case],
  case: Case,
) -> Bool {
  @number == earlier.size + 1
    and @day == case.day
    and @values == case.values
    and @expected == case.expected
    and @right_answer == rulebook.answer(case.values)
    and @exposed == faults.count(fault => case.catches(rulebook, fault))
    and @fresh == fresh_count(rulebook, faults, earlier, case)
}

pub spec fn fresh_count(rulebook: Rulebook, faults: [Fault], earlier: [Case], case: Case) -> Int {
  faults.count(fault => {
    case.catches(rulebook, fault) and not any other in earlier { other.catches(rulebook, fault) }
  })
}

pub spec fn caught_count(rulebook: Rulebook, faults: [Fault], cases: [Case]) -> Int {
  faults.count(fault => any case in cases { case.catches(rulebook, fault) })
}

proof fn fresh_ones_add_up(rulebook: Rulebook, faults: [Fault], cases: [Case], at: Size) {
  require at < cases.size
  claim caught_count(rulebook, faults, cases[..at + 1])
    == caught_count(rulebook, faults, cases[..at])
      + fresh_count(rulebook, faults, cases[..at], cases[at])

  if faults.size > 0 {
    fresh_ones_add_up(rulebook, faults[..faults.size - 1], cases, at)
  }
}
