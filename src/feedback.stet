// What a tester learns while a round is open, which is only counts.
import ../share/fault { Case, Fault }
import ../share/rulebook { Rulebook, Values }
import ./scoring { is_caught }

// `exposed` is how many copies the case caught, and `fresh` is how many of those the tester hadn't
// caught before.
pub data Verdict {
  key number: Int,
  day: Int,
  values: Values,
  expected: Text,
  right_answer: Text,
  exposed: Int,
  fresh: Int,
}

pub fn verdicts(rulebook: Rulebook, faults: [Fault], cases: [Case]) -> List<Verdict> {
  claim every verdict in result {
    if verdict.expected != rulebook.answer(verdict.values) {
      verdict.exposed == 0 and verdict.fresh == 0
    }
  }

  var found = List<Verdict>()
  for at, case in cases {
    exposed = faults.count(fault => case.catches(rulebook, fault))
    fresh = faults.count(fault => {
      case.catches(rulebook, fault) and not is_caught(rulebook, fault, cases[..at])
    })

    found.push(Verdict {
      number: at + 1,
      day: case.day,
      values: case.values,
      expected: case.expected,
      right_answer: rulebook.answer(case.values),
      exposed,
      fresh,
    })
  }

  found
}
