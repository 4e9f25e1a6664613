// What a tester learns while a round is open, which is only counts.
import ../share/fault { Case, Fault }
import ../share/rulebook { Rulebook }
import ./scoring { is_caught }

// `exposed` is how many copies the case caught, and `fresh` is how many of those the tester hadn't
// caught before.
pub data Verdict { key number: Int, case: Case, right_answer: Text, exposed: Int, fresh: Int }

pub fn verdicts(rulebook: Rulebook, faults: [Fault], cases: [Case]) -> List<Verdict> {
  claim every verdict in result {
    if verdict.case.expected != rulebook.answer(verdict.case.values) {
      verdict.exposed == 0 and verdict.fresh == 0
    }
  }

  var found = List<Verdict>()
  for at, case in cases {
    exposed = faults.count(fault => case.catches(rulebook, fault))
    fresh = faults.count(fault => {
      case.catches(rulebook, fault) and not is_caught(rulebook, fault, cases[..at])
    })

    right_answer = rulebook.answer(case.values)
    found.push(Verdict { number: at + 1, case, right_answer, exposed, fresh })
  }

  found
}
