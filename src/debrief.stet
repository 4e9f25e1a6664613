// What each of a tester's cases did for them, once the faults are no secret.
import ../share/fault { Case }
import ../share/rulebook { Values }
import ./scoring { Contest }

// `would_expose` is how many faults the right answer would have caught, new or not.
pub type Remark =
  | new_faults(numbers: List<Int>)
  | nothing_new
  | exposed_nothing
  | wrong_answer(right: Text, would_expose: Int)

pub data RemarkedCase { key number: Int, day: Int, values: Values, expected: Text, remark: Remark }

// Faults are numbered from 1, in the contest's order.
pub fn remarked(contest: Contest, cases: [Case]) -> List<RemarkedCase> {
  List.filled_by(cases.size, at => {
    Case { values, expected, day } = cases[at]
    remark = remark_on(contest, cases[..at], cases[at])
    RemarkedCase { number: at + 1, day, values, expected, remark }
  })
}

fn remark_on(contest: Contest, earlier: [Case], case: Case) -> Remark {
  (rulebook, faults) = (contest.rulebook, contest.faults)
  showing = faults.count(fault => fault.shows_at(rulebook, case.values))
  if not case.is_right(rulebook) { return :wrong_answer(rulebook.answer(case.values), showing) }
  if showing == 0 { return :exposed_nothing }

  var numbers = List<Int>()
  for at, fault in faults {
    if case.catches(rulebook, fault) and not scoring.is_caught(rulebook, fault, earlier) {
      numbers.push(at + 1)
    }
  }

  if numbers.is_empty() { :nothing_new } else { :new_faults(numbers) }
}
