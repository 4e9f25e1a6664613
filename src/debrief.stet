// What each of a tester's cases did for them, and what would have caught the rest, once the faults
// are no secret.
import ../share/fault { Case, Fault }
import ../share/rulebook { Rulebook, Values }
import ./scoring { Contest }
import ./suite { NumberedFault, SuiteCase }

// `rest` is the short suite for the faults that the tester missed.
pub data Debrief { cases: List<RemarkedCase>, rest: List<SuiteCase> }

// `would_expose` is how many faults the right answer would have caught, new or not.
pub type Remark =
  | new_faults(numbers: List<Int>)
  | nothing_new
  | exposed_nothing
  | wrong_answer(right: Text, would_expose: Int)

pub data RemarkedCase { key number: Int, day: Int, values: Values, expected: Text, remark: Remark }

// `faults` are the contest's, in its order. Returns none for someone who didn't play.
pub fn for_tester(contest: Contest, faults: [NumberedFault], tester_id: Str) -> Debrief? {
  proved require faults.size == contest.faults.size
  proved require every at, it in faults { it.fault == contest.faults[at] }
  claim (result is not none) == any entry in contest.entries { entry.tester_id == tester_id }
  claim if result is some(mine) {
    any entry in contest.entries {
      entry.tester_id == tester_id and mine.is_true_of(contest.rulebook, faults, entry.cases)
    }
  }

  entry = try contest.entries.first_where(it => it.tester_id == tester_id)
  missed = faults.filter(it => not scoring.is_caught(contest.rulebook, it.fault, entry.cases))
  mine = Debrief {
    cases: remarked(contest, entry.cases),
    rest: suite.for_faults(contest.rulebook, missed),
  }

  prove identical(missed[..], missed_by(contest.rulebook, faults, entry.cases))
  prove identical(faults.map(it => it.fault)[..], contest.faults[..])
  prove mine.is_true_of(contest.rulebook, faults, entry.cases)
  mine
}

// Faults are numbered from 1, in the contest's order.
fn remarked(contest: Contest, cases: [Case]) -> List<RemarkedCase> {
  claim are_true(result, contest.rulebook, contest.faults, cases)

  List.filled_by(cases.size, at => {
    Case { values, expected, day } = cases[at]
    remark = remark_on(contest, cases[..at], cases[at])
    RemarkedCase { number: at + 1, day, values, expected, remark }
  })
}

fn remark_on(contest: Contest, earlier: [Case], case: Case) -> Remark {
  claim result.is_true_of(contest.rulebook, contest.faults, earlier, case)

  (rulebook, faults) = (contest.rulebook, contest.faults)
  showing = faults.count(fault => fault.shows_at(rulebook, case.values))
  if not case.is_right(rulebook) { return :wrong_answer(rulebook.answer(case.values), showing) }
  if showing == 0 { return :exposed_nothing }

  var numbers = List<Int>()
  for at, fault in faults {
    if case.catches(rulebook, fault) and not scoring.is_caught(rulebook, fault, earlier) {
      numbers.push(at + 1)
    }
  }

  if numbers.is_empty() { :nothing_new } else { :new_faults(numbers) }
}

// ## What's proved of a debrief

pub spec fn Debrief.is_true_of(
  self,
  rulebook: Rulebook,
  faults: [NumberedFault],
  sent: [Case],
) -> Bool {
  suite.is_for(rulebook, missed_by(rulebook, faults, sent), @rest)
    and are_true(@cases, rulebook, faults.map(it => it.fault), sent)
}

spec fn missed_by(rulebook: Rulebook, faults: [NumberedFault], sent: [Case]) -> [NumberedFault] {
  faults.filter(it => not any case in sent { case.catches(rulebook, it.fault) })
}

spec fn are_true(told: [RemarkedCase], rulebook: Rulebook, faults: [Fault], cases: [Case]) -> Bool {
  told.size == cases.size and every at, case in cases {
    told[at].number == at + 1
      and Case { values: told[at].values, expected: told[at].expected, day: told[at].day } == case
      and told[at].remark.is_true_of(rulebook, faults, cases[..at], case)
  }
}

spec fn Remark.is_true_of(
  self,
  rulebook: Rulebook,
  faults: [Fault],
  earlier: [Case],
  case: Case,
) -> Bool {
  right = rulebook.answer(case.values)
  match self {
    :wrong_answer(answer, count) => case.expected != right
      and answer == right
      and count == faults.count(fault => fault.altered.answer(case.values) != right)
    :exposed_nothing => case.expected == right
      and every fault in faults { not case.catches(rulebook, fault) }
    :nothing_new => (any fault in faults { case.catches(rulebook, fault) })
      and every fault in faults { not is_new(rulebook, fault, earlier, case) }
    :new_faults(numbers) => not numbers.is_empty() and every number: Int {
      numbers.has(number)
        == (1 <= number <= faults.size and is_new(rulebook, faults[number - 1], earlier, case))
    }
  }
}

spec fn is_new(rulebook: Rulebook, fault: Fault, earlier: [Case], case: Case) -> Bool {
  case.catches(rulebook, fault) and every other in earlier { not other.catches(rulebook, fault) }
}
