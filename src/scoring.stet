// Who caught what in a round, and what that scores.
import ../share/fault { Case, Fault }
import ../share/points { catch_points }
import ../share/rulebook { Rulebook }

// One tester's cases, in the order that they were sent.
pub data Entry { tester_id: Text, cases: List<Case> }

// All that the scores depend on.
pub data Contest { rulebook: Rulebook, faults: List<Fault>, entries: List<Entry> }

pub data Score { tester_id: Text, caught: Int, points: Int }

pub fn is_caught(rulebook: Rulebook, fault: Fault, cases: [Case]) -> Bool {
  cases.any(case => case.catches(rulebook, fault))
}

pub fn Contest.worth(self, fault: Fault) -> Int {
  catch_points(@entries.count(entry => not is_caught(@rulebook, fault, entry.cases)))
}

// A score for each entry, in their order.
pub fn Contest.scores(self) -> List<Score> {
  claim result.size == @entries.size
  claim every at, entry in @entries {
    result[at].tester_id == entry.tester_id and result[at].points == @earned_by(entry.cases)
  }

  var scores = @entries.map(entry => Score { tester_id: entry.tester_id, caught: 0, points: 0 })
  for fault in @faults {
    worth = @worth(fault)
    for at, entry in @entries {
      if is_caught(@rulebook, fault, entry.cases) {
        scores[at].caught += 1
        scores[at].points += worth
      }
    }
  }

  scores
}

// Equal points share a place, as in 1, 2, 2, 4.
pub fn place(points: Int, everyones: [Int]) -> Int { 1 + everyones.count(other => other > points) }

// ## What's proved of the scores

spec fn Contest.exposes(self, cases: [Case], fault: Fault) -> Bool {
  any case in cases {
    @rulebook.answer(case.values) == case.expected
      and fault.altered.answer(case.values) != case.expected
  }
}

// Each fault that the cases expose counts once: 10 points, and 5 for each tester who missed it.
spec fn Contest.earned_by(self, cases: [Case]) -> Int {
  @faults.sum(fault => @earned_for(cases, fault))
}

spec fn Contest.earned_for(self, cases: [Case], fault: Fault) -> Int {
  misses = @entries.count(entry => not @exposes(entry.cases, fault))
  if @exposes(cases, fault) { 10 + 5 * misses } else { 0 }
}

pub proof fn wrong_case_earns_nothing(contest: Contest, cases: [Case], extra: Case) {
  require extra.expected != contest.rulebook.answer(extra.values)
  claim contest.earned_by(cases + [extra]) == contest.earned_by(cases)
}

pub proof fn second_catch_earns_nothing(contest: Contest, cases: [Case], extra: Case) {
  require every fault in contest.faults {
    if extra.catches(contest.rulebook, fault) { contest.exposes(cases, fault) }
  }

  claim contest.earned_by(cases + [extra]) == contest.earned_by(cases)
}
