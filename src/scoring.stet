// Who caught what in a round, and what that scores.
import ../share/fault { Case, Fault }
import ../share/points { catch_points }
import ../share/rulebook { Rulebook }

// One tester's cases, in the order that they were sent.
pub data Entry { tester_id: Text, cases: List<Case> }

// What happens when testers have equal points: they share a place, or fewer cases needed win.
pub type Ties = shared | fewer_cases

// All that the scores depend on.
pub data Contest { rulebook: Rulebook, faults: List<Fault>, entries: List<Entry>, ties: Ties }

// `tie_breaker` is the tester's cases needed if those settle the round's ties, and otherwise 0. So
// a closed round's places follow from its saved scores alone.
pub data Score { tester_id: Text, caught: Int, points: Int, tie_breaker: Size = 0 }

pub fn is_caught(rulebook: Rulebook, fault: Fault, cases: [Case]) -> Bool {
  cases.any(case => case.catches(rulebook, fault))
}

pub fn Contest.catcher_ids(self, fault: Fault) -> List<Text> {
  claim result.is_empty() == @is_survivor(fault)

  var ids = List<Text>()
  for entry in @entries {
    if is_caught(@rulebook, fault, entry.cases) { ids.push(entry.tester_id) }
  }

  ids
}

pub fn Contest.worth(self, fault: Fault) -> Int {
  catch_points(@entries.count(entry => not is_caught(@rulebook, fault, entry.cases)))
}

// A score for each entry, in their order.
pub fn Contest.scores(self) -> List<Score> {
  claim @are_fair(result)

  worths = @faults.map(fault => @worth(fault))
  @entries.map(entry => @score(entry, worths))
}

fn Contest.score(self, entry: Entry, worths: [Int]) -> Score {
  proved require worths.size == @faults.size
  proved require every at, fault in @faults { worths[at] == @rarity_points(fault) }
  claim @is_fair(entry, result)

  var caught = 0, total = 0
  for at, fault in @faults {
    if is_caught(@rulebook, fault, entry.cases) {
      caught += 1
      total += worths[at]
    }
  }

  tie_breaker = if @ties == :fewer_cases { @cases_needed(entry.cases) } else { 0 }
  Score { tester_id: entry.tester_id, caught, points: total, tie_breaker }
}

// Counts the cases up to the last that caught a fault that none before it had.
pub fn Contest.cases_needed(self, cases: [Case]) -> Size {
  claim needs(@rulebook, @faults, cases, result)

  var needed: Size = 0
  for fault in @faults {
    first = cases.find_where(case => case.catches(@rulebook, fault)) else continue
    needed = max(needed, first + 1)
  }

  needed
}

// A round's standings go by this, and higher is better.
pub type Merit = (Int, Int)

pub fn Score.merit(self) -> Merit { (@points, -Int(@tie_breaker)) }

// Equals share a place, as in 1, 2, 2, 4.
pub fn place<T: Ordered>(mine: T, everyones: [T]) -> Int {
  1 + everyones.count(other => other > mine)
}

// Nobody wins a round in which nothing was caught.
pub fn Score.is_win(self, best: Merit?) -> Bool { @points > 0 and @merit() == best }

// ## What's proved of the scores

spec fn Contest.exposes(self, cases: [Case], fault: Fault) -> Bool {
  any case in cases {
    @rulebook.answer(case.values) == case.expected
      and fault.altered.answer(case.values) != case.expected
  }
}

pub spec fn Contest.is_survivor(self, fault: Fault) -> Bool {
  every entry in @entries { not @exposes(entry.cases, fault) }
}

spec fn Contest.rarity_points(self, fault: Fault) -> Int {
  10 + 5 * @entries.count(entry => not @exposes(entry.cases, fault))
}

// Each fault that the cases expose counts once.
spec fn Contest.earned_by(self, cases: [Case]) -> Int {
  @faults.sum(fault => if @exposes(cases, fault) { @rarity_points(fault) } else { 0 })
}

// Whether `count` runs up to and including the last case that caught something new.
pub spec fn needs(rulebook: Rulebook, faults: [Fault], cases: [Case], count: Int) -> Bool {
  0 <= count <= cases.size
    and (count == 0 or catches_anew(rulebook, faults, cases, count - 1))
    and every later in count..cases.size { not catches_anew(rulebook, faults, cases, later) }
}

spec fn catches_anew(rulebook: Rulebook, faults: [Fault], cases: [Case], at: Int) -> Bool {
  any fault in faults {
    cases[at].catches(rulebook, fault)
      and every earlier in 0..at { not cases[earlier].catches(rulebook, fault) }
  }
}

spec fn Contest.is_fair(self, entry: Entry, score: Score) -> Bool {
  score.tester_id == entry.tester_id
    and score.points == @earned_by(entry.cases)
    and score.caught == @faults.count(fault => @exposes(entry.cases, fault))
    and if @ties == :shared {
      score.tie_breaker == 0
    } else {
      needs(@rulebook, @faults, entry.cases, score.tie_breaker)
    }
}

pub spec fn Score.beats(self, other: Score) -> Bool {
  @points > other.points or (@points == other.points and @tie_breaker < other.tie_breaker)
}

pub spec fn Contest.are_fair(self, scores: [Score]) -> Bool {
  scores.size == @entries.size and every at, entry in @entries { @is_fair(entry, scores[at]) }
}

pub proof fn wrong_case_earns_nothing(contest: Contest, cases: [Case], extra: Case) {
  require extra.expected != contest.rulebook.answer(extra.values)
  claim contest.earned_by(cases + [extra]) == contest.earned_by(cases)
}

pub proof fn second_catch_earns_nothing(contest: Contest, cases: [Case], extra: Case) {
  require every fault in contest.faults {
    if extra.catches(contest.rulebook, fault) { contest.exposes(cases, fault) }
  }

  claim contest.earned_by(cases + [extra]) == contest.earned_by(cases)
}

// Scores that were saved before they had a tie breaker keep the places and wins that they had.
pub proof fn old_scores_go_by_points(scores: [Score], mine: Score) {
  require mine.tie_breaker == 0 and every score in scores { score.tie_breaker == 0 }
  claim every score in scores { score.beats(mine) == (score.points > mine.points) }
  claim scores.count(it => it.beats(mine)) == scores.count(it => it.points > mine.points)
}

// However many cases it took, more points always come first.
pub proof fn more_points_place_higher(scores: [Score], higher: Score, lower: Score) {
  require scores.has(higher) and higher.points > lower.points
  claim scores.count(it => it.beats(higher)) < scores.count(it => it.beats(lower))
}
