// The rounds that have closed, and the leaderboard that adds up those that aren't void.
import fields
import server/backend { User }
import ./access
import ./account
import ./round { Closing }
import ./scoring { Score }
import ./state { State }

// A void round has no winners.
pub data PastRound {
  key number: Int,
  title: Text,
  closed_at: Moment,
  testers: Int,
  is_void: Bool,
  winners: List<Text>,
  my_place: Int?,
}

pub data Leader {
  key id: Text,
  name: Text,
  is_me: Bool,
  place: Int = 1,
  rounds: Int = 0,
  wins: Int = 0,
  caught: Int = 0,
  points: Int = 0,
}

// The page shows these in tables.
pub PastRound is fields.Fields
pub Leader is fields.Fields

// Gives the newest first.
export query past_rounds(user: User, db: State) -> List<PastRound> {
  closings(db).map(((number, closing)) => {
    (scores, is_void) = (closing.scores, db.voidings.has(number))
    everyones = scores.map(score => score.merit())
    best = everyones.max()
    winners = scores.filter(score => score.is_win(best) and not is_void)
    mine = scores.first_where(score => score.tester_id == user.id)
    PastRound {
      number,
      title: access.find_round(db, number).plan.title,
      closed_at: closing.at,
      testers: scores.size,
      is_void,
      winners: winners.map(score => account.name_of(db, score.tester_id)).sorted(),
      my_place: mine.map(score => scoring.place(score.merit(), everyones)),
    }
  })
}

// Gives the best first, and then goes by name.
export query leaderboard(user: User, db: State) -> List<Leader> {
  claim succeeds and are_totals(result, scores_that_count(db))

  ranked(add_up(db, user, counted_scores(db)))
}

fn counted_scores(db: State) -> List<List<Score>> {
  claim identical(result[..], scores_that_count(db))

  var counted = List<List<Score>>()
  for (number, round) in db.rounds.all().to_list() {
    if round.closing is some(closing) and not db.voidings.has(number) {
      counted.push(closing.scores)
    }
  }

  counted
}

fn add_up(db: State, user: User, rounds: [List<Score>]) -> List<Leader> {
  claim are_totals(result, rounds)

  var totals = Map<Text, Leader>()
  for done, scores in rounds {
    invariant every id: Text { has_total(totals, id, rounds[..done]) }

    add_round(edit totals, db, user, scores)
  }

  totals.values()
}

fn add_round(edit totals: Map<Text, Leader>, db: State, user: User, scores: [Score]) {
  claim every id: Text { has_gained(old totals, totals, id, scores, scores) }

  best = scores.map(score => score.merit()).max()
  for done, score in scores {
    invariant every id: Text { has_gained(old totals, totals, id, scores[..done], scores) }

    id = score.tester_id
    edit total =
      totals.get_or_insert(id, Leader { id, name: account.name_of(db, id), is_me: id == user.id })
    total.rounds += 1
    total.caught += score.caught
    total.points += score.points
    if score.is_win(best) { total.wins += 1 }
  }
}

fn ranked(leaders: [Leader]) -> List<Leader> {
  everyones = leaders.map(leader => leader.points)
  placed =
    leaders.map(leader => Leader { ..leader, place: scoring.place(leader.points, everyones) })
  placed.sorted_by(leader => (leader.place, leader.name[..]))
}

fn closings(db: State) -> List<(Int, Closing)> {
  var found = List<(Int, Closing)>()
  for row in db.rounds.all().reversed() {
    if row.value().closing is some(closing) { found.push((row.key(), closing)) }
  }

  found
}

// ## What's proved of the leaderboard

spec fn scores_that_count(db: State) -> [List<Score>] {
  db.rounds.entries()
    .filter(((number, round)) => round.closing is not none and db.voidings.row(number) is none)
    .map(((_, round)) => round.closing?.scores else [])
}

spec fn are_totals(leaders: [Leader], rounds: [List<Score>]) -> Bool {
  (every leader in leaders { leader.is_total_of(rounds) })
    and (every id: Text {
      has_played(id, rounds) == any leader in leaders { leader.id == id }
    })
    and leaders.all_distinct(leader => leader.id)
}

spec fn has_played(id: Str, rounds: [List<Score>]) -> Bool {
  any scores in rounds {
    any score in scores { score.tester_id == id }
  }
}

spec fn Leader.is_total_of(self, rounds: [List<Score>]) -> Bool {
  @rounds == rounds.sum(scores => rounds_in(scores, @id))
    and @caught == rounds.sum(scores => caught_in(scores, @id))
    and @points == rounds.sum(scores => points_in(scores, @id))
    and @wins == rounds.sum(scores => wins_in(scores, @id, scores))
}

spec fn rounds_in(scores: [Score], id: Str) -> Int { scores.count(it => it.tester_id == id) }

spec fn caught_in(scores: [Score], id: Str) -> Int {
  scores.sum(it => if it.tester_id == id { it.caught } else { 0 })
}

spec fn points_in(scores: [Score], id: Str) -> Int {
  scores.sum(it => if it.tester_id == id { it.points } else { 0 })
}

spec fn wins_in(scores: [Score], id: Str, rivals: [Score]) -> Int {
  scores.count(it => {
    it.tester_id == id and it.points > 0 and every rival in rivals { not rival.beats(it) }
  })
}

spec fn has_total(totals: Map<Text, Leader>, id: Str, rounds: [List<Score>]) -> Bool {
  total = totals.get(id) else Leader { id, name: "", is_me: false }
  total.id == id and total.is_total_of(rounds) and totals.has(id) == has_played(id, rounds)
}

// Whether a tester's total has grown by their part of `added`, in a round whose scores are
// `rivals`.
spec fn has_gained(
  before: Map<Text, Leader>,
  after: Map<Text, Leader>,
  id: Str,
  added: [Score],
  rivals: [Score],
) -> Bool {
  blank = Leader { id, name: "", is_me: false }
  (was, now) = (before.get(id) else blank, after.get(id) else blank)
  after.has(id) == (before.has(id) or any score in added { score.tester_id == id })
    and now.id == was.id
    and now.rounds == was.rounds + rounds_in(added, id)
    and now.caught == was.caught + caught_in(added, id)
    and now.points == was.points + points_in(added, id)
    and now.wins == was.wins + wins_in(added, id, rivals)
}
