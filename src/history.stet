// The rounds that have closed, and the leaderboard that adds up those that aren't void.
import fields
import server/backend { User }
import ./access
import ./account
import ./report
import ./round { Closing }
import ./scoring
import ./state { State }

// A void round has no winners.
pub data PastRound {
  key number: Int,
  title: Text,
  closed_at: Moment,
  testers: Int,
  is_void: Bool,
  winners: List<Text>,
  my_place: Int?,
}

pub data Leader {
  key id: Text,
  name: Text,
  is_me: Bool,
  place: Int = 1,
  rounds: Int = 0,
  wins: Int = 0,
  caught: Int = 0,
  points: Int = 0,
}

// The page shows these in tables.
pub PastRound is fields.Fields
pub Leader is fields.Fields

// Gives the newest first.
export query past_rounds(user: User, db: State) -> List<PastRound> {
  closings(db).map(((number, closing)) => {
    standings = report.standings(db, user, closing.scores)
    is_void = db.voidings.has(number)
    PastRound {
      number,
      title: access.find_round(db, number).plan.title,
      closed_at: closing.at,
      testers: standings.size,
      is_void,
      winners: standings.filter(row => row.is_winner and not is_void).map(row => copy row.name),
      my_place: standings.first_where(row => row.is_me)?.place,
    }
  })
}

// Gives the best first, and then goes by name.
export query leaderboard(user: User, db: State) -> List<Leader> {
  var totals = Map<Text, Leader>()
  for (number, closing) in closings(db) {
    if db.voidings.has(number) { continue }
    for row in report.standings(db, user, closing.scores) {
      edit total =
        totals.get_or_insert(row.id, Leader { id: row.id, name: row.name, is_me: row.is_me })
      total.rounds += 1
      total.caught += row.caught
      total.points += row.points
      if row.is_winner { total.wins += 1 }
    }
  }

  var leaders = totals.values()
  everyones = leaders.map(leader => leader.points)
  for edit leader in leaders { leader.place = scoring.place(leader.points, everyones) }
  leaders.sorted_by(leader => (leader.place, leader.name[..]))
}

fn closings(db: State) -> List<(Int, Closing)> {
  var found = List<(Int, Closing)>()
  for row in db.rounds.all().reversed() {
    if row.value().closing is some(closing) { found.push((row.key(), closing)) }
  }

  found
}
