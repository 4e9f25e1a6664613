// Passing a round to another host.
import calls
import server/backend { Tx, User }
import server/members { Member }
import ./access
import ./account
import ./roles { Role }
import ./round { Round }
import ./state { database, State }

pub data Candidate { name: Text, key id: Text }

pub Candidate is Ordered

// Gives those who could take the round over, by name.
export query candidates(user: User, number: Int) -> List<Candidate> {
  candidates_among(database.members().list().items, database.state(), user, number)
}

// A member's own `name` is their email address, so it's left out.
pub fn candidates_among(everyone: [Member], db: State, user: User, number: Int) -> List<Candidate> {
  claim succeeds == is_theirs_to_hand_over(db, user, number)
  claim if succeeds {
    every listed: Candidate {
      result.has(listed) == any member in everyone {
        is_fit(db, user, number, member)
          and listed.id == member.id
          and listed.name == account.shown_name(db, member.id)
      }
    }
  }

  claim if succeeds {
    identical(result[..], by_name(db, fit_ids(everyone, db, user, number)))
  }

  _ = access.round_to_hand_over(db, user, number)
  ids = everyone
    .filter(member => access.bar_to_taking_over(db, user, number, member) is none)
    .map(member => copy member.id)

  prove identical(ids[..], fit_ids(everyone, db, user, number))
  ids.map(id => Candidate { id, name: account.name_of(db, id) }).sorted()
}

export mutation hand_over(user: User, edit db: State, edit tx: Tx, number: Int, to: Text) {
  claim succeeds
    == (is_theirs_to_hand_over(old db, user, number)
      and (old tx).members.get(to) is some(chosen)
      and is_fit(old db, user, number, chosen))

  claim if fails { identical(db, old db) }
  claim identical(db, State { ..old db, rounds: db.rounds })
    and db.rounds.differs_only_at((old db).rounds, number)

  claim if succeeds and (old db).rounds.row(number) is some(was) {
    db.rounds.row(number) is some(now)
      and now == Round { ..was, host_id: to, former_host_ids: now.former_host_ids }
      and every id: Text {
        now.former_host_ids.has(id) == (id == user.id or was.former_host_ids.has(id))
      }
  }

  var round = access.round_to_hand_over(db, user, number)
  member = tx.members.get(to) else fail calls.not_found("There's no such account.")
  if access.bar_to_taking_over(db, user, number, member) is some(reason) {
    fail calls.invalid(reason)
  }

  if not round.former_host_ids.has(user.id) { round.former_host_ids.push(user.id) }
  round.host_id = to
  db.rounds.put(number, round)
}

// ## When a round is handed over

spec fn is_theirs_to_hand_over(db: State, user: User, number: Int) -> Bool {
  db.rounds.row(number) is some(round) and round.closing is none and round.host_id == user.id
}

pub spec fn fit_ids(everyone: [Member], db: State, user: User, number: Int) -> [Text] {
  everyone.filter(member => is_fit(db, user, number, member)).map(member => copy member.id)
}

spec fn by_name(db: State, ids: [Text]) -> [Candidate] {
  ids.map(id => Candidate { id, name: account.shown_name(db, id) }).sorted()
}

spec fn is_fit(db: State, user: User, number: Int, member: Member) -> Bool {
  member.id != user.id
    and member.role >= Role.host.rank()
    and not member.disabled
    and not member.invited
    and db.entries.row((number, member.id)) is none
}
