// Taking a closed round off the leaderboard, and putting it back. Only admins are `Staff`.
import calls
import server/backend { Staff, Tx }
import ./access
import ./state { State, Voiding }

pub type Reason = state.Reason

export mutation void(_: Staff, edit db: State, edit tx: Tx, number: Int, reason: Reason) {
  claim succeeds
    == ((old db).rounds.row(number)?.closing is not none and (old db).voidings.row(number) is none)

  claim if succeeds {
    db.voidings.row(number) == Voiding { admin_id: old tx.user_id, reason }
  }

  claim changes_nothing_else(old db, db, number)

  round = access.find_round(db, number)
  if round.closing is none {
    fail calls.invalid("A round can't be voided until it's closed.")
  }

  if db.voidings.has(number) { fail calls.invalid("This round is already void.") }
  db.voidings.insert(number, Voiding { admin_id: tx.user_id, reason })
}

export mutation restore(_: Staff, edit db: State, number: Int) {
  claim succeeds == ((old db).voidings.row(number) is not none)
  claim db.voidings.row(number) is none
  claim changes_nothing_else(old db, db, number)

  if not db.voidings.has(number) { fail calls.invalid("This round isn't void.") }
  db.voidings.remove(number)
}

spec fn changes_nothing_else(before: State, after: State, number: Int) -> Bool {
  identical(after.rounds, before.rounds)
    and identical(after.faults, before.faults)
    and identical(after.entries, before.entries)
    and after.voidings.differs_only_at(before.voidings, number)
}
