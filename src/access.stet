// Who may see and do what. Queries and mutations get their rows from these functions, and don't
// test the user themselves.
import calls
import server/backend { User }
import server/private_rows { Private }
import ../share/plan { Plan }
import ./roles { Role }
import ./round { Round }
import ./state { State }

pub fn may_host(user: User) -> Bool { user.role >= Role.host.rank() }

pub fn is_admin(user: User) -> Bool { user.role >= Role.admin.rank() }

pub fn check_may_host(user: User) {
  if not may_host(user) {
    fail calls.forbidden("Only hosts can set a round. An admin can make you one.")
  }
}

// ## Drafts

pub fn draft(db: State, user: User, id: Str) -> Plan {
  check_may_host(user)
  own(user, db.drafts.get((user.id, id)))
    else fail calls.not_found("That draft has been opened or deleted, or isn't yours.")
}

// Returns none if the row is someone else's.
fn own<T: Copy + Owned>(user: User, stored: Private<T>?) -> T? {
  claim if result is not none { stored?.owner == user.id }

  row = try stored
  copy try row.read(private_rows.read_as(user.id))
}

// ## Rounds

// Everyone who is signed in may see every round.
pub fn find_round(db: State, number: Int) -> Round {
  db.rounds.get(number) else fail calls.not_found("There's no such round.")
}

pub fn is_host_of(user: User, round: Round) -> Bool { round.host_id == user.id }
