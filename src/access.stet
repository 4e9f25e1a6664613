// Who may see and do what. Queries and mutations get private rows from these functions, and don't
// test the user themselves.
import calls
import server/backend { User }
import server/members { Member }
import server/private_rows { Private }
import ../share/fault { Case }
import ../share/plan { Plan }
import ./feedback { Verdict }
import ./roles { Role }
import ./round { Round }
import ./scoring { Contest, Entry }
import ./state { State }

pub fn may_host(user: User) -> Bool { user.role >= Role.host.rank() }

pub fn is_admin(user: User) -> Bool { user.role >= Role.admin.rank() }

pub fn check_may_host(user: User) {
  if not may_host(user) {
    fail calls.forbidden("Only hosts can set a round. An admin can make you one.")
  }
}

// ## Drafts

pub fn draft(db: State, user: User, id: Str) -> Plan {
  check_may_host(user)
  own(user, db.drafts.get((user.id, id)))
    else fail calls.not_found("That draft has been opened or deleted, or isn't yours.")
}

// Returns none if the row is someone else's.
fn own<T: Copy + Owned>(user: User, stored: Private<T>?) -> T? {
  claim if result is not none { stored?.owner == user.id }

  row = try stored
  copy try row.read(private_rows.read_as(user.id))
}

// ## Rounds

// Everyone who is signed in may see every round.
pub fn find_round(db: State, number: Int) -> Round {
  db.rounds.get(number) else fail calls.not_found("There's no such round.")
}

pub fn is_host_of(user: User, round: Round) -> Bool { round.host_id == user.id }

pub fn may_play(user: User, round: Round) -> Bool { not round.was_ever_hosted_by(user.id) }

pub fn round_to_play(db: State, user: User, number: Int) -> Round {
  round = find_round(db, number)
  if is_host_of(user, round) {
    fail calls.forbidden("You're hosting this round, so you can't play in it.")
  }

  if not may_play(user, round) {
    fail calls.forbidden("You've hosted this round, so you can't play in it.")
  }

  round
}

// An admin may be playing, so they can't stop a round while they're ahead. They can only finish one
// that its host has left waiting.
pub fn may_close(user: User, round: Round, now: Moment) -> Bool {
  match round.stage_at(now) {
    :open => is_host_of(user, round)
    :ended => is_host_of(user, round) or is_admin(user)
    :closed => false
  }
}

pub fn round_to_close(db: State, user: User, number: Int, now: Moment) -> Round {
  round = find_round(db, number)
  if round.closing is not none { fail calls.invalid("This round is already closed.") }
  if not may_close(user, round, now) { fail calls.forbidden("Only its host can close this round.") }
  round
}

// This doesn't go by their role, so someone who has stopped being a host can still pass theirs on.
pub fn may_hand_over(user: User, round: Round) -> Bool {
  is_host_of(user, round) and round.closing is none
}

pub fn round_to_hand_over(db: State, user: User, number: Int) -> Round {
  round = find_round(db, number)
  if round.closing is not none { fail calls.invalid("This round is already closed.") }
  if not may_hand_over(user, round) {
    fail calls.forbidden("Only its host can hand this round over.")
  }

  round
}

// Why `host` can't hand their round to this member, or none if they can.
pub fn bar_to_taking_over(db: State, host: User, number: Int, member: Member) -> Text? {
  if member.id == host.id { return "You're already hosting this round." }
  if member.role < Role.host.rank() { return "They aren't a host or an admin." }
  if member.disabled { return "Their account is disabled." }
  if member.invited { return "They haven't accepted their invitation." }
  if db.entries.has((number, member.id)) {
    return "They've played in this round, so they can't host it."
  }

  none
}

pub fn may_void_or_restore(user: User, round: Round) -> Bool {
  is_admin(user) and round.closing is not none
}

// It's no secret who is playing.
pub fn tester_ids(db: State, number: Int) -> List<Text> {
  claim identical(result[..], db.saved_tester_ids(number))

  ids = db.entries.all().under(number).keys().map(key => copy key.1)
  prove every id: Text { ids.has(id) == (db.entries.row((number, id)) is not none) }
  proof same_members_sorted(ids, db.saved_tester_ids(number), (a, b) => a < b)
  ids
}

// ## Faults and cases

pub fn own_cases(db: State, user: User, number: Int) -> List<Case> {
  stored = db.entries.get((number, user.id)) else return []
  own(user, stored) else panic("cases are saved under their owner's id")
}

// This reads the faults on a tester's behalf, but only to count those that their saved cases
// expose. It takes no inputs to try, so every count has cost a case.
pub fn own_verdicts(db: State, user: User, number: Int) -> List<Verdict> {
  claim if succeeds { result.size == db.saved_cases(number, user.id).size }

  round = find_round(db, number)
  faults = unseal(db.faults.get(number))
  feedback.verdicts(round.plan.rulebook, faults, own_cases(db, user, number))
}

// The only way to get a round's faults, or another tester's cases.
pub fn whole_contest(db: State, user: User, number: Int) -> Contest {
  claim succeeds
    == (db.rounds.row(number) is some(asked)
      and (asked.closing is not none or asked.host_id == user.id))

  claim if succeeds { db.has_contest(number, result) }

  round = find_round(db, number)
  if round.closing is none and not is_host_of(user, round) {
    fail calls.forbidden("The bugs and everyone's cases stay secret until the round closes.")
  }

  entries = tester_ids(db, number)
    .map(id => Entry { tester_id: id, cases: unseal(db.entries.get((number, id))) })

  faults = unseal(db.faults.get(number))
  Contest { rulebook: round.plan.rulebook, faults, entries, ties: round.ties }
}

// This reads anyone's row. The claim in main.stet lets only the two functions above reach it.
fn unseal<T: Copy + Owned>(stored: Private<T>?) -> T {
  row = stored else panic("a round has its faults, and a tester has their cases")
  row.read(private_rows.read_as(row.owner)) else panic("its owner can read it")
}
