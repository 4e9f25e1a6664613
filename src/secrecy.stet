// Proves that no reply gives a secret away. Each proof makes one call on two sets of saved data
// that differ only in what's hidden from the caller, and shows that the replies, or the refusals,
// are the same. Nothing runs this code. Add a proof for each new query, and for each new
// mutation that reads the faults or the cases.
//
// The server doesn't import this file, since package.stet forbids it some of these calls.
import server/backend { Now, Tx, User }
import server/members { Member }
import server/private_rows { Private }
import ../share/fault { Case, Fault }
import ../share/rulebook { Answer, Values }
import ./account
import ./cases
import ./drafts
import ./feedback
import ./handover
import ./history
import ./report
import ./rounds
import ./state { State }

// ## What a user may know

// This doesn't call access.stet, or a mistake there would change the rule along with the code.
spec fn look_alike(a: State, b: State, user: User) -> Bool {
  identical(a.names, b.names)
    and a.joining == b.joining
    and identical(a.rounds, b.rounds)
    and identical(a.voidings, b.voidings)
    and (every id: Text {
      identical(a.drafts.row((user.id, id)), b.drafts.row((user.id, id)))
    })
    and (every key: (Int, Text) {
      if key.1 == user.id or is_revealed(a, key.0, user) {
        identical(a.entries.row(key), b.entries.row(key))
      } else {
        (a.entries.row(key) is none) == (b.entries.row(key) is none)  // who is playing
      }
    })
    and every number: Int {
      if is_revealed(a, number, user) {
        identical(a.faults.row(number), b.faults.row(number))
      } else {
        give_same_counts(a, b, number, user)
      }
    }
}

spec fn is_revealed(db: State, number: Int, user: User) -> Bool {
  db.rounds.row(number) is some(round) and (round.closing is not none or round.host_id == user.id)
}

// All that a tester may know of an open round's faults is two counts for each case that they've
// spent.
spec fn give_same_counts(a: State, b: State, number: Int, user: User) -> Bool {
  round = a.rounds.row(number) else return true
  (rulebook, sent) = (round.plan.rulebook, a.saved_cases(number, user.id))
  (in_a, in_b) = (a.saved_faults(number), b.saved_faults(number))
  every at, case in sent {
    in_a.count(fault => case.catches(rulebook, fault))
        == in_b.count(fault => case.catches(rulebook, fault))
      and feedback.fresh_count(rulebook, in_a, sent[..at], case)
        == feedback.fresh_count(rulebook, in_b, sent[..at], case)
  }
}

// ## Queries

type Outcome<T, E> = replied(T) | refused(E)

fn outcome<T, E>(call: fn() -> T fails E) -> Outcome<T, E> {
  :replied(call() catch refusal { return :refused(refusal) })
}

pub fn account_me(a: State, b: State, user: User) -> ProofOnly<Bool> fails nothing {
  claim result

  from_a = outcome(() => account.me(user, a))
  from_b = outcome(() => account.me(user, b))
  proof_only(if look_alike(a, b, user) { identical(from_a, from_b) })
}

pub fn account_who_may_join(a: State, b: State, user: User) -> ProofOnly<Bool> fails nothing {
  claim result

  from_a = outcome(() => account.who_may_join(a))
  from_b = outcome(() => account.who_may_join(b))
  proof_only(if look_alike(a, b, user) { identical(from_a, from_b) })
}

// This one covers the faults and the cases. access.tests tries it with other hosts' drafts.
pub fn drafts_mine(a: State, b: State, user: User) -> ProofOnly<Bool> fails nothing {
  claim result

  from_a = outcome(() => drafts.mine(user, a))
  from_b = outcome(() => drafts.mine(user, b))
  proof_only(
    if look_alike(a, b, user) and identical(a.drafts, b.drafts) { identical(from_a, from_b) }
  )
}

pub fn drafts_one(a: State, b: State, user: User, id: Text) -> ProofOnly<Bool> fails nothing {
  claim result

  from_a = outcome(() => drafts.one(user, a, id))
  from_b = outcome(() => drafts.one(user, b, id))
  proof_only(if look_alike(a, b, user) { identical(from_a, from_b) })
}

pub fn drafts_review(a: State, b: State, user: User, id: Text) -> ProofOnly<Bool> fails nothing {
  claim result

  from_a = outcome(() => drafts.review(user, a, id))
  from_b = outcome(() => drafts.review(user, b, id))
  proof_only(if look_alike(a, b, user) { identical(from_a, from_b) })
}

pub fn cases_mine(a: State, b: State, user: User, now: Now, number: Int) -> ProofOnly<Bool>
    fails nothing {
  claim result

  from_a = outcome(() => cases.mine(user, a, now, number))
  from_b = outcome(() => cases.mine(user, b, now, number))
  proof_only(if look_alike(a, b, user) { identical(from_a, from_b) })
}

pub fn rounds_one(a: State, b: State, user: User, now: Now, number: Int) -> ProofOnly<Bool>
    fails nothing {
  claim result

  proof same_testers(a, b, user, number)
  from_a = outcome(() => rounds.one(user, a, now, number))
  from_b = outcome(() => rounds.one(user, b, now, number))
  proof_only(if look_alike(a, b, user) { identical(from_a, from_b) })
}

pub fn rounds_current(a: State, b: State, user: User, now: Now) -> ProofOnly<Bool> fails nothing {
  claim result

  from_a = outcome(() => rounds.current(user, a, now))
  from_b = outcome(() => rounds.current(user, b, now))
  if from_a is :replied(in_a) and from_b is :replied(in_b) {
    prove every at in 0..in_a.size {
      if look_alike(a, b, user) { identical(in_a[at], in_b[at]) }
    } by {
      same_testers(a, b, user, in_a[at].number)
    }
  }

  proof_only(if look_alike(a, b, user) { identical(from_a, from_b) })
}

pub fn report_of_round(a: State, b: State, user: User, number: Int) -> ProofOnly<Bool>
    fails nothing {
  claim result

  proof same_testers(a, b, user, number)
  from_a = outcome(() => report.of_round(user, a, number))
  from_b = outcome(() => report.of_round(user, b, number))
  proof_only(if look_alike(a, b, user) { identical(from_a, from_b) })
}

// The query only fetches the accounts and the data, and passes them to this function.
pub fn handover_candidates(
  a: State,
  b: State,
  user: User,
  everyone: [Member],
  number: Int,
) -> ProofOnly<Bool> fails nothing {
  claim result

  prove if look_alike(a, b, user) {
    identical(
      handover.fit_ids(everyone, a, user, number),
      handover.fit_ids(everyone, b, user, number),
    )
  }

  from_a = outcome(() => handover.candidates_among(everyone, a, user, number))
  from_b = outcome(() => handover.candidates_among(everyone, b, user, number))
  proof_only(if look_alike(a, b, user) { identical(from_a, from_b) })
}

pub fn history_past_rounds(a: State, b: State, user: User) -> ProofOnly<Bool> fails nothing {
  claim result

  from_a = outcome(() => history.past_rounds(user, a))
  from_b = outcome(() => history.past_rounds(user, b))
  proof_only(if look_alike(a, b, user) { identical(from_a, from_b) })
}

pub fn history_leaderboard(a: State, b: State, user: User) -> ProofOnly<Bool> fails nothing {
  claim result

  from_a = outcome(() => history.leaderboard(user, a))
  from_b = outcome(() => history.leaderboard(user, b))
  proof_only(if look_alike(a, b, user) { identical(from_a, from_b) })
}

proof fn same_testers(a: State, b: State, user: User, number: Int) {
  claim if look_alike(a, b, user) {
    identical(a.saved_tester_ids(number), b.saved_tester_ids(number))
  }

  if look_alike(a, b, user) {
    same_members_sorted(
      a.saved_tester_ids(number),
      b.saved_tester_ids(number),
      (first, second) => first < second,
    )
  }
}

// ## Mutations

// A refusal costs nothing, so it mustn't tell anything. A verdict tells only that case's counts.
pub fn cases_send(
  edit a: State,
  edit b: State,
  user: User,
  edit tx: Tx,
  number: Int,
  values: Values,
  expected: Answer,
) -> ProofOnly<Bool> fails nothing {
  claim result

  spec were_alike = look_alike(a, b, user)
  from_a = outcome(() => cases.send(user, edit a, edit tx, number, values, expected))
  from_b = outcome(() => cases.send(user, edit b, edit tx, number, values, expected))
  is_refused = from_a is :refused(_) or from_b is :refused(_)
  proof_only(
    if were_alike and (is_refused or give_same_counts(a, b, number, user)) {
      identical(from_a, from_b)
    }
  )
}

pub fn rounds_close(
  edit a: State,
  edit b: State,
  user: User,
  edit tx: Tx,
  number: Int,
) -> ProofOnly<Bool> fails nothing {
  claim result

  spec were_alike = look_alike(a, b, user)
  from_a = outcome(() => rounds.close(user, edit a, edit tx, number))
  from_b = outcome(() => rounds.close(user, edit b, edit tx, number))
  proof_only(if were_alike { identical(from_a, from_b) })
}

pub fn handover_hand_over(
  edit a: State,
  edit b: State,
  user: User,
  edit tx: Tx,
  number: Int,
  to: Text,
) -> ProofOnly<Bool> fails nothing {
  claim result

  spec were_alike = look_alike(a, b, user)
  from_a = outcome(() => handover.hand_over(user, edit a, edit tx, number, to))
  from_b = outcome(() => handover.hand_over(user, edit b, edit tx, number, to))
  proof_only(if were_alike { identical(from_a, from_b) })
}

// Whichever case a tester sends, nothing of it is saved where someone else could see it.
pub fn sending_leaves_no_trace(
  edit a: State,
  edit b: State,
  user: User,
  tester: User,
  edit tx: Tx,
  number: Int,
  first: Case,
  second: Case,
) -> ProofOnly<Bool> fails nothing {
  claim result

  spec is_outsider =
    look_alike(a, b, user) and user.id != tester.id and not is_revealed(a, number, user)
  _ = cases.send(tester, edit a, edit tx, number, first.values, first.expected) catch _ {
    return proof_only(true)
  }

  _ = cases.send(tester, edit b, edit tx, number, second.values, second.expected) catch _ {
    return proof_only(true)
  }

  proof_only(if is_outsider { look_alike(a, b, user) })
}

// Until someone has spent a case in a round, any faults at all look alike to them.
pub fn faults_begin_hidden(
  edit db: State,
  user: User,
  number: Int,
  other_faults: Private<List<Fault>>,
) -> ProofOnly<Bool> fails nothing {
  claim result

  spec before = db
  db.faults.put(number, other_faults)
  proof_only(
    if not is_revealed(db, number, user) and db.saved_cases(number, user.id).is_empty() {
      look_alike(before, db, user)
    }
  )
}
