// Opening and closing rounds, and what everyone may see of them.
import calls { Seen }
import server/backend { After, Now, Tx, User }
import server/private_rows { Private }
import ../share/plan { Plan }
import ./access
import ./account
import ./drafts { SavedDraft }
import ./planting
import ./roles { Role }
import ./round { Closing, Round, Stage }
import ./scoring { Ties }
import ./state { State }

// `ends_at` is when its last day ends, or once it's closed, when that was done. `opened_by` is none
// if its host opened it.
pub data Summary {
  key number: Int,
  plan: Plan,
  ties: Ties,
  host: Text,
  opened_by: Text?,
  is_mine: Bool,
  may_play: Bool,
  may_close: Bool,
  may_hand_over: Bool,
  testers: List<Text>,
  stage: Stage,
  day: Int,
  ends_at: Moment,
  closed_early_on: Int?,
  void_notice: VoidNotice?,
  may_void_or_restore: Bool,
}

pub data VoidNotice { admin: Text, reason: Text }

export query one(user: User, db: State, now: Now, number: Int) -> Summary {
  summarize(db, user, now, number, access.find_round(db, number))
}

// Gives the rounds that haven't been closed, newest first.
export query current(user: User, db: State, now: Now) -> List<Summary> {
  rows = db.rounds.all_with_key(it => it.is_closed, false).reversed().to_list()
  rows.map(((number, round)) => summarize(db, user, now, number, round))
}

fn summarize(db: State, user: User, now: Moment, number: Int, round: Round) -> Summary {
  claim identical(result.testers[..], sorted_names(db, db.saved_tester_ids(number)))

  Summary {
    number,
    plan: round.plan,
    ties: round.ties,
    host: account.name_of(db, round.host_id),
    opened_by: if round.opener_id() == round.host_id {
      none
    } else {
      account.name_of(db, round.opener_id())
    },
    is_mine: access.is_host_of(user, round),
    may_play: access.may_play(user, round),
    may_close: access.may_close(user, round, now),
    may_hand_over: access.may_hand_over(user, round),
    testers: access.tester_ids(db, number).map(id => account.name_of(db, id)).sorted(),
    stage: round.stage_at(now),
    day: round.day_at(now),
    ends_at: round.closing?.at else round.end_of_day(round.plan.days),
    closed_early_on: round.closed_early_on(),
    void_notice: db.voidings.get(number).map(voiding => {
      VoidNotice { admin: account.name_of(db, voiding.admin_id), reason: voiding.reason }
    }),
    may_void_or_restore: access.may_void_or_restore(user, round),
  }
}

spec fn sorted_names(db: State, ids: [Text]) -> [Text] {
  ids.map(id => account.shown_name(db, id)).sorted()
}

// Turns a draft into a round, and returns its number. A transaction can't draw a random number, so
// this draws the seed, and Opening's `save` is the transaction.
// allow(mass-assignment): the plan that was seen is only compared.
export mutation open(_user: User, seen: Seen<SavedDraft>) -> After<Opening, Int> {
  // With `save`'s claim, this says that all 64 random bits reach the planting.
  claim succeeds and any Random.bytes(_) returned drawn { result.value.seed == drawn.load_le64(0) }

  After(Opening { seen, seed: Random.bytes(8).load_le64(0) })
}

data Opening { seen: Seen<SavedDraft>, seed: u64 }

Opening is backend.Change {
  fn save(self, user: User, edit db: State, edit tx: Tx) -> Int {
    claim if succeeds {
      db.rounds.row(result) is some(opened)
        and db.saved_faults(result)
          == planting.plant(opened.plan.rulebook, opened.plan.fault_count, @seed)
    }

    // Nothing that others can read is made from the seed.
    claim if succeeds {
      result == (old db).rounds.size() + 1
        and db.rounds.row(result) == Round {
          host_id: user.id,
          plan: @seen.value.plan,
          opened_at: old tx.now,
          ties: :fewer_cases,
        }
        and identical(db.names, (old db).names)
    }

    plan = drafts.take_out(edit db, user, @seen)
    if drafts.review_plan(plan).problems.first() is some(problem) { fail calls.invalid(problem) }

    number = db.rounds.size() + 1  // Rounds are never removed.
    faults = planting.plant(plan.rulebook, plan.fault_count, @seed)
    db.faults.insert(number, Private(user.id, faults))
    db.rounds.insert(number, Round {
      host_id: user.id,
      plan,
      opened_at: tx.now,
      ties: :fewer_cases,
    })

    number
  }
}

export mutation close(user: User, edit db: State, edit tx: Tx, number: Int) {
  claim succeeds
    == ((old db).rounds.row(number) is some(asked)
      and asked.closing is none
      and (asked.host_id == user.id
        or (user.role >= Role.admin.rank() and asked.stage_at(old tx.now) == :ended)))

  claim if succeeds {
    db.rounds.row(number) is some(closed) and closed.closing is not none
  }

  round = access.round_to_close(db, user, number, tx.now)

  // An admin can't read the faults and cases until the round is closed, so it's scored after that.
  db.rounds.put(number, Round { ..round, closing: Closing { at: tx.now, scores: [] } })
  scores = access.whole_contest(db, user, number).scores()
  db.rounds.put(number, Round { ..round, closing: Closing { at: tx.now, scores } })
}
