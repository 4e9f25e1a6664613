// The conditions that `State.rules` enforces, in its order. Each compares the saved data before and
// after a change.
part of state

// ## Accounts

fn only_own_name(before: State, after: State, tx: Tx) -> Bool {
  tx.role >= Role.admin.rank()
    or after.names.all_changes(before.names, (id, _, _) => id == tx.user_id)
}

fn new_names_differ(before: State, after: State) -> Bool {
  after.names.all_new_values(before.names, name => copy name, name => after.count_named(name) == 1)
}

fn joining_set_by_admin(before: State, after: State, tx: Tx) -> Bool {
  tx.role >= Role.admin.rank() or after.joining == before.joining
}

// Each account gets its name in the change that adds it.
fn joins_while_open(before: State, after: State, tx: Tx) -> Bool {
  tx.role >= Role.admin.rank()
    or before.joining == :open
    or after.names.all_changes(before.names, (_, old_name, _) => old_name is not none)
}

// ## Drafts

fn only_own_drafts(before: State, after: State, tx: Tx) -> Bool {
  after.drafts.all_changes(before.drafts, (key, _, draft) => {
    key.0 == tx.user_id and (draft is none or draft?.owner == tx.user_id)
  })
}

// ## Opening and closing a round

fn opened_by_host(before: State, after: State, tx: Tx) -> Bool {
  after.rounds.all_changes(before.rounds, (_, old_round, new_round) => {
    if old_round is not none { return true }
    round = new_round else return true
    round.host_id == tx.user_id and round.former_host_ids.is_empty() and tx.role >= Role.host.rank()
  })
}

fn only_closes_or_changes_hands(before: State, after: State) -> Bool {
  after.rounds.all_changes(before.rounds, (_, old_round, new_round) => {
    was = old_round else return true
    now = new_round else return false
    was == Round { ..now, closing: none }
      or was == Round { ..now, host_id: was.host_id, former_host_ids: was.former_host_ids }
  })
}

// An admin has to wait until its days are up. This looks at every change to a round, and the other
// rules leave closing as the only one that an admin can make.
fn closed_by_host_or_admin(before: State, after: State, tx: Tx) -> Bool {
  after.rounds.all_old_rows(before.rounds, round => {
    round.host_id == tx.user_id
      or (tx.role >= Role.admin.rank() and round.stage_at(tx.now) == :ended)
  })
}

// ## Handing a round over

// Unlike closing, this is never for an admin to do.
fn handed_over_by_host(before: State, after: State, tx: Tx) -> Bool {
  after.rounds.all_changes(before.rounds, (_, old_round, new_round) => {
    (some(was), some(now)) = (old_round, new_round) else return true
    (now.host_id == was.host_id and now.former_host_ids == was.former_host_ids)
      or (was.host_id == tx.user_id and was.closing is none)
  })
}

fn hosts_are_remembered(before: State, after: State) -> Bool {
  after.rounds.all_changes(before.rounds, (_, old_round, new_round) => {
    (some(was), some(now)) = (old_round, new_round) else return true
    now.opener_id() == was.opener_id()
      and now.was_ever_hosted_by(was.host_id)
      and was.former_host_ids.all(id => now.was_ever_hosted_by(id))
  })
}

fn testers_do_not_take_over(before: State, after: State) -> Bool {
  after.rounds.all_changes(before.rounds, (number, old_round, new_round) => {
    (some(was), some(now)) = (old_round, new_round) else return true
    now.host_id == was.host_id or not after.entries.has((number, now.host_id))
  })
}

// ## Voiding a round

// The notice has to name the admin who made the change.
fn voided_by_admin(before: State, after: State, tx: Tx) -> Bool {
  after.voidings.all_changes(before.voidings, (_, _, voiding) => {
    tx.role >= Role.admin.rank() and (voiding is none or voiding?.admin_id == tx.user_id)
  })
}

fn void_once_closed(before: State, after: State) -> Bool {
  after.voidings.all_changes(before.voidings, (number, _, voiding) => {
    voiding is none or before.rounds.get(number)?.closing is not none
  })
}

// ## Faults

fn faults_are_fixed(before: State, after: State) -> Bool {
  after.faults.all_changes(before.faults, (number, _, _) => not before.rounds.has(number))
}

fn faults_are_real(before: State, after: State) -> Bool {
  after.faults.all_changes(before.faults, (number, _, row) => {
    stored = row else return true
    round = after.rounds.get(number) else return false
    inside(stored).all(fault => fault.is_real(round.plan.rulebook))
  })
}

fn faults_are_all_there(before: State, after: State) -> Bool {
  after.rounds.all_changes(before.rounds, (number, old_round, new_round) => {
    if old_round is not none { return true }
    stored = after.faults.get(number) else return false
    inside(stored).size == new_round?.plan.fault_count
  })
}

// ## Cases

// A change adds one case to the end of the user's own, and leaves the earlier ones as they were.
fn cases_are_added(before: State, after: State, tx: Tx) -> Bool {
  after.entries.all_changes(before.entries, (key, old_row, new_row) => {
    stored = new_row else return false
    cases = inside(stored)
    earlier: List<Case> = if old_row is some(row) { inside(row) } else { [] }
    key.1 == tx.user_id
      and stored.owner == tx.user_id
      and cases.size == earlier.size + 1
      and cases[..earlier.size] == earlier
  })
}

fn hosts_sit_out(before: State, after: State) -> Bool {
  after.entries.all_changes(before.entries, (key, _, _) => {
    round = after.rounds.get(key.0) else return true
    round.host_id != key.1 and not round.former_host_ids.has(key.1)
  })
}

// The round is open, the newest case is dated today, and today doesn't have too many.
fn within_limit(before: State, after: State, tx: Tx) -> Bool {
  after.entries.all_changes(before.entries, (key, _, row) => {
    stored = row else return true
    round = before.rounds.get(key.0) else return false
    cases = inside(stored)
    round.stage_at(tx.now) == :open
      and cases.last()?.day == round.day_at(tx.now)
      and cases.count(case => case.day == round.day_at(tx.now)) <= round.plan.cases_per_day
  })
}

// ## Only proved

// A round is closed with the scores that its saved cases earn against its saved faults.
spec fn scores_are_earned(before: State, after: State) -> Bool {
  every number: Int {
    if before.rounds.row(number)?.closing is none
        and after.rounds.row(number)?.closing is some(closing) {
      any contest: Contest {
        after.has_contest(number, contest) and contest.are_fair(closing.scores)
      }
    }
  }
}

spec fn faults_are_different_slips(before: State, after: State) -> Bool {
  every number: Int {
    if before.rounds.row(number) is none and after.rounds.row(number) is some(round) {
      faults = after.saved_faults(number)
      planting.are_all_different(round.plan.rulebook, faults)
        and every fault in faults { planting.has_one_slip(round.plan.rulebook, fault) }
    }
  }
}

// ## Reading a private row

// Claims may use this. Of the code that runs, main.stet lets only `State.rules` reach it.
fn inside<T>(stored: Private<T>) -> read T {
  from stored

  stored.read(private_rows.read_as(stored.owner)) else panic("its owner can read it")
}
