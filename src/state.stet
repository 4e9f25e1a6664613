// What the server saves, and the rules that it follows. Rows are held in memory, and each change is
// synced to a log on disk before the reply is sent.
part state_rules

import server/members
import server/private_rows { Private }
import server/saved_state { Tx }
import server/store
import ../share/fault { Case, Fault }
import ../share/joining { Joining }
import ../share/plan { Plan }
import ../share/spelling
import ./planting
import ./roles { Role }
import ./round { Round }
import ./scoring { Contest }

// A form shows the message that follows each `where`.
pub type UserName = Text
  where not it.is_blank() and it.char_count() <= 100, "Enter a name of up to 100 characters."

pub data NameIndexes { spelling: store.Index<Text> }

// This isn't unique, since accounts from before names had to differ may share one.
pub NameIndexes is store.Indexes<Text, UserName> {
  fn add_keys(edit self, _id: Text, name: UserName) { @spelling.add(spelling.key(name)) }
}

pub type Reason = Text
  where not it.is_blank() and it.char_count() <= 200, "Enter a reason of up to 200 characters."

pub data Voiding { admin_id: Text, reason: Reason }

pub data RoundIndexes { is_closed: store.Index<Bool> }

pub RoundIndexes is store.Indexes<Int, Round> {
  fn add_keys(edit self, _number: Int, round: Round) { @is_closed.add(round.closing is not none) }
}

pub type State {
  // By user id. Show these to others, and not email addresses.
  pub names: store.Table<Text, UserName, store.InMemory, NameIndexes> = store.Table(),
  pub drafts: store.Table<(Text, Text), Private<Plan>> = store.Table(),  // by author and id

  // Both of these are by the round's number. Its faults are saved under whoever opened it.
  pub rounds: store.Table<Int, Round, store.InMemory, RoundIndexes> = store.Table(),
  pub faults: store.Table<Int, Private<List<Fault>>> = store.Table(),

  // Each tester's cases, by the round's number and their id.
  pub entries: store.Table<(Int, Text), Private<List<Case>>> = store.Table(),

  // The void rounds, by number. This is kept apart so that a closed round never has to change.
  pub voidings: store.Table<Int, Voiding> = store.Table(),

  pub joining: Joining = :open,
}

pub State is store.Tables

// How many accounts have a name that reads the same as this one.
pub fn State.count_named(self, name: Str) -> Int {
  @names.count_by(it => it.spelling, spelling.key(name))
}

pub const database = saved_state.Database<State>.new()

// Users sign in with an email address that they've shown is theirs. Their session is in a cookie.
pub const store_options: saved_state.Options = saved_state.Options {
  members: members.Options {
    token_transport: :cookie,
    names: :confirmed_emails,
    // So that an admin who leaves can be removed by another. Any admin can then demote or disable
    // the rest.
    top_role: Role.admin.rank(),
  },
}

pub State is saved_state.Stored {
  keeps_members = true
  keeps_jobs = true
  staff_role = Role.admin.rank()  // The lowest rank for an export that takes `Staff`.

  // This runs after every change, and if a rule is broken, nothing is saved. Each `proved require`
  // has the prover show that no change can break its rules. state.tests breaks those that run.
  fn rules(before: State, after: State, edit tx: Tx) {
    // A new table won't compile until it's listed here, so that it isn't left without rules.
    State { names: _, drafts: _, rounds: _, faults: _, entries: _, voidings: _, joining: _ } = after

    // ## Accounts

    tx.guard_rule("only an admin can set someone else's name", only_own_name(before, after, tx))

    kept_new_names_differ =
      tx.keeps_rule("a new name is like no other", new_names_differ(before, after))
    proved require kept_new_names_differ

    kept_joining_set_by_admin =
      tx.keeps_rule("only an admin changes who may join", joining_set_by_admin(before, after, tx))
    proved require kept_joining_set_by_admin

    tx.guard_rule("nobody joins a site that's by invitation", joins_while_open(before, after, tx))

    // ## Drafts

    kept_only_own_drafts =
      tx.keeps_rule("only its author edits a draft", only_own_drafts(before, after, tx))
    proved require kept_only_own_drafts

    // ## Opening and closing a round

    kept_opened_by_host =
      tx.keeps_rule("only a host opens a round", opened_by_host(before, after, tx))
    proved require kept_opened_by_host

    kept_only_closes_or_changes_hands = tx.keeps_rule(
      "a round only closes or changes hands",
      only_closes_or_changes_hands(before, after),
    )
    proved require kept_only_closes_or_changes_hands

    kept_closed_by_host_or_admin = tx.keeps_rule(
      "a round is closed by its host, or by an admin once its days are up",
      closed_by_host_or_admin(before, after, tx),
    )
    proved require kept_closed_by_host_or_admin

    // ## Handing a round over

    kept_handed_over_by_host =
      tx.keeps_rule("only its host hands a round over", handed_over_by_host(before, after, tx))
    proved require kept_handed_over_by_host

    kept_hosts_are_remembered =
      tx.keeps_rule("a round remembers its hosts", hosts_are_remembered(before, after))
    proved require kept_hosts_are_remembered

    kept_testers_do_not_take_over =
      tx.keeps_rule("nobody takes over a round they play", testers_do_not_take_over(before, after))
    proved require kept_testers_do_not_take_over

    // ## Voiding a round

    kept_voided_by_admin =
      tx.keeps_rule("only an admin voids or restores a round", voided_by_admin(before, after, tx))
    proved require kept_voided_by_admin

    kept_void_once_closed =
      tx.keeps_rule("only a closed round is voided", void_once_closed(before, after))
    proved require kept_void_once_closed

    // ## Faults

    kept_faults_are_fixed =
      tx.keeps_rule("a round's faults never change", faults_are_fixed(before, after))
    proved require kept_faults_are_fixed

    kept_faults_are_real =
      tx.keeps_rule("every copy differs on some input", faults_are_real(before, after))
    proved require kept_faults_are_real

    tx.guard_rule(
      "a round has as many faults as its plan says",
      faults_are_all_there(before, after),
    )

    // ## Cases

    kept_cases_are_added =
      tx.keeps_rule("testers only add their own cases", cases_are_added(before, after, tx))
    proved require kept_cases_are_added

    kept_hosts_sit_out = tx.keeps_rule("nobody plays their own round", hosts_sit_out(before, after))
    proved require kept_hosts_sit_out

    kept_within_limit =
      tx.keeps_rule("cases keep to the day's limit", within_limit(before, after, tx))
    proved require kept_within_limit

    // ## Only proved

    // Checking these would do the scoring and the planting again.
    if not tx.skips_proof {
      proved require scores_are_earned(before, after)
      proved require faults_are_different_slips(before, after)
    }
  }
}

// ## What's in the private rows, for claims

pub spec fn State.saved_faults(self, number: Int) -> List<Fault> {
  if @faults.row(number) is some(stored) { inside(stored) } else { [] }
}

pub spec fn State.saved_cases(self, number: Int, tester_id: Str) -> List<Case> {
  if @entries.row((number, tester_id)) is some(stored) { inside(stored) } else { [] }
}

pub spec fn State.saved_tester_ids(self, number: Int) -> [Text] {
  opaque

  claim every id: Text { result.has(id) == (@entries.row((number, id)) is not none) }
  claim result.strictly_sorted((a, b) => a < b)

  @entries.entries().filter(((key, _)) => key.0 == number).map(((key, _)) => key.1)
}

// Whether `contest` is all of that round: its faults, and each tester once, with all their cases.
pub spec fn State.has_contest(self, number: Int, contest: Contest) -> Bool {
  entries = contest.entries
  @rounds.row(number) is some(round)
    and contest.rulebook == round.plan.rulebook
    and contest.ties == round.ties
    and contest.faults == @saved_faults(number)
    and (every entry in entries { entry.cases == @saved_cases(number, entry.tester_id) })
    and (every id: Text {
      (@entries.row((number, id)) is not none) == any entry in entries { entry.tester_id == id }
    })
    and entries.all_distinct(entry => entry.tester_id)
}
