// A host's plans for rounds that haven't opened yet.
import calls { Edit, Seen }
import server/backend { Tx, User }
import server/private_rows { Private }
import ../share/plan { Plan }
import ../share/problems { problems }
import ../share/sheet { Sheet }
import ../share/templates { Template }
import ./access
import ./planting
import ./state { State }
import ./suite

pub data SavedDraft { key id: Text, plan: Plan }

// A draft can be opened if it has no problems. Until its rulebook has none, `possible_faults` is 0,
// and `suite_size` is none. That's the size of the short suite for all those faults.
pub data Review { problems: List<Text>, possible_faults: Int, suite_size: Int? = none }

// Gives the newest first.
export query mine(user: User, db: State) -> List<SavedDraft> {
  access.check_may_host(user)
  keys = db.drafts.all().under(user.id).reversed().keys()
  keys.map(((_, id)) => SavedDraft { id, plan: access.draft(db, user, id) })
}

export query one(user: User, db: State, id: Text) -> SavedDraft {
  SavedDraft { id, plan: access.draft(db, user, id) }
}

export query review(user: User, db: State, id: Text) -> Review {
  plan = access.draft(db, user, id)
  found = review_plan(plan)
  if found.possible_faults == 0 { return found }

  cases = suite.short_suite(plan.rulebook, planting.all_faults(plan.rulebook))
  Review { ..found, suite_size: cases.size }
}

// This leaves out the suite, which opening a round has no need of.
pub fn review_plan(plan: Plan) -> Review {
  var found = problems(plan.rulebook)
  if not found.is_empty() { return Review { problems: found, possible_faults: 0 } }

  possible_faults = planting.all_faults(plan.rulebook).size
  if possible_faults < plan.fault_count {
    room = possible_faults.with_noun("different bug", "different bugs")
    found.push("This rulebook only has room for {room}. Plant fewer, or add conditions.")
  }

  Review { problems: found, possible_faults }
}

// Returns the new draft's id.
export mutation create(user: User, edit db: State, edit tx: Tx, template: Template) -> Text {
  access.check_may_host(user)
  id = tx.new_id()
  db.drafts.insert((user.id, id), Private(user.id, template.plan()))
  id
}

// allow(mass-assignment): a draft's author decides every part of its plan.
export mutation save(user: User, edit db: State, id: Text, change: Edit<Sheet>) -> Sheet {
  plan = change.over(Sheet.of(access.draft(db, user, id))).plan()
  db.drafts.put((user.id, id), Private(user.id, plan))
  Sheet.of(plan)
}

// allow(mass-assignment): the plan that was seen is only compared.
export mutation delete(user: User, edit db: State, seen: Seen<SavedDraft>) {
  _ = take_out(edit db, user, seen)
}

// Removes a draft and returns its plan, unless it has changed since the user saw it.
pub fn take_out(edit db: State, user: User, seen: Seen<SavedDraft>) -> Plan {
  id = seen.value.id
  plan = access.draft(db, user, id)
  seen.check_unchanged(SavedDraft { id, plan })
  db.drafts.remove((user.id, id))
  plan
}
