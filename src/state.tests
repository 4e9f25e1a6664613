// These tests break each rule in `State.rules` on purpose. The mutations never do, so nothing else
// would notice if a rule were weakened or removed.
import ../share/samples { tiny_case, tiny_plan, tiny_rulebook }
import ../share/templates { Template }
import ./planting { plant }
import ./round { Closing }
import ./scoring { Score }

// Hal has a draft, and hosts round 1, in which Bo has sent all three of the first day's cases.
// Hue opened round 7, and it has gone to Ida and then to Hal. Rounds 8 and 9 are closed, and 8 is
// void. Two old accounts are both called Di.
fn sample_state() -> State {
  var sample = State {}
  for id in ["di", "other di"] { sample.names.put(id, "Di") }
  sample.drafts.insert(("hal", "1"), Private("hal", Template.blank.plan()))
  for number in [1, 8, 9] { force_round(edit sample, number, "hal", one_fault()) }
  force_cases(edit sample, 1, "bo", [1, 1, 1])
  force_round(edit sample, 7, "hue", one_fault())
  force_hosts(edit sample, 7, ["hue", "ida"], "hal")
  for number in [8, 9] { force_close(edit sample, number, []) }
  force_void(edit sample, 8, "ivy")
  sample
}

fn one_fault() -> Fault { copy plant(tiny_rulebook(), 1, 1)[0] }

fn force_round(edit db: State, number: Int, host_id: Str, fault: Fault) {
  faults: List<Fault> = [fault]
  plan = Plan { ..tiny_plan(), fault_count: 1 }
  db.rounds.put(number, Round { host_id, plan, opened_at: Moment.epoch() })
  db.faults.put(number, Private(host_id, faults))
}

fn force_close(edit db: State, number: Int, scores: List<Score>) {
  _ = db.rounds.update(number, round => { round.closing = Closing { at: Moment.epoch(), scores } })
}

fn force_hosts(edit db: State, number: Int, former_ids: List<Text>, host_id: Str) {
  _ = db.rounds.update(number, round => {
    round.former_host_ids = former_ids
    round.host_id = host_id
  })
}

fn force_void(edit db: State, number: Int, admin_id: Str) {
  db.voidings.put(number, Voiding { admin_id, reason: "Rigged" })
}

// Replaces a tester's cases with one for each of these days.
fn force_cases(edit db: State, number: Int, tester_id: Str, days: [Int], weight: Int = 1) {
  cases = days.map(day => tiny_case(weight, 1, "Small", day))
  db.entries.put((number, tester_id), Private(tester_id, cases))
}

// Returns whether the rules let `user_id` make this edit to the sample.
fn is_allowed(
  user_id: Str,
  role: Role = :tester,
  day: Int = 1,
  joining: Joining = :open,
  make_edit: fn(edit State),
) -> Bool {
  before = State { ..sample_state(), joining }
  now = Moment.epoch() + 24h * (day - 1)
  var after = copy before, tx = saved_state.fake_tx(user_id, now, role.rank())
  make_edit(edit after)
  saved_state.run_rules(before, after, edit tx)
  tx.broken_rule is none
}

// ## Accounts

test "only an admin can set someone else's name" {
  expect is_allowed("ann", db => db.names.put("ann", "Ann"))
  expect not is_allowed("bo", each(Role.tester, Role.host), db => db.names.put("ann", "Ann"))
  expect is_allowed("bo", :admin, db => db.names.put("ann", "Ann"))
}

test "no change makes two names alike, though two that were may stay so" {
  expect not is_allowed("ann", :admin, db => db.names.put("ann", each("Di", " dI")))
  expect not is_allowed("ann", :admin, db => {
    for id in ["ann", "bo"] { db.names.put(id, "Ann") }
  })

  expect is_allowed("di", db => db.names.put("di", each("Di", "Diana")))
}

test "only an admin changes who may join" {
  expect is_allowed("ivy", :admin, db => { db.joining = :by_invitation })
  expect not is_allowed("hal", each(Role.tester, Role.host), db => { db.joining = :by_invitation })
  expect not is_allowed("hal", :host, joining: :by_invitation, db => { db.joining = :open })
}

test "by invitation only, it takes an admin to add an account" {
  expect not is_allowed("ann", joining: :by_invitation, db => db.names.put("ann", "Ann"))
  expect is_allowed("ivy", :admin, joining: :by_invitation, db => db.names.put("ann", "Ann"))
  expect is_allowed("di", joining: :by_invitation, db => db.names.put("di", "Diana"))
}

// ## Drafts

test "only its author can change a draft" {
  key: (Text, Text) = ("hal", "1")
  plan = Template.cinema.plan()
  expect is_allowed("hal", :host, db => db.drafts.put(key, Private("hal", plan)))
  expect not is_allowed("hal", :host, db => db.drafts.put(key, Private("bo", plan)))
  expect not is_allowed("bo", :admin, db => db.drafts.put(key, Private(each("hal", "bo"), plan)))
  expect not is_allowed("bo", :admin, db => db.drafts.remove(key))
}

// ## Opening and closing a round

test "only a host opens a round, in their own name" {
  expect is_allowed("ivy", :host, db => force_round(edit db, 2, "ivy", one_fault()))
  expect not is_allowed("ivy", :host, db => force_round(edit db, 2, "hal", one_fault()))
  expect not is_allowed("ann", db => force_round(edit db, 2, "ann", one_fault()))
  expect not is_allowed("ivy", :host, db => {
    force_round(edit db, 2, "ivy", one_fault())
    force_hosts(edit db, 2, ["hal"], "ivy")
  })
}

test "an open round's plan and faults never change" {
  expect not is_allowed("hal", :admin, db => {
    _ = db.rounds.update(1, it => { it.plan.days = 9 })
  })

  expect not is_allowed("hal", :admin, db => db.rounds.remove(1))
  expect not is_allowed("hal", :admin, db => db.faults.remove(1))
  expect not is_allowed(
    "hal",
    :admin,
    db => db.faults.put(1, Private("hal", plant(tiny_rulebook(), 2, 1))),
  )
}

test "a closed round isn't scored again or reopened" {
  score = Score { tester_id: "bo", caught: 1, points: 10 }
  expect not is_allowed("hal", :admin, db => force_close(edit db, 9, [score]))
  expect not is_allowed("hal", :admin, db => force_round(edit db, 9, "hal", one_fault()))
}

test "a round is closed by its host, or by an admin once its days are up" {
  expect is_allowed("hal", db => force_close(edit db, 1, []))
  expect is_allowed("ivy", :admin, day: 8, db => force_close(edit db, 1, []))
  expect not is_allowed("ivy", :admin, day: 7, db => force_close(edit db, 1, []))
  expect not is_allowed("ivy", :host, day: 8, db => force_close(edit db, 1, []))
}

// ## Handing a round over

test "only its current host hands a round over, and only before it closes" {
  day = each(1, 8)
  expect is_allowed("hal", day: day, db => force_hosts(edit db, 1, ["hal"], "ivy"))
  expect not is_allowed("ivy", :admin, day: day, db => force_hosts(edit db, 1, ["hal"], "ivy"))
  expect not is_allowed("hue", :host, db => force_hosts(edit db, 7, ["hue", "ida", "hal"], "hue"))
  expect not is_allowed("hal", :admin, db => force_hosts(edit db, 9, ["hal"], "ivy"))
}

test "handing a round over changes nothing else of it" {
  part = each("days", "start", "ties", "closing")
  expect not is_allowed("hal", :host, db => {
    force_hosts(edit db, 1, ["hal"], "ivy")
    _ = db.rounds.update(1, round => match part {
      "days" => round.plan.days = 9
      "start" => round.opened_at = Moment.epoch() + 1h
      "ties" => round.ties = :fewer_cases
      else => round.closing = Closing { at: Moment.epoch(), scores: [] }
    })
  })
}

test "a round never forgets who opened it, or who has hosted it" {
  expect is_allowed("hal", db => force_hosts(edit db, 7, ["hue", "ida", "hal"], each("ivy", "hue")))
  expect not is_allowed("hal", db => force_hosts(edit db, 7, ["ida", "hue", "hal"], "ivy"))
  expect not is_allowed("hal", db => force_hosts(edit db, 7, ["hue", each("ida", "hal")], "ivy"))
}

test "a round isn't handed to someone who has played in it" {
  expect not is_allowed("hal", :host, db => force_hosts(edit db, 1, ["hal"], "bo"))
}

// ## Voiding a round

test "only an admin voids a round, in their own name, or restores one" {
  expect is_allowed("ivy", :admin, db => force_void(edit db, 9, "ivy"))
  expect is_allowed("jo", :admin, db => db.voidings.remove(8))
  expect not is_allowed("jo", :admin, db => force_void(edit db, 9, "ivy"))
  expect not is_allowed("hal", :host, db => force_void(edit db, 9, "hal"))
  expect not is_allowed("hal", :host, db => db.voidings.remove(8))
}

test "only a closed round is voided" {
  expect not is_allowed(
    "ivy",
    :admin,
    day: each(1, 8),
    db => force_void(edit db, each(1, 5), "ivy"),
  )
}

// ## Faults

test "every faulty copy differs on some allowed input" {
  unaltered = Fault { ..one_fault(), altered: tiny_rulebook() }
  expect not is_allowed("hal", :host, db => force_round(edit db, 2, "hal", unaltered))

  // This one only differs at a weight of 0, which isn't allowed.
  var out_of_reach = Fault { rule: 0, input: 0, altered: tiny_rulebook(), witness: [0, 1] }
  out_of_reach.altered.rules[0].conditions[0].low = 1
  expect not is_allowed("hal", :host, db => force_round(edit db, 2, "hal", out_of_reach))
}

test "a round is opened with as many faults as its plan says" {
  expect not is_allowed("hal", :host, db => {
    force_round(edit db, 2, "hal", one_fault())
    db.faults.put(2, Private("hal", plant(tiny_rulebook(), each(0, 2), 1)))
  })

  expect not is_allowed("hal", :host, db => {
    force_round(edit db, 2, "hal", one_fault())
    db.faults.remove(2)
  })
}

// ## Cases

test "testers only add their own cases, and never change or remove one" {
  expect is_allowed("ann", db => force_cases(edit db, 1, "ann", [1]))
  expect not is_allowed("bo", :admin, db => force_cases(edit db, 1, "ann", [1]))
  expect not is_allowed("bo", db => force_cases(edit db, 1, "bo", [1, 1]))
  expect not is_allowed("bo", db => db.entries.remove((1, "bo")))
  expect not is_allowed("bo", day: 2, db => force_cases(edit db, 1, "bo", [1, 1, 1, 2], weight: 3))
}

test "nobody plays a round that they host or have hosted" {
  expect not is_allowed("hal", :host, db => force_cases(edit db, 1, "hal", [1]))
  expect is_allowed("ivy", :host, db => force_cases(edit db, 7, "ivy", [1]))
  for id in ["hue", "ida"] {
    expect not is_allowed(id, :host, db => force_cases(edit db, 7, id, [1]))
  }
}

test "cases keep to the day's limit, and stop when the round does" {
  expect is_allowed("bo", day: 2, db => force_cases(edit db, 1, "bo", [1, 1, 1, 2]))
  expect not is_allowed("bo", db => force_cases(edit db, 1, "bo", [1, 1, 1, each(1, 2)]))
  expect not is_allowed("ann", day: 8, db => force_cases(edit db, 1, "ann", [8]))
  expect not is_allowed("ann", db => force_cases(edit db, each(9, 5), "ann", [1]))
}
