import server/scenarios { anonymous }
import ../share/samples { tiny_plan }
import ../share/templates { Template }
import ./account { joined, signed_in }
import ./drafts
import ./main { play }
import ./people { invited, new_host }
import ./planting { name_of_set }
import ./report
import ./steps { drafted, edit_of, opened }

test "opening a draft makes a round that everyone who is signed in can see" with scenarios {
  play(() => {
    (hal, ann) = (new_host("Hal"), joined("Ann"))
    expect opened(hal, tiny_plan()) == 1 and opened(hal, tiny_plan()) == 2
    expect hal.send(Server.drafts.mine()).is_empty()
    expect ann.send(Server.rounds.current()).map(it => it.number) == [2, 1]

    shown = ann.send(Server.rounds.one(1))
    expect shown.plan == tiny_plan() and shown.host == "Hal" and not shown.is_mine
    expect shown.stage == :open and shown.day == 1
    expect ann.send(Server.rounds.one(3)) fails e and e.message == "There's no such round."
    expect anonymous().send(Server.rounds.one(1)) fails e and e.kind is :signed_out
  })
}

// If a rulebook had only a few sets of faults, a tester could list them.
test "a rulebook gets other faults each time that it's opened" with scenarios {
  set_time_limit(2m)
  play(() => {
    hal = new_host("Hal")
    var sets = Set<Text>()
    for _ in 0..40 {
      shown = hal.send(Server.report.of_round(opened(hal, Template.parcels.plan())))
      expect shown.faults.size == Template.parcels.plan().fault_count
      expect sets.add(name_of_set(shown.faults.map(it => copy it.fault)))
    }
  })
}

test "a draft that has a problem isn't opened, and isn't lost" with scenarios {
  play(() => {
    hal = new_host("Hal")
    var huge = tiny_plan()
    for edit input in huge.rulebook.inputs { input.high = 9_999 }
    expect opened(hal, huge) fails e and e.message.starts_with("The highest Weight")
    expect opened(hal, Plan { ..tiny_plan(), fault_count: 7 }) fails e
      and e.message.contains("room for 6")
    expect hal.send(Server.drafts.mine()).size == 2
  })
}

test "a draft is opened once, and only as its host last saw it" with scenarios {
  play(() => {
    hal = new_host("Hal")
    stale = drafted(hal, tiny_plan())
    plan = Plan { ..tiny_plan(), days: 2 }
    _ = hal.send(Server.drafts.save(stale.id, edit_of(stale.plan, plan)))
    expect hal.send(Server.rounds.open(Seen.of(stale))) fails e and e.code == "changed_elsewhere"

    opening = Server.rounds.open(Seen.of(SavedDraft { id: stale.id, plan }))
    expect hal.send(opening) == 1
    expect hal.send(opening) fails e and e.message.starts_with("That draft has been opened")
  })
}

test "a host who has been demoted can't open their draft" with scenarios {
  play(() => {
    (hal, hal_id) = invited("Hal", :host)
    draft = drafted(hal, tiny_plan())
    signed_in("admin").send(Server.people.set_role(hal_id, :tester))
    expect hal.send(Server.rounds.open(Seen.of(draft))) fails e and e.kind is :forbidden
  })
}
