import server/scenarios { TestClient, anonymous }
import ../share/samples { tiny_plan }
import ./account { joined, signed_in }
import ./main { play }
import ./people { new_host }
import ./steps { drafted, edit_of }

test "only a host can start a draft" with scenarios {
  play(() => {
    creating = Server.drafts.create(:parcels)
    expect not new_host("Hal").send(creating).is_empty()
    expect joined("Ann").send(creating) fails e and e.message.starts_with("Only hosts")
    expect anonymous().send(creating) fails e and e.kind is :signed_out
  })
}

test "a host's drafts are listed newest first, until they're deleted" with scenarios {
  play(() => {
    hal = new_host("Hal")
    tiny = drafted(hal, tiny_plan())
    _ = hal.send(Server.drafts.create(:cinema))
    expect titles(hal) == ["Cinema tickets", "Tiny post"]
    hal.send(Server.drafts.delete(Seen.of(tiny)))
    expect titles(hal) == ["Cinema tickets"]
  })
}

fn titles(host: TestClient) -> List<Text> {
  host.send(Server.drafts.mine()).map(draft => Text(draft.plan.title))
}

test "nobody else can read, change or delete a draft, not even an admin" with scenarios {
  play(() => {
    draft = drafted(new_host("Hal"), tiny_plan())
    change = edit_of(draft.plan, Template.cinema.plan())
    for other in [new_host("Ivy"), signed_in("admin")] {
      expect titles(other).is_empty()
      expect other.send(Server.drafts.one(draft.id)) fails e and e.kind is :not_found
      expect other.send(Server.drafts.review(draft.id)) fails e and e.kind is :not_found
      expect other.send(Server.drafts.save(draft.id, change)) fails e and e.kind is :not_found
      expect other.send(Server.drafts.delete(Seen.of(draft))) fails e and e.kind is :not_found
    }
  })
}

test "a screen that's out of date can't overwrite or delete a draft" with scenarios {
  play(() => {
    hal = new_host("Hal")
    stale = drafted(hal, tiny_plan())
    _ = hal.send(Server.drafts.save(stale.id, edit_of(stale.plan, Template.cinema.plan())))
    overwriting = Server.drafts.save(stale.id, edit_of(stale.plan, Template.parcels.plan()))
    expect hal.send(overwriting) fails e and e.code == "changed_elsewhere"
    expect hal.send(Server.drafts.delete(Seen.of(stale))) fails e and e.code == "changed_elsewhere"
    expect titles(hal) == ["Cinema tickets"]
  })
}

test "a review says if a plan asks for more faults than there are" {
  expect review_plan(tiny_plan()) == Review { problems: [], possible_faults: 6 }
  expect review_plan(Plan { ..tiny_plan(), fault_count: 7 }).problems
    == ["This rulebook only has room for 6 different bugs. Plant fewer, or add conditions."]
}

test "a review's suite is for every possible fault, however many the plan plants" with scenarios {
  play(() => {
    hal = new_host("Hal")
    draft = drafted(hal, Plan { ..Template.parcels.plan(), fault_count: each(1, 16, 30) })
    expect hal.send(Server.drafts.review(draft.id)).suite_size == 13
  })
}
