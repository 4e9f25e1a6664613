// Editing one draft in two tabs at once.
import test_tabs { BrowserTab }
import server/scenarios { TestClient }
import ../../share/plan { Plan }
import ../../share/samples { tiny_plan }
import ../../share/templates { Template }
import ../main { play }
import ../people { new_host }
import ./drafting { Change, draft_address, editing_draft, make }
import ./reading { rows }

// Returns two tabs, on different devices, that are editing one new draft.
fn editing_twice(host: TestClient, plan: Plan) -> (BrowserTab, BrowserTab) {
  address = "{draft_address(host, plan)}/edit"
  (host.open_tab(address), host.open_tab(address, browser: "phone"))
}

test "a rule that's added in one tab gets a condition for an input that's added in another"
    with scenarios, test_tabs {
  play(() => {
    (laptop, phone) = editing_twice(new_host("Hal"), tiny_plan())
    phone.click("Add a rule")
    phone.type("Rule 3: Weight from", "9")
    phone.type("Rule 3: Answer", "Heavy")
    laptop.click("Add an input")
    laptop.click("Save and review")
    scenarios.wait(5s)

    // The first press is stopped, to point out the other tab's change.
    phone.click("Save and review")
    phone.click("Save and review")
    expect phone.is_visible("Open the round")
    expect rows(phone, ".rulebook")[2] == "3 | 9 or more | any | any | Heavy"
  })
}

test "a new rule keeps its own limit for Zone when another tab removes Weight"
    with scenarios, test_tabs {
  play(() => {
    (laptop, phone) = editing_twice(new_host("Hal"), tiny_plan())
    make(phone, :add_rule)
    make(laptop, :remove_input)
    laptop.click("Save and review")
    scenarios.wait(5s)
    phone.click("Save and review")
    phone.click("Save and review")
    expect rows(phone, ".rulebook")[2] == "3 | up to 1 | Near"
  })
}

test "the input that's removed is the one that was chosen, even if it has moved since"
    with scenarios, test_tabs {
  play(() => {
    (laptop, phone) = editing_twice(new_host("Hal"), Template.car_hire.plan())
    phone.click("Remove input 2")
    make(laptop, :remove_input)
    laptop.click("Save and review")
    scenarios.wait(5s)
    phone.click("Remove it")
    expect phone.value("Input 1") == "Car class"
  })
}

test "any two changes in two tabs save what they would in one" with scenarios, test_tabs {
  set_time_limit(5m)
  play(() => {
    hal = new_host("Hal")
    later = each(1..Change.all.size)
    changes = [Change.all[each(0..later)], Change.all[later]]
    alone = editing_draft(hal, tiny_plan())
    for change in changes { make(alone, change) }
    alone.click("Save and review")

    (laptop, phone) = editing_twice(hal, tiny_plan())
    first_saved = each(0, 1)
    make(laptop, changes[first_saved])
    make(phone, changes[1 - first_saved])
    laptop.click("Save and review")
    scenarios.wait(5s)
    phone.click("Save and review")

    // It asks about a rule that both changes touch. One that was removed is to stay removed.
    choice = if changes[first_saved] == :remove_rule { "Use theirs" } else { "Keep mine" }
    if phone.is_visible(choice) { phone.click(choice) }
    phone.click("Save and review")
    expect rows(phone, ".rulebook") == rows(alone, ".rulebook")
  })
}

test "a rule that's taken from another tab has fields for an input that's added here"
    with scenarios, test_tabs {
  play(() => {
    (laptop, phone) = editing_twice(new_host("Hal"), tiny_plan())
    make(phone, :add_input)
    make(laptop, :add_rule)
    laptop.click("Save and review")
    scenarios.wait(5s)
    phone.click("Save and review")
    phone.click("Use theirs")
    phone.type("Rule 3: Size from", "2")
    phone.click("Save and review")
    expect rows(phone, ".rulebook")[2] == "3 | 2 or more | up to 1 | 2 or more | Near"
  })
}

test "a rule that was left unsaved keeps its limits when an input is removed meanwhile"
    with scenarios, test_tabs {
  play(() => {
    (laptop, phone) = editing_twice(new_host("Hal"), tiny_plan())
    make(phone, :add_rule)
    phone.click("Leaderboard")
    make(laptop, :remove_input)
    laptop.click("Save and review")
    phone.back()
    phone.reload()
    scenarios.wait(5s)
    phone.click("Save and review")
    if phone.address().ends_with("edit") { phone.click("Save and review") }
    expect rows(phone, ".rulebook")[2] == "3 | up to 1 | Near"
  })
}

test "a limit that's been retyped goes with its input, if another tab removes that"
    with scenarios, test_tabs {
  play(() => {
    (laptop, phone) = editing_twice(new_host("Hal"), tiny_plan())
    phone.type("Rule 1: Weight up to", each("5", "99999"))
    make(laptop, :remove_input)
    laptop.click("Save and review")
    scenarios.wait(5s)
    phone.click("Save and review")
    if phone.is_visible("Keep mine") { phone.click("Keep mine") }
    phone.click("Save and review")
    expect rows(phone, ".rulebook")[0] == "1 | any | Small"
  })
}

test "an input that's brought back has its limits" with scenarios, test_tabs {
  play(() => {
    (laptop, phone) = editing_twice(new_host("Hal"), tiny_plan())
    make(phone, :remove_input)
    laptop.type("Input 1", "Mass")
    laptop.click("Save and review")
    scenarios.wait(5s)
    phone.click("Save and review")
    phone.click("Use theirs")
    phone.click("Save and review")
    expect rows(phone, ".rulebook")[0] == "1 | up to 3 | any | Small"
  })
}
