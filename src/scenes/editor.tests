import calls
import test_tabs { BrowserTab, css }
import server/scenarios
import ../../share/plan { Plan }
import ../../share/samples { tiny_plan }
import ../../share/templates { Template }
import ../drafts
import ../main { play }
import ../people { new_host }
import ../steps { drafted }
import ./reading { rows }

fn editing_tiny() -> BrowserTab {
  hal = new_host("Hal")
  tab = hal.open_tab("/drafts/{drafted(hal, tiny_plan()).id}")
  tab.click("Edit")
  tab
}

test "a host writes a rulebook from scratch" with scenarios, test_tabs {
  play(() => {
    tab = new_host("Hal").open_tab("/drafts")
    tab.click("Start From scratch")
    tab.click("Edit")
    tab.type("Title", "Exam board")
    tab.click("Add an input")
    tab.type("Input 2", "Tries")
    tab.type("Highest of input 2", "3")
    tab.click("Add a rule")
    tab.type("Rule 2: Score from", "7")
    tab.type("Rule 2: Tries up to", "2")
    tab.type("Rule 2: Answer", "Resit")
    expect tab.texts(css(".patch")).has("Resit")
    tab.click("Save and review")
    expect tab.texts(css("h1")) == ["Exam board"]
    expect rows(tab, ".rulebook") == [
      "1 | 10 or more | any | Pass",
      "2 | 7 or more | up to 2 | Resit",
      "Else | any | any | Fail",
    ]
  })
}

test "on a wide screen, the map stays in sight beside the last rule" with scenarios, test_tabs {
  set_time_limit(2m)
  play(() => {
    hal = new_host("Hal")
    tab = hal.open_tab("/drafts/{drafted(hal, Template.car_hire.plan()).id}/edit")
    tab.resize(each(1024, 1440), 700)
    tab.type("Rule 7: Answer", "Bargain")
    tab.hover("Rule 7: Answer")
    (map, field) = (tab.bounding_box(css(".colored-map")), tab.bounding_box("Rule 7: Answer"))
    for box in [map, field] { expect box.y >= 0.0 and box.y + box.height <= 700.0 }
    expect map.x >= field.x + field.width
    expect tab.texts(css(".answer-key .answer")).has("Bargain")
  })
}

test "removing an input removes its own conditions" with scenarios, test_tabs {
  play(() => {
    tab = editing_tiny()
    tab.click("Remove input 1")
    tab.click("Remove it")
    expect tab.is_visible("Rule 2 never applies, since the rules above it match first.")
    tab.click("Remove rule 1")
    tab.click("Save and review")
    expect rows(tab, ".rulebook") == ["1 | 3 or more | Far", "Else | any | Large"]
  })
}

test "a host puts the rules in another order" with scenarios, test_tabs {
  set_time_limit(2m)
  play(() => {
    tab = editing_tiny()
    tab.press_in("Move rule 1", "space")
    tab.press("down")
    tab.press("space")
    tab.click("Save and review")
    expect rows(tab, ".rulebook")[..2] == ["1 | any | 3 or more | Far", "2 | up to 3 | any | Small"]
  })
}

test "a mistake is explained at its field, and nothing is saved" with scenarios, test_tabs {
  play(() => {
    tab = editing_tiny()
    tab.type("Title", "Changed")
    tab.type("Days", "30")
    tab.click("Save and review")
    expect tab.is_visible("A round lasts from 1 to 14 days.") and tab.value("Title") == "Changed"
    tab.click("Cancel")
    expect tab.texts(css("h1")) == ["Tiny post"]
  })
}

test "a range that's too long gets a warning in place of the map" with scenarios, test_tabs {
  play(() => {
    tab = editing_tiny()
    tab.type("Highest of input 1", each("9999", "0"))
    expect tab.is_visible("The highest Weight has to be 1 to 100 above the lowest.")
    expect tab.count(css(".map")) == 0
  })
}

test "a rule that's added in one tab gets a condition for an input that's added in another"
    with scenarios, test_tabs {
  play(() => {
    (laptop, phone) = editing_twice(tiny_plan())
    phone.click("Add a rule")
    phone.type("Rule 3: Weight from", "9")
    phone.type("Rule 3: Answer", "Heavy")
    laptop.click("Add an input")
    laptop.click("Save and review")
    scenarios.wait(5s)

    // The first press is stopped, to point out the other tab's change.
    phone.click("Save and review")
    phone.click("Save and review")
    expect phone.is_visible("Open the round")
    expect rows(phone, ".rulebook")[2] == "3 | 9 or more | any | any | Heavy"
  })
}

test "a rule that's been typed is still there after a reload" with scenarios, test_tabs {
  play(() => {
    tab = editing_tiny()
    tab.click("Add a rule")
    tab.type("Rule 3: Weight from", "9")
    tab.type("Rule 3: Answer", "Heavy")
    tab.reload()
    tab.click("Save and review")
    expect rows(tab, ".rulebook")[2] == "3 | 9 or more | any | Heavy"
  })
}

// The removals are last, since they change the numbers in the labels.
pub type Change = retype | add_rule | add_input | remove_rule | remove_input
type Absence = reload | back | link

pub fn make(tab: BrowserTab, change: Change) {
  match change {
    :retype => tab.type("Rule 2: Zone from", "2")
    :add_rule => {
      tab.click("Add a rule")
      tab.type("Rule 3: Weight from", "2")
      tab.type("Rule 3: Zone up to", "1")
      tab.type("Rule 3: Answer", "Near")
    }
    :remove_rule => tab.click("Remove rule 1")
    :add_input => {
      tab.click("Add an input")
      tab.type("Input 3", "Size")
      tab.type("Rule 1: Size from", "4")
    }
    :remove_input => {
      tab.click("Remove input 1")
      tab.click("Remove it")
    }
  }
}

test "every kind of change outlasts every way of leaving the editor" with scenarios, test_tabs {
  set_time_limit(2m)
  play(() => {
    tab = editing_tiny()
    tab.type("Title", "Half done")
    make(tab, Change.all[each(0..Change.all.size)])
    before = tab.screen()
    match Absence.all[each(0..Absence.all.size)] {
      :reload => tab.reload()
      :back => {
        tab.click("Leaderboard")
        tab.back()
      }
      :link => {
        tab.click("Hosting")
        tab.click("Tiny post")
        tab.click("Edit")
      }
    }

    expect fields(tab.screen()) == fields(before)
  })
}

// A screen's text has each field as <label: "value">.
fn fields(screen: Str) -> List<Str> { screen.lines().filter(line => line.has('<')) }

test "Cancel discards a change for good" with scenarios, test_tabs {
  play(() => {
    tab = editing_tiny()
    before = tab.screen()
    make(tab, :add_rule)
    tab.click("Cancel")
    tab.click("Edit")
    expect tab.screen() == before
  })
}

test "what was typed can still be read if the draft is deleted elsewhere"
    with scenarios, test_tabs {
  play(() => {
    hal = new_host("Hal")
    draft = drafted(hal, tiny_plan())
    tab = hal.open_tab("/drafts/{draft.id}/edit")
    tab.type("Story", "A long tale")
    hal.send(Server.drafts.delete(calls.Seen.of(draft)))
    scenarios.wait(5s)
    tab.reload()
    expect tab.screen().contains("A long tale")
  })
}

// Returns two tabs that are editing one draft.
fn editing_twice(plan: Plan) -> (BrowserTab, BrowserTab) {
  hal = new_host("Hal")
  address = "/drafts/{drafted(hal, plan).id}/edit"
  (hal.open_tab(address), hal.open_tab(address, browser: "phone"))
}

test "a new rule keeps its own limit for Zone when another tab removes Weight"
    with scenarios, test_tabs {
  play(() => {
    (laptop, phone) = editing_twice(tiny_plan())
    make(phone, :add_rule)
    make(laptop, :remove_input)
    laptop.click("Save and review")
    scenarios.wait(5s)
    phone.click("Save and review")
    phone.click("Save and review")
    expect rows(phone, ".rulebook")[2] == "3 | up to 1 | Near"
  })
}

test "the input that's removed is the one that was chosen, even if it has moved since"
    with scenarios, test_tabs {
  play(() => {
    (laptop, phone) = editing_twice(Template.car_hire.plan())
    phone.click("Remove input 2")
    make(laptop, :remove_input)
    laptop.click("Save and review")
    scenarios.wait(5s)
    phone.click("Remove it")
    expect phone.value("Input 1") == "Car class"
  })
}

test "any two changes in two tabs save what they would in one" with scenarios, test_tabs {
  set_time_limit(5m)
  play(() => {
    hal = new_host("Hal")
    later = each(1..Change.all.size)
    changes = [Change.all[each(0..later)], Change.all[later]]
    alone = hal.open_tab("/drafts/{drafted(hal, tiny_plan()).id}/edit")
    for change in changes { make(alone, change) }
    alone.click("Save and review")

    address = "/drafts/{drafted(hal, tiny_plan()).id}/edit"
    (laptop, phone) = (hal.open_tab(address), hal.open_tab(address, browser: "phone"))
    first_saved = each(0, 1)
    make(laptop, changes[first_saved])
    make(phone, changes[1 - first_saved])
    laptop.click("Save and review")
    scenarios.wait(5s)
    phone.click("Save and review")

    // It asks about a rule that both changes touch. One that was removed is to stay removed.
    choice = if changes[first_saved] == :remove_rule { "Use theirs" } else { "Keep mine" }
    if phone.is_visible(choice) { phone.click(choice) }
    phone.click("Save and review")
    expect rows(phone, ".rulebook") == rows(alone, ".rulebook")
  })
}

test "a rule that's taken from another tab has fields for an input that's added here"
    with scenarios, test_tabs {
  play(() => {
    (laptop, phone) = editing_twice(tiny_plan())
    make(phone, :add_input)
    make(laptop, :add_rule)
    laptop.click("Save and review")
    scenarios.wait(5s)
    phone.click("Save and review")
    phone.click("Use theirs")
    phone.type("Rule 3: Size from", "2")
    phone.click("Save and review")
    expect rows(phone, ".rulebook")[2] == "3 | 2 or more | up to 1 | 2 or more | Near"
  })
}

test "a third input's range can be upside down while it's being typed" with scenarios, test_tabs {
  play(() => {
    tab = editing_tiny()
    make(tab, :add_input)
    tab.type("Highest of input 3", "0")
    tab.type("Highest of input 3", "5")
    expect tab.count(css(".map")) == 1
  })
}

test "a rule that was left unsaved keeps its limits when an input is removed meanwhile"
    with scenarios, test_tabs {
  play(() => {
    (laptop, phone) = editing_twice(tiny_plan())
    make(phone, :add_rule)
    phone.click("Leaderboard")
    make(laptop, :remove_input)
    laptop.click("Save and review")
    phone.back()
    phone.reload()
    scenarios.wait(5s)
    phone.click("Save and review")
    if phone.address().ends_with("edit") { phone.click("Save and review") }
    expect rows(phone, ".rulebook")[2] == "3 | up to 1 | Near"
  })
}

test "a limit that's been retyped goes with its input, if another tab removes that"
    with scenarios, test_tabs {
  play(() => {
    (laptop, phone) = editing_twice(tiny_plan())
    phone.type("Rule 1: Weight up to", each("5", "99999"))
    make(laptop, :remove_input)
    laptop.click("Save and review")
    scenarios.wait(5s)
    phone.click("Save and review")
    if phone.is_visible("Keep mine") { phone.click("Keep mine") }
    phone.click("Save and review")
    expect rows(phone, ".rulebook")[0] == "1 | any | Small"
  })
}

test "an input that's brought back has its limits" with scenarios, test_tabs {
  play(() => {
    (laptop, phone) = editing_twice(tiny_plan())
    make(phone, :remove_input)
    laptop.type("Input 1", "Mass")
    laptop.click("Save and review")
    scenarios.wait(5s)
    phone.click("Save and review")
    phone.click("Use theirs")
    phone.click("Save and review")
    expect rows(phone, ".rulebook")[0] == "1 | up to 3 | any | Small"
  })
}
