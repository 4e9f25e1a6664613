// What becomes of unsaved changes when their host leaves the editor and comes back.
import calls
import test_tabs
import server/scenarios
import ../../share/samples { tiny_plan }
import ../drafts
import ../main { play }
import ../people { new_host }
import ../steps { drafted }
import ./drafting { Change, editing_draft, make }
import ./reading { rows }

test "a rule that's been typed is still there after a reload" with scenarios, test_tabs {
  play(() => {
    tab = editing_draft(new_host("Hal"), tiny_plan())
    tab.click("Add a rule")
    tab.type("Rule 3: Weight from", "9")
    tab.type("Rule 3: Answer", "Heavy")
    tab.reload()
    tab.click("Save and review")
    expect rows(tab, ".rulebook")[2] == "3 | 9 or more | any | Heavy"
  })
}

type Absence = reload | back | link

test "every kind of change outlasts every way of leaving the editor" with scenarios, test_tabs {
  set_time_limit(2m)
  play(() => {
    tab = editing_draft(new_host("Hal"), tiny_plan())
    tab.type("Title", "Half done")
    make(tab, Change.all[each(0..Change.all.size)])
    before = tab.screen()
    match Absence.all[each(0..Absence.all.size)] {
      :reload => tab.reload()
      :back => {
        tab.click("Leaderboard")
        tab.back()
      }
      :link => {
        tab.click("Hosting")
        tab.click("Tiny post")
        tab.click("Edit")
      }
    }

    expect fields(tab.screen()) == fields(before)
  })
}

// A screen's text has each field as <label: "value">.
fn fields(screen: Str) -> List<Str> { screen.lines().filter(line => line.has('<')) }

test "Cancel discards a change for good" with scenarios, test_tabs {
  play(() => {
    tab = editing_draft(new_host("Hal"), tiny_plan())
    before = tab.screen()
    make(tab, :add_rule)
    tab.click("Cancel")
    tab.click("Edit")
    expect tab.screen() == before
  })
}

test "what was typed can still be read if the draft is deleted elsewhere"
    with scenarios, test_tabs {
  play(() => {
    hal = new_host("Hal")
    draft = drafted(hal, tiny_plan())
    tab = hal.open_tab("/drafts/{draft.id}/edit")
    tab.type("Story", "A long tale")
    hal.send(Server.drafts.delete(calls.Seen.of(draft)))
    scenarios.wait(5s)
    tab.reload()
    expect tab.screen().contains("A long tale")
  })
}
