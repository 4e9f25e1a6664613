// The warning that a round would open without what its host has typed in the editor.
import test_tabs { BrowserTab, css }
import server/scenarios { TestClient }
import ../../share/samples { tiny_plan }
import ../../share/templates { Template }
import ../account { sign_in_by_form, signed_in }
import ../main { play }
import ../people { new_host }
import ../steps { drafted }
import ./drafting { Change, draft_address, make, viewing_draft }

const warning = "You have unsaved changes. The round would open without them."

// Whether a draft's screen has the warning. The question before opening has to agree with it.
fn warns(tab: BrowserTab) -> Bool {
  is_on_screen = tab.is_visible(warning)
  if tab.is_disabled("Open the round") { return is_on_screen }  // The draft has a problem.
  tab.click("Open the round")
  expect tab.has_text(css("dialog"), warning) == is_on_screen
  tab.click("Cancel")
  is_on_screen
}

// Hal has two drafts, and is on the screen of "Parcel post".
fn at_parcel_post() -> BrowserTab {
  hal = new_host("Hal")
  _ = drafted(hal, Template.cinema.plan())
  viewing_draft(hal, Template.parcels.plan())
}

fn retitle_and_go_back(tab: BrowserTab) {
  tab.click("Edit")
  tab.type("Title", "Week 2")
  tab.back()
}

// Opens the round, and returns its title.
fn open_round(tab: BrowserTab) -> Text {
  tab.click("Open the round")
  tab.click("Open it")
  expect tab.address() == "/rounds/1"
  tab.texts(css("h1")).join("")
}

test "unsaved changes get a warning on their own draft, which can still be opened"
    with scenarios, test_tabs {
  play(() => {
    tab = at_parcel_post()
    retitle_and_go_back(tab)
    expect warns(tab)
    tab.reload()
    expect warns(tab)

    tab.click("Hosting")
    tab.click(css("a", text: "Cinema tickets"))
    expect not warns(tab)
    tab.click("Hosting")
    tab.click(css("a", text: "Parcel post"))
    expect warns(tab) and open_round(tab) == "Parcel post"
  })
}

test "the warning goes after Save or Cancel" with scenarios, test_tabs {
  play(() => {
    (button, title) = each(("Save and review", "Week 2"), ("Cancel", "Parcel post"))
    tab = at_parcel_post()
    retitle_and_go_back(tab)
    expect warns(tab)
    tab.click("Edit")
    tab.click(button)
    expect not warns(tab)
    tab.reload()
    expect not warns(tab) and open_round(tab) == title
  })
}

test "leaving the editor with no change gives no warning" with scenarios, test_tabs {
  play(() => {
    tab = at_parcel_post()
    tab.click("Edit")
    tab.back()
    expect not warns(tab)
  })
}

test "the warning also goes if the editor could only list the changes" with scenarios, test_tabs {
  play(() => {
    tab = at_parcel_post()
    tab.click("Edit")
    tab.type("Rule 2: Answer", "$8")
    phone = signed_in("Hal").open_tab(tab.address(), browser: "phone")
    tab.back()
    phone.click("Remove rule 2")
    phone.click("Save and review")
    scenarios.wait(5s)
    expect warns(tab)
    tab.click("Edit")
    expect tab.is_visible("These couldn't be put back:")
    tab.click(each("Save and review", "Cancel"))
    expect not warns(tab)
  })
}

test "the warning stays while another tab's editor has changes" with scenarios, test_tabs {
  play(() => {
    hal = new_host("Hal")
    address = "{draft_address(hal, tiny_plan())}/edit"
    (first, second) = (hal.open_tab(address), hal.open_tab(address))
    first.type("Title", "Week 2")
    scenarios.wait(5s)
    second.click(each("Save and review", "Cancel"))
    expect warns(second)
    first.click("Save and review")
    scenarios.wait(5s)
    expect not warns(second) and second.texts(css("h1")) == ["Week 2"]
  })
}

// ## Any change, and any way of leaving

type Exit = save | cancel | back | link | address | new_tab | close_tab | sign_out

// Leaves the editor, and returns a tab of the same device that's on the draft's screen.
fn leave(hal: TestClient, tab: BrowserTab, exit: Exit, address: Str) -> BrowserTab {
  match exit {
    :save => tab.click("Save and review")
    :cancel => tab.click("Cancel")
    :back => tab.back()
    :link => {
      tab.click("Hosting")
      tab.click(css("a[href='{address}']"))
    }
    :address => tab.visit(address)
    :new_tab => return hal.open_tab(address)
    :close_tab => {
      tab.close()
      return hal.open_tab(address)
    }
    :sign_out => {
      tab.click("Sign out")
      sign_in_by_form(tab, "Hal", "a-password")
      tab.visit(address)
    }
  }

  tab
}

test "a draft warns just while this device has a change to it that isn't saved"
    with scenarios, test_tabs {
  set_time_limit(2m)
  play(() => {
    hal = new_host("Hal")
    (edited, other) = (draft_address(hal, tiny_plan()), draft_address(hal, tiny_plan()))
    (phone, editor) = (signed_in("Hal"), hal.open_tab(edited))
    editor.click("Edit")
    change = Change.all.get(each(0..=Change.all.size))
    if change is some(made) { make(editor, made) }

    exit = Exit.all[each(0..Exit.all.size)]
    tab = leave(hal, editor, exit, edited)
    expect warns(tab) == (change is not none and exit is not :save | :cancel)
    expect not warns(phone.open_tab(edited, browser: "phone"))
    tab.visit(other)
    expect not warns(tab)
  })
}
