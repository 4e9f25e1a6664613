// The warning that a round would open without what its host has typed in the editor.
import test_tabs { BrowserTab, css }
import server/scenarios
import ../../share/templates { Template }
import ../drafts { drafted }
import ../main { play }
import ../people { new_host }

const warning = "You have unsaved changes. The round would open without them."

// Whether a draft's screen has the warning. The question before opening has to agree with it.
fn warns(tab: BrowserTab) -> Bool {
  is_on_screen = tab.is_visible(warning)
  tab.click("Open the round")
  expect tab.has_text(css("dialog"), warning) == is_on_screen
  tab.click("Cancel")
  is_on_screen
}

// Hal has two drafts, and is on the screen of "Parcel post".
fn at_parcel_post() -> BrowserTab {
  hal = new_host("hal")
  _ = drafted(hal, Template.cinema.plan())
  hal.open_tab("/drafts/{drafted(hal, Template.parcels.plan()).id}")
}

fn retitle_and_go_back(tab: BrowserTab) {
  tab.click("Edit")
  tab.type("Title", "Week 2")
  tab.back()
}

// Opens the round, and returns its title.
fn open_round(tab: BrowserTab) -> Text {
  tab.click("Open the round")
  tab.click("Open it")
  expect tab.address() == "/rounds/1"
  tab.texts(css("h1")).join("")
}

test "unsaved changes get a warning on their own draft, which can still be opened"
    with scenarios, test_tabs {
  play(() => {
    tab = at_parcel_post()
    retitle_and_go_back(tab)
    expect warns(tab)
    tab.reload()
    expect warns(tab)

    tab.click("Hosting")
    tab.click(css("a", text: "Cinema tickets"))
    expect not warns(tab)
    tab.click("Hosting")
    tab.click(css("a", text: "Parcel post"))
    expect warns(tab) and open_round(tab) == "Parcel post"
  })
}

test "the warning goes after Save or Cancel" with scenarios, test_tabs {
  play(() => {
    (button, title) = each(("Save and review", "Week 2"), ("Cancel", "Parcel post"))
    tab = at_parcel_post()
    retitle_and_go_back(tab)
    expect warns(tab)
    tab.click("Edit")
    tab.click(button)
    expect not warns(tab)
    tab.reload()
    expect not warns(tab) and open_round(tab) == title
  })
}

test "leaving the editor with no change gives no warning" with scenarios, test_tabs {
  play(() => {
    tab = at_parcel_post()
    tab.click("Edit")
    tab.back()
    expect not warns(tab)
  })
}
