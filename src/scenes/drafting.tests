// Helpers that open a draft and edit it, for the scenes in this folder.
import test_tabs { BrowserTab }
import server/scenarios { TestClient }
import ../../share/plan { Plan }
import ../steps { drafted }

// Saves a plan as a new draft, and returns the address of its screen.
pub fn draft_address(host: TestClient, plan: Plan) -> Text { "/drafts/{drafted(host, plan).id}" }

// Saves a plan as a new draft, and opens its screen.
pub fn viewing_draft(host: TestClient, plan: Plan) -> BrowserTab {
  host.open_tab(draft_address(host, plan))
}

// The same, and then presses Edit.
pub fn editing_draft(host: TestClient, plan: Plan) -> BrowserTab {
  tab = viewing_draft(host, plan)
  tab.click("Edit")
  tab
}

// Each kind of change to a draft of `tiny_plan`. The removals are last, since they change the
// numbers in the labels.
pub type Change = retype | add_rule | add_input | remove_rule | remove_input

pub fn make(tab: BrowserTab, change: Change) {
  match change {
    :retype => tab.type("Rule 2: Zone from", "2")
    :add_rule => {
      tab.click("Add a rule")
      tab.type("Rule 3: Weight from", "2")
      tab.type("Rule 3: Zone up to", "1")
      tab.type("Rule 3: Answer", "Near")
    }
    :remove_rule => tab.click("Remove rule 1")
    :add_input => {
      tab.click("Add an input")
      tab.type("Input 3", "Size")
      tab.type("Rule 1: Size from", "4")
    }
    :remove_input => {
      tab.click("Remove input 1")
      tab.click("Remove it")
    }
  }
}
