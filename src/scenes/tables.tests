// How the tables of cases write their inputs, and how they're paged and sorted.
import test_tabs { BrowserTab, css }
import server/scenarios { wait }
import ../../share/plan { Plan }
import ../../share/templates { Template }
import ../main { play }
import ../rounds
import ../setups { Cast, new_cast }
import ../steps { opened, send_case }
import ./reading { rows }

// Hal closes round 1, and the open tabs hear of it.
fn close(cast: Cast) {
  cast.hal.send(Server.rounds.close(1))
  wait(5s)
}

fn case_numbers(tab: BrowserTab, table: Str) -> List<Int> {
  tab.texts(css("{table} tbody tr > :first-child")).filter_map(cell => cell.to_int())
}

fn sortable_columns(tab: BrowserTab, table: Str) -> List<Text> {
  tab.texts(css("{table} th button"))
}

test "every table writes an input without a comma" with scenarios, test_tabs {
  play(() => {
    var plan = Template.blank.plan()
    plan.rulebook.inputs[0].low = -1010
    plan.rulebook.inputs[0].high = -990
    plan.rulebook.rules[0].conditions[0].low = -1000
    cast = new_cast()
    send_case(cast.ann, [-1001], "Fail", round: opened(cast.hal, plan))
    tab = cast.ann.open_tab("/rounds/1")
    expect rows(tab, ".my-cases") == ["1 | 1 | -1001 | Fail | 2 | 2"]
    expect rows(tab, ".rulebook") == ["1 | -1000 or more | Pass", "Else | any | Fail"]

    close(cast)
    expect rows(tab, ".remarks") == ["1 | 1 | -1001 | Fail | New bugs #1, #3"]
    expect rows(tab, ".suite") == ["1 | -1000 | Pass | #2"]
    tab.click(css("[role=tab]", text: "Par"))
    expect rows(tab, ".suite") == ["1 | -1001 | Fail | #1, #3", "2 | -1000 | Pass | #2"]
    tab.click("Cases")
    expect rows(tab, ".all-cases") == ["Ann | 1 | -1001 | Fail | #1, #3"]
  })
}

test "a tester's cases get page controls once there are over 25" with scenarios, test_tabs {
  play(() => {
    var plan = Plan { ..Template.blank.plan(), cases_per_day: 10 }
    plan.rulebook.inputs[0].high = 100
    (cast, count) = (new_cast(), each(25, 26))
    _ = opened(cast.hal, plan)
    for score in 1..=count {
      send_case(cast.ann, [score], if score >= 10 { "Pass" } else { "Fail" })
      if score % 10 == 0 { wait(24h) }
    }

    tab = cast.ann.open_tab("/rounds/1")
    expect case_numbers(tab, ".my-cases") == List.filled_by(25, at => count - at)
    expect tab.is_visible("Next page") == (count == 26)

    close(cast)
    expect case_numbers(tab, ".remarks") == List.filled_by(25, at => Int(at) + 1)
    expect tab.is_visible("Next page") == (count == 26)
    if count == 26 {
      tab.click("Next page")
      expect rows(tab, ".remarks") == ["26 | 3 | 26 | Pass | Exposed nothing"]
    }
  })
}

test "cases can be sorted by any column but an input, a remark or a list of bugs"
    with scenarios, test_tabs {
  play(() => {
    cast = new_cast()
    _ = opened(cast.hal, Plan { ..Template.blank.plan(), cases_per_day: 3 })
    for (score, expected) in [(5, "Fail"), (9, "Fail"), (15, "Pass")] {
      send_case(cast.ann, [score], expected)
    }

    tab = cast.ann.open_tab("/rounds/1")
    expect case_numbers(tab, ".my-cases") == [3, 2, 1]
    tab.click("Copies exposed")
    expect case_numbers(tab, ".my-cases") == [3, 1, 2]
    tab.click("Copies exposed")
    expect case_numbers(tab, ".my-cases") == [2, 1, 3]
    expect sortable_columns(tab, ".my-cases")
      == ["Case", "Day", "Expected", "Copies exposed", "New bugs"]

    close(cast)
    expect sortable_columns(tab, ".remarks") == ["Case", "Day", "Expected"]
    tab.click("Cases")
    expect sortable_columns(tab, ".all-cases") == ["Tester", "Day", "Expected"]
  })
}
