// The search in a round's "Cases".
import test_tabs { BrowserTab, css }
import server/scenarios
import ../../share/templates { Template }
import ../account { joined }
import ../cases
import ../main { play }
import ../people { new_host }
import ../rounds { opened }
import ./reading { rows }

// Returns the rows that a search finds.
fn search(tab: BrowserTab, words: Str) -> List<Text> {
  tab.type("Search", words)
  scenarios.wait(1s)
  if tab.screen().contains("No results") { [] } else { rows(tab, ".all-cases") }
}

test "the search finds a case by its input or its bugs" with scenarios, test_tabs {
  play(() => {
    hal = new_host("Hal")
    _ = opened(hal, Template.blank.plan())
    _ = joined("Ann").send(Server.cases.send(1, [9], "Fail"))
    _ = joined("Bo").send(Server.cases.send(1, [12], "Pass"))
    _ = new_host("Hue").send(Server.cases.send(1, [5], "Fail"))
    hal.send(Server.rounds.close(1))

    tab = hal.open_tab("/rounds/1?show=cases")
    ann: Text = "Ann | 1 | 9 | Fail | #1, #3"
    bo: Text = "Bo | 1 | 12 | Pass | None"
    hue: Text = "Hue | 1 | 5 | Fail | #3"
    expect search(tab, "fail") == [ann, hue]
    expect search(tab, "12") == [bo] and search(tab, "None") == [bo]
    expect search(tab, "#3") == [ann, hue]
    expect search(tab, "#1") == [ann]
    expect search(tab, "hue #3") == [hue]
    expect search(tab, "17") == []
  })
}
