// The search and the filter in a round's "Cases".
import test_tabs { BrowserTab, role }
import server/scenarios
import ../../share/plan { Plan }
import ../../share/rulebook { Condition, Input, Rule, Rulebook }
import ../../share/templates { Template }
import ../account { joined }
import ../main { play }
import ../people { new_host }
import ../rounds
import ../setups { new_cast }
import ../steps { opened, send_case }
import ./reading { rows }

// Returns the rows that a search finds.
fn search(tab: BrowserTab, words: Str) -> List<Text> {
  tab.type("Search", words)
  scenarios.wait(1s)
  if tab.screen().contains("No results") { [] } else { rows(tab, ".all-cases") }
}

// Hal is at "Cases" in a closed round, where Ann, Bo and Hue each sent one.
fn three_cases() -> BrowserTab {
  cast = new_cast()
  _ = opened(cast.hal, Template.blank.plan())
  send_case(cast.ann, [9], "Fail")
  send_case(cast.bo, [12], "Pass")
  send_case(cast.hue, [5], "Fail")
  cast.hal.send(Server.rounds.close(1))
  cast.hal.open_tab("/rounds/1?show=cases")
}

test "the search finds a case by its input or its bugs" with scenarios, test_tabs {
  play(() => {
    tab = three_cases()
    ann: Text = "Ann | 1 | 9 | Fail | #1, #3"
    bo: Text = "Bo | 1 | 12 | Pass | None"
    hue: Text = "Hue | 1 | 5 | Fail | #3"
    expect search(tab, "fail") == [ann, hue]
    expect search(tab, "12") == [bo] and search(tab, "None") == [bo]
    expect search(tab, "#3") == [ann, hue]
    expect search(tab, "#1") == [ann]
    expect search(tab, "hue #3") == [hue]
    expect search(tab, "17") == []
  })
}

test "the filter offers each tester, and the search keeps to the one chosen"
    with scenarios, test_tabs {
  play(() => {
    tab = three_cases()
    tab.click("Filter by Tester")
    expect ["Ann", "Bo", "Cy", "Hal", "Hue"].filter(name => tab.count(role(:checkbox, name)) == 1)
      == ["Ann", "Bo", "Hue"]
    tab.click(role(:checkbox, "Hue"))
    expect rows(tab, ".all-cases") == ["Hue | 1 | 5 | Fail | #3"]
    expect search(tab, "#3") == ["Hue | 1 | 5 | Fail | #3"]
    expect search(tab, "#1") == []
  })
}

// It has room for nine bugs, and values that a number format might write in another way.
fn stores_plan() -> Plan {
  inputs: List<Input> = [
    Input { name: "Degrees", low: -20, high: -10 },
    Input { name: "Year", low: 2030, high: 2040 },
    Input { name: "Shelf", low: 55, high: 58 },
  ]
  limits: List<Condition> = [
    Condition { high: -15 },
    Condition { low: 2035 },
    Condition { low: 57 },
  ]
  rules: List<Rule> = [Rule { id: 1, conditions: limits, answer: "Keep cold" }]
  Plan { title: "Stores", rulebook: Rulebook { inputs, rules, otherwise: "Sell" }, fault_count: 9 }
}

test "a search finds just the rows that show each of its words" with scenarios, test_tabs {
  set_time_limit(2m)
  play(() => {
    (hal, ann, bo) = (new_host("Hal"), joined("Ann"), joined("Bo"))
    _ = opened(hal, stores_plan())
    send_case(ann, [-15, 2035, 57], "Keep cold")
    send_case(bo, [-14, 2040, 58], "Sell")
    send_case(bo, [-10, 2030, 55], "Keep cold")
    scenarios.wait(144h)
    send_case(ann, [-20, 2034, 56], "Sell")

    tab = hal.open_tab("/rounds/1?show=cases")
    everything = rows(tab, ".all-cases")
    expect everything.size == 4

    // Each row whole, each of its words, each half of those, and some that no row shows.
    var searches = Set<Text>.of(["-152035", "true", "false", "ann 58", "bo #"])
    for row in everything {
      searches.add(row.replace(" | ", " "))
      for word in row.replace(" | ", " ").words() {
        for part in [word, word[..(word.size + 1) / 2], word[word.size / 2..]] {
          searches.add(part)
        }
      }
    }

    for words in searches {
      showing = everything.filter(row => {
        words.lower_ascii().words().all(word => row.lower_ascii().contains(word))
      })

      expect (words, search(tab, words)) == (words, showing)
    }

    // The table also takes a number as people write it.
    expect search(tab, "2,035") == search(tab, "2035")
  })
}
