import test_tabs { BrowserTab, css }
import server/scenarios { wait }
import ../main { play }
import ../rounds
import ../setups { Cast, letters_round, tied_round }
import ../voiding
import ./reading { figures, rows }

fn chosen_tab(tab: BrowserTab) -> Text { tab.texts(css("[role=tab][aria-selected=true]")).join("") }

test "a tester who caught every bug can be under par" with scenarios, test_tabs {
  play(() => {
    tab = letters_round().ann.open_tab("/rounds/1")
    expect rows(tab, ".remarks") == [
      "1 | 1 | 5 | 1 | $9 | New bugs #3, #5",
      "2 | 1 | 2 | 1 | $4 | New bug #1",
      "3 | 1 | 4 | 4 | $7 | New bugs #4, #6",
      "4 | 1 | 3 | 5 | $9 | New bugs #2, #7",
    ]
    expect tab.texts(css(".against-par > *"))
      == ["1 under par", "You needed 4 cases to catch every bug."]
    expect not tab.is_visible("To catch the rest")
  })
}

test "a tester reads a remark on each case, and how to catch the rest, even in a void round"
    with scenarios, test_tabs {
  play(() => {
    Cast { bo, admin, .. } = letters_round()
    if each(false, true) { admin.send(Server.voiding.void(1, "A trial")) }
    tab = bo.open_tab("/rounds/1")
    expect rows(tab, ".remarks") == [
      "1 | 1 | 1 | 1 | $4 | Exposed nothing",
      "2 | 1 | 3 | 5 | $7 (wrong) | Wrong answer. “$9” would have exposed 3 bugs.",
      "3 | 1 | 3 | 1 | $7 | New bugs #2, #3",
      "4 | 1 | 3 | 2 | $7 | Nothing new",
      "5 | 1 | 2 | 1 | $4 | New bug #1",
      "6 | 1 | 2 | 2 | $4 | Nothing new",
    ]
    expect tab.is_visible("To catch the rest") and tab.count(css(".against-par")) == 0
    expect rows(tab, ".suite")
      == ["1 | 4 | 4 | $7 | #4, #6", "2 | 3 | 5 | $9 | #7", "3 | 5 | 1 | $9 | #5"]
    tab.click("Standings")
    expect figures(tab, ".standings")[1] == "2 | 3 | 30 | 5"
  })
}

test "the close turns a tester's screen to their round, at par or over it"
    with scenarios, test_tabs {
  play(() => {
    Cast { hal, ann, cy, .. } = tied_round()
    (anns, cys) = (ann.open_tab("/rounds/1"), cy.open_tab("/rounds/1"))
    expect not anns.is_visible("Your round")
    hal.send(Server.rounds.close(1))
    wait(5s)
    expect anns.texts(css(".against-par strong")) == ["Par"]
    expect cys.texts(css(".against-par strong")) == ["1 over par"]
    expect rows(cys, ".remarks") == [
      "1 | 1 | 9 | Pass (wrong) | Wrong answer. “Fail” would have exposed 2 bugs.",
      "2 | 1 | 9 | Fail | New bugs #1, #3",
      "3 | 2 | 10 | Pass | New bug #2",
    ]
  })
}

test "a link's tab comes before Your round, and lasts through a reload" with scenarios, test_tabs {
  play(() => {
    tab = letters_round().bo.open_tab("/rounds/1?show=standings")
    expect chosen_tab(tab) == "Standings"
    tab.click("Bugs")
    tab.reload()
    expect chosen_tab(tab) == "Bugs"
    tab.visit("/rounds/1")
    expect chosen_tab(tab) == "Your round"
  })
}

test "whoever didn't play has no Your round, even from a link to it" with scenarios, test_tabs {
  play(() => {
    Cast { hal, cy, .. } = letters_round()
    reader = if each(false, true) { hal } else { cy }
    tab = reader.open_tab(each("/rounds/1", "/rounds/1?show=your_round"))
    expect tab.texts(css("[role=tab]")) == ["Bugs", "Standings", "Par", "Cases", "Rulebook"]
    expect chosen_tab(tab) == "Bugs" and tab.is_visible("Every bug was caught.")
  })
}
