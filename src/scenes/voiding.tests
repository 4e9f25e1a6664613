// `two_small_rounds` says who scored what.
import test_tabs { css }
import server/scenarios { wait }
import ../main { play }
import ../setups { Cast, tiny_round, two_small_rounds }
import ../voiding
import ./reading { figures, rows, stats }

test "an admin voids a round and restores it, and a tester's screens follow"
    with scenarios, test_tabs {
  play(() => {
    Cast { bo, admin, .. } = two_small_rounds()
    (office, tab) = (admin.open_tab("/rounds/2"), bo.open_tab("/rounds/2"))
    office.click("Void the round")
    office.type("Reason", " ")
    office.click("Void it")
    expect office.is_visible("Enter a reason of up to 200 characters.")
    office.type("Reason", "Set up for one player")
    office.click("Void it")
    wait(5s)

    expect tab.texts(css(".void-notice > *")) == [
      "Admin voided this round, so it adds nothing to the leaderboard.",
      "Set up for one player",
    ]
    expect stats(tab)[0] == "Won by | Bo | with 30 points"
    tab.click("Rounds")
    expect rows(tab, ".past-rounds") == [
      "2 | Untitled rulebook | Mar 1, 2027 | Void | 1 | 1st",
      "1 | Untitled rulebook | Mar 1, 2027 | Ann | 2 | 2nd",
    ]
    tab.click("Leaderboard")
    expect tab.texts(css(".leaders .name")) == ["Ann", "Bo"]
    expect figures(tab, ".leaders") == ["1 | 1 | 1 | 2 | 30", "2 | 1 | 0 | 1 | 15"]

    office.click("Restore the round")
    office.click("Restore it")
    wait(5s)
    expect office.count(css(".void-notice")) == 0 and office.is_visible("Void the round")
    expect tab.texts(css(".leaders .name")) == ["Bo", "Ann"]
    expect figures(tab, ".leaders") == ["1 | 2 | 1 | 4 | 45", "2 | 1 | 1 | 2 | 30"]
  })
}

test "a round's host isn't offered voiding or restoring" with scenarios, test_tabs {
  play(() => {
    Cast { hal, admin, .. } = two_small_rounds()
    admin.send(Server.voiding.void(2, "Rigged"))
    tab = hal.open_tab("/rounds/{each(1, 2)}")
    expect tab.is_visible("Standings")
    expect not tab.is_visible("Void the round") and not tab.is_visible("Restore the round")
  })
}

test "an admin isn't offered voiding until a round is closed" with scenarios, test_tabs {
  play(() => {
    admin = tiny_round().admin
    wait(200h)
    tab = admin.open_tab("/rounds/1")
    expect tab.is_visible("Close the round") and not tab.is_visible("Void the round")
  })
}
