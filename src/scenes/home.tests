import test_tabs { css }
import server/scenarios { TestClient }
import ../../share/plan { Plan }
import ../../share/samples { tiny_plan }
import ../account { joined }
import ../main { play }
import ../people { new_host }
import ../rounds
import ../setups { Cast, played_round }
import ../steps { opened, send_case }
import ./reading { figures, rows }

// After `played_round`, Ann and Bo tie round 2 with 10 points each, and Bo scores nothing alone in
// round 3. Round 4 is still open, and he has caught four bugs in it. Returns Bo.
fn played_season() -> TestClient {
  Cast { hal, ann, bo, .. } = played_round()
  for number in 2..=4 {
    _ = opened(hal, Plan { ..tiny_plan(), title: "Week {number}" })
  }

  send_case(bo, [3, 1], "Small", round: 2)
  send_case(ann, [3, 2], "Small", round: 2)
  send_case(bo, [1, 1], "Small", round: 3)
  send_case(bo, [4, 2], "Large", round: 4)
  for number in 1..=3 { hal.send(Server.rounds.close(number)) }
  bo
}

test "the first screen has the open round, and who won the earlier ones" with scenarios, test_tabs {
  play(() => {
    tab = played_season().open_tab("/")
    expect tab.texts(css(".round h2")) == ["Week 4"] and tab.is_visible("1 tester")
    expect tab.is_visible("You've caught 4 of 6, and have 2 cases left today.")
    expect rows(tab, ".past-rounds") == [
      "3 | Week 3 | Mar 1, 2027 | Nobody | 1 | 1st",
      "2 | Week 2 | Mar 1, 2027 | Ann and Bo | 2 | 1st",
      "1 | Tiny post | Mar 1, 2027 | Ann | 3 | 2nd",
    ]
    tab.click("Play round 4")
    expect tab.is_visible("Send this case")
  })
}

test "the leaderboard adds up the closed rounds, and not the open one" with scenarios, test_tabs {
  play(() => {
    tab = played_season().open_tab("/")
    tab.click("Leaderboard")
    expect tab.texts(css(".leaders .name, .leaders .badge")) == ["Ann", "Bo", "You", "Cy"]
    expect figures(tab, ".leaders")
      == ["1 | 2 | 2 | 5 | 80", "2 | 3 | 1 | 3 | 40", "3 | 1 | 0 | 0 | 0"]
  })
}

test "a new server says that there's nothing yet" with scenarios, test_tabs {
  play(() => {
    tab = joined("Ann").open_tab("/")
    expect tab.is_visible("No round is open right now.") and not tab.is_visible("Set one")
    expect new_host("Hal").open_tab("/").is_visible("Set one")
    tab.click("Leaderboard")
    expect tab.is_visible("Nobody has finished a round yet.")
    tab.visit("/rounds/1")
    expect tab.is_visible("There's no such round.")
  })
}
