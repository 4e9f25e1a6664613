// `tied_round` says who sent what.
import test_tabs { css }
import server/scenarios { kill, start }
import ../main { play }
import ../rounds
import ../setups { Cast, tied_round }
import ./reading { figures, rows, stats }

test "fewer cases win a tie, for the host before the close and for everyone after it"
    with scenarios, test_tabs {
  play(() => {
    Cast { hal, cy, .. } = tied_round()
    is_closed = each(false, true)
    if is_closed { hal.send(Server.rounds.close(1)) }
    tab = (if is_closed { cy } else { hal }).open_tab("/rounds/1?show=standings")
    expect stats(tab)[0].ends_with(" | Ann and Bo | with 65 points")
    expect tab.texts(css(".standings .name")) == ["Ann", "Bo", "Cy", "Di", "Eve", "Flo"]
    expect figures(tab, ".standings") == [
      "1 | 3 | 65 | 2",
      "1 | 3 | 65 | 2",
      "3 | 3 | 65 | 3",
      "4 | 2 | 40 | 1",
      "5 | 0 | 0 | 0",
      "5 | 0 | 0 | 0",
    ]
  })
}

test "wins follow the standings, but the leaderboard's places go by points"
    with scenarios, test_tabs {
  play(() => {
    Cast { hal, cy, .. } = tied_round()
    hal.send(Server.rounds.close(1))
    kill()
    start([])
    tab = cy.open_tab("/")
    expect rows(tab, ".past-rounds")
      == ["1 | Untitled rulebook | Mar 2, 2027 | Ann and Bo | 6 | 3rd"]
    tab.click("Leaderboard")
    expect tab.texts(css(".leaders .name"))[..3] == ["Ann", "Bo", "Cy"]
    expect figures(tab, ".leaders")[..4]
      == ["1 | 1 | 1 | 3 | 65", "1 | 1 | 1 | 3 | 65", "1 | 1 | 0 | 3 | 65", "4 | 1 | 0 | 2 | 40"]
  })
}

test "a round tells its testers how ties are settled while they play" with scenarios, test_tabs {
  play(() => {
    tab = tied_round().ann.open_tab("/rounds/1")
    expect tab.is_visible("New case")
    expect tab.has_text(css(".ties"), "On equal points, whoever needed fewer cases comes first.")
  })
}
