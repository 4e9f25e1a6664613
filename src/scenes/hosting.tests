import test_tabs { css }
import server/scenarios
import ../../share/plan { Plan }
import ../../share/samples { tiny_plan }
import ../account { joined }
import ../drafts { drafted }
import ../main { play }
import ../people { new_host }
import ../rounds
import ./reading { rows, stats }

test "a host starts a draft from a template, reads it, and deletes it" with scenarios, test_tabs {
  play(() => {
    tab = new_host("hal").open_tab("/")
    tab.click("Hosting")
    tab.click("Start Parcel post")
    tab.click("Hosting")
    expect tab.is_visible("6 rules, 16 bugs")
    tab.click(css("a", text: "Parcel post"))
    expect rows(tab, ".rulebook") == [
      "1 | up to 2 | up to 2 | $4",
      "2 | up to 2 | any | $7",
      "3 | up to 10 | up to 3 | $9",
      "4 | 21 or more | 4 or more | Refused",
      "5 | 11 to 20 | up to 2 | $14",
      "6 | 25 or more | any | $30",
      "Else | any | any | $19",
    ]

    tab.click("Delete")
    tab.click("Delete it")
    expect tab.is_visible("You have no drafts.")
  })
}

test "a host opens one round, even if the reply is lost" with scenarios, test_tabs {
  play(() => {
    hal = new_host("hal")
    tab = hal.open_tab("/drafts/{drafted(hal, Plan { ..tiny_plan(), fault_count: 4 }).id}")
    expect stats(tab) == [
      "Bugs to plant | 4 | drawn from 6 possible",
      "Days | 7 | from when you open it",
      "Cases a day | 3 | 21 in all for each tester",
    ]

    tab.click("Open the round")
    tab.set_network(each(:ok, :lost_reply(1)))
    tab.click("Open it")
    scenarios.wait(40s)
    expect hal.send(Server.rounds.current()).size == 1
    expect tab.address() == "/rounds/1"
  })
}

test "a draft's problems are listed, and keep it from opening" with scenarios, test_tabs {
  play(() => {
    hal = new_host("hal")
    tab = hal.open_tab("/drafts/{drafted(hal, Plan { ..tiny_plan(), fault_count: 7 }).id}")
    expect tab.has_text(css(".problems li"), "only has room for 6 different bugs")
    expect tab.is_disabled("Open the round")
  })
}

test "a tester isn't offered hosting, and is told why at its address" with scenarios, test_tabs {
  play(() => {
    tab = joined("ann").open_tab("/")
    expect not tab.is_visible("Hosting") and not tab.is_visible("People")
    tab.visit("/drafts")
    expect tab.is_visible("Only hosts can set a round. An admin can make you one.")
  })
}

test "a draft's map shows where each answer is given" with scenarios, test_tabs {
  set_time_limit(2m)
  play(() => {
    hal = new_host("hal")
    tab = hal.open_tab("/drafts/{drafted(hal, tiny_plan()).id}")
    expect tab.texts(css(".patch")) == ["Small", "Large", "Far"]
    large = css(".patch", text: "Large")
    expect tab.attribute(large, "data-tip") == "Weight 4 to 9, Zone 1 to 2: Large"
    style = tab.attribute(large, "style") else ""
    expect style.contains("grid-area: 1 / 4 / span 2 / span 6")
  })
}
