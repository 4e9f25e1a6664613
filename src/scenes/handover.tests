// `hals_round` says who is who, and what they sent.
import test_tabs { BrowserTab, css }
import server/scenarios { wait }
import ../../share/templates { Template }
import ../account { signed_in }
import ../main { play }
import ../people { new_host }
import ../setups { hals_round }
import ../steps { hosts, opened, send_case }
import ./reading { figures, stats }

fn hand_to(tab: BrowserTab, name: Str) {
  tab.click("Hand over")
  tab.type("New host", name)
  tab.click("Hand it over")
  wait(5s)
}

fn byline(tab: BrowserTab) -> Text { tab.texts(css(".eyebrow")).join(", ") }

fn buttons(tab: BrowserTab) -> List<Text> { tab.texts(css("main > header .row > button")) }

test "a host hands a round over, and everyone's open tabs follow" with scenarios, test_tabs {
  play(() => {
    cast = hals_round()
    (hal, hals_other) = (cast.hal.open_tab("/rounds/1"), cast.hal.open_tab("/rounds/1"))
    (hue, ann) = (cast.hue.open_tab("/rounds/1"), cast.ann.open_tab("/rounds/1"))
    expect byline(ann) == "Round 1 · hosted by Hal"
    expect buttons(hal) == ["Hand over", "Close the round"] and buttons(hue).is_empty()
    hals_other.click("Hand over")
    hand_to(hal, "Hue")

    for tab in [hal, hals_other, hue, ann] {
      expect byline(tab) == "Round 1 · hosted by Hue · opened by Hal"
      expect tab.count(css("dialog[open], .toast, [role=alert]")) == 0
    }

    for tab in [hal, hals_other] {
      expect buttons(tab).is_empty() and tab.count(css(".stats, [role=tab], form")) == 0
      expect tab.is_visible(
        "You've hosted this round and seen its bugs, so you can't play in it. The results will be here once Hue closes it."
      )
    }

    expect buttons(hue) == ["Hand over", "Close the round"]
    expect stats(hue)[1..] == [
      "Bugs caught by anyone | 3 of 3 | ",
      "Par | 2 | cases catch every bug",
      "Testers | 2 | who sent 4 cases",
    ]
    hue.click("Standings")
    expect hue.texts(css(".standings .name")) == ["Ann", "Bo"]
    expect figures(hue, ".standings") == ["1 | 3 | 35 | 2", "2 | 2 | 20 | 2"]

    for (tab, standing) in [
      (hal, "You've hosted it, so you can't play."),
      (hue, "It was handed to you, with 3 bugs."),
      (ann, "You've caught 3 of 3, and have 0 cases left today."),
    ] {
      tab.click("Rounds")
      expect byline(tab) == "Round 1 · hosted by Hue"
      expect tab.texts(css(".standing p")) == [standing]
    }
  })
}

test "the results name the host who closed the round, and who opened it" with scenarios, test_tabs {
  play(() => {
    cast = hals_round()
    cast.hand(cast.hal, "Hue")
    wait(24h)
    send_case(cast.bo, [10], "Pass")
    hue = cast.hue.open_tab("/rounds/1?show=standings")
    hue.click("Close the round")
    hue.click("Close it")
    for tab in [hue, cast.hal.open_tab("/rounds/1?show=standings")] {
      expect byline(tab) == "Round 1 · hosted by Hue · opened by Hal"
      expect tab.is_visible("Closed early, on day 2 of 5") and buttons(tab).is_empty()
      expect figures(tab, ".standings") == ["1 | 3 | 30 | 2", "2 | 3 | 30 | 3"]
    }
  })
}

test "a round that comes back to whoever opened it is theirs as before" with scenarios, test_tabs {
  play(() => {
    cast = hals_round()
    hal = cast.hal.open_tab("/rounds/1")
    hand_to(hal, "Hue")
    hand_to(cast.hue.open_tab("/rounds/1"), "Ida")
    expect byline(hal) == "Round 1 · hosted by Ida · opened by Hal"
    hand_to(cast.ida.open_tab("/rounds/1"), "Hal")
    expect byline(hal) == "Round 1 · hosted by Hal" and hal.is_visible("Standings")
    expect cast.hal.open_tab("/").is_visible("You planted 3 bugs.")
    hal.click("Close the round")
    hal.click("Close it")
    expect hal.is_visible("Closed early, on day 1 of 5")
  })
}

test "the list has only the names of those who can take over, and nobody is chosen at first"
    with scenarios, test_tabs {
  play(() => {
    (cast, _) = (hals_round(), new_host("Jo"))
    cast.admin.send(Server.people.set_disabled(cast.id("Jo"), true))
    cast.admin.send(Server.people.invite("Kit", "kit@example.com", :host))
    hal = cast.hal.open_tab("/rounds/1")
    hal.click("Hand over")
    expect hal.texts(css("dialog option")) == ["Choose someone", "Admin", "Hue", "Ida"]
    hal.click("Hand it over")
    hal.type("New host", "Hue")
    hal.click("Cancel")
    expect hal.count(css("dialog[open]")) == 0 and hosts(cast.ann) == ("Hal", none)
  })
}

test "if the person chosen starts playing first, the round goes to nobody else"
    with scenarios, test_tabs {
  play(() => {
    cast = hals_round()
    hal = cast.hal.open_tab("/rounds/1")
    hal.click("Hand over")
    hal.type("New host", "Hue")
    send_case(cast.hue, [9], "Fail")
    wait(5s)
    expect hal.texts(css("dialog option")) == ["Choose someone", "Admin", "Ida"]
    hal.click("Hand it over")
    expect hosts(cast.ann) == ("Hal", none)
  })
}

test "a refusal's reason is shown in the dialog" with scenarios, test_tabs {
  play(() => {
    cast = hals_round()
    hal = cast.hal.open_tab("/rounds/1")
    hal.click("Hand over")
    hal.type("New host", "Hue")
    hal.set_network(:late_request(5s))
    hal.click("Hand it over")
    cast.admin.send(Server.people.set_disabled(cast.id("Hue"), true))
    hal.set_network(:ok)
    wait(20s)
    expect hal.has_text(css("dialog[open]"), "Their account is disabled.")
    expect hosts(cast.ann) == ("Hal", none)
  })
}

test "a host who has nobody to hand over to is told so" with scenarios, test_tabs {
  play(() => {
    admin = signed_in("admin")
    tab = admin.open_tab("/rounds/{opened(admin, Template.blank.plan())}")
    tab.click("Hand over")
    expect tab.is_visible("Nobody can take it over right now.")
  })
}

test "once the days are up, only its host is offered a hand-over, even as a tester"
    with scenarios, test_tabs {
  play(() => {
    cast = hals_round()
    wait(121h)
    cast.admin.send(Server.people.set_role(cast.id("Hal"), :tester))
    expect buttons(cast.admin.open_tab("/rounds/1")) == ["Close the round"]
    hand_to(cast.hal.open_tab("/rounds/1"), "Hue")
    expect cast.ann.open_tab("/rounds/1").is_visible(
      "The last day is over. The bugs and the scores will be here once Hue closes the round."
    )
  })
}
