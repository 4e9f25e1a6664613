import test_tabs { BrowserTab, css }
import server/scenarios
import ../../share/plan { Plan }
import ../../share/rulebook { Condition, Rule }
import ../../share/samples { tiny_plan }
import ../../share/templates { Template }
import ../account { joined }
import ../drafts
import ../main { play }
import ../people { new_host }
import ../rounds
import ./drafting { viewing_draft }
import ./reading { rows, stats }

test "a host starts a draft from a template, reads it, and deletes it" with scenarios, test_tabs {
  play(() => {
    tab = new_host("Hal").open_tab("/")
    tab.click("Hosting")
    tab.click("Start Parcel post")
    tab.click("Hosting")
    expect tab.is_visible("6 rules, 16 bugs")
    tab.click(css("a", text: "Parcel post"))
    expect rows(tab, ".rulebook") == [
      "1 | up to 2 | up to 2 | $4",
      "2 | up to 2 | any | $7",
      "3 | up to 10 | up to 3 | $9",
      "4 | 21 or more | 4 or more | Refused",
      "5 | 11 to 20 | up to 2 | $14",
      "6 | 25 or more | any | $30",
      "Else | any | any | $19",
    ]

    tab.click("Delete")
    tab.click("Delete it")
    expect tab.is_visible("You have no drafts.")
  })
}

test "a host opens one round, even if the reply is lost" with scenarios, test_tabs {
  play(() => {
    hal = new_host("Hal")
    tab = viewing_draft(hal, Plan { ..tiny_plan(), fault_count: 4 })
    expect stats(tab) == [
      "Bugs to plant | 4 | drawn from 6 possible",
      "Days | 7 | from when you open it",
      "Cases a day | 3 | 21 in all for each tester",
    ]

    tab.click("Open the round")
    tab.set_network(each(:ok, :lost_reply(1)))
    tab.click("Open it")
    scenarios.wait(40s)
    expect hal.send(Server.rounds.current()).size == 1
    expect tab.address() == "/rounds/1"
  })
}

test "a draft's problems are listed, and keep it from opening" with scenarios, test_tabs {
  play(() => {
    tab = viewing_draft(new_host("Hal"), Plan { ..tiny_plan(), fault_count: 7 })
    expect tab.has_text(css(".problems li"), "only has room for 6 different bugs")
    expect tab.is_disabled("Open the round")
  })
}

test "an answer's twin keeps a draft from opening" with scenarios, test_tabs {
  play(() => {
    tab = new_host("Hal").open_tab("/drafts")
    tab.click("Start From scratch")
    tab.click("Edit")
    tab.type("Answer if no rule matches", "Pass\u{fffc}")
    tab.click("Save and review")
    expect tab.texts(css(".problems li"))
      == ["The answer “Pass” is written in two ways. Check its capitals and spaces."]
    expect tab.is_disabled("Open the round")
  })
}

test "a new draft has 2 cases a day for 5 days, and only the blank one has warnings"
    with scenarios, test_tabs {
  play(() => {
    (title, bugs, suite_size) = each(
      ("Parcel post", 16, 13),
      ("Cinema tickets", 18, 15),
      ("Car hire desk", 24, 17),
      ("From scratch", 3, 2),
    )
    tab = new_host("Hal").open_tab("/drafts")
    tab.click("Start {title}")
    expect stats(tab)[0].starts_with("Bugs to plant | {bugs} | ")
    expect stats(tab)[1..]
      == ["Days | 5 | from when you open it", "Cases a day | 2 | 10 in all for each tester"]
    expect tab.is_visible("{suite_size} cases can catch every possible bug")
    expect tab.count(css(".alert.warning")) == if title == "From scratch" { 2 } else { 0 }
    expect is_called_easy(tab) == (title == "From scratch")
  })
}

fn is_called_easy(tab: BrowserTab) -> Bool { tab.screen().contains("This round is easy") }

test "a draft is called easy if a tester gets a whole suite's cases, and still opens"
    with scenarios, test_tabs {
  play(() => {
    (cases_per_day, days, is_easy) = each((2, 5, true), (3, 3, true), (2, 4, false))
    var plan = Plan { ..Template.parcels.plan(), cases_per_day, days }
    plan.rulebook.rules.truncate(4)
    tab = viewing_draft(new_host("Hal"), plan)
    expect tab.is_visible("9 cases can catch every possible bug")
    expect is_called_easy(tab) == is_easy
    tab.click("Open the round")
    tab.click("Open it")
    expect tab.address() == "/rounds/1"
  })
}

test "a draft whose rule can never apply has no suite, and isn't called easy"
    with scenarios, test_tabs {
  play(() => {
    var plan = Template.blank.plan()
    plan.rulebook.rules.push(Rule { id: 2, conditions: [Condition { low: 15 }], answer: "Merit" })
    tab = viewing_draft(new_host("Hal"), plan)
    expect tab.has_text(css(".problems li"), "Rule 2 never applies")
    expect not tab.screen().contains("every possible bug") and not is_called_easy(tab)
  })
}

test "a draft that plants every bug has a warning, and still opens" with scenarios, test_tabs {
  play(() => {
    fault_count = each(2, 3, 4)
    tab = viewing_draft(new_host("Hal"), Plan { ..Template.blank.plan(), fault_count })
    expect tab.screen().contains("testers can work them all out from the rulebook")
      == (fault_count == 3)
    if fault_count == 4 {
      expect tab.is_disabled("Open the round")
    } else {
      tab.click("Open the round")
      tab.click("Open it")
      expect tab.address() == "/rounds/1"
    }
  })
}

test "a tester isn't offered hosting, and is told why at its address" with scenarios, test_tabs {
  play(() => {
    tab = joined("Ann").open_tab("/")
    expect not tab.is_visible("Hosting") and not tab.is_visible("People")
    tab.visit("/drafts")
    expect tab.is_visible("Only hosts can set a round. An admin can make you one.")
  })
}

test "a draft's map shows where each answer is given" with scenarios, test_tabs {
  set_time_limit(2m)
  play(() => {
    tab = viewing_draft(new_host("Hal"), tiny_plan())
    expect tab.texts(css(".patch")) == ["Small", "Large", "Far"]
    large = css(".patch", text: "Large")
    expect tab.attribute(large, "data-tip") == "Weight 4 to 9, Zone 1 to 2: Large"
    style = tab.attribute(large, "style") else ""
    expect style.contains("grid-area: 1 / 4 / span 2 / span 6")
  })
}

test "each colored map has a key, which names a region that's too narrow for a label"
    with scenarios, test_tabs {
  set_time_limit(2m)
  play(() => {
    tab = new_host("Hal").open_tab("/drafts")
    tab.click("Start Car hire desk")
    expect not tab.texts(css(".patch")).has("Deposit")
    if each(false, true) {
      tab.click("Edit")
    } else {
      tab.click("Open the round")
      tab.click("Open it")
    }

    keys = tab.texts(css(".answer-key .answer")).chunks(5).map(key => key.join(", "))
    expect keys.size == tab.count(css(".map")) > 0
    for key in keys {
      expect key == "Decline, Ask a manager, Deposit, Discount, Standard"
    }
  })
}

test "each of Parcel post's seven answers has its own color, in the key and on the map"
    with scenarios, test_tabs {
  set_time_limit(2m)
  play(() => {
    tab = new_host("Hal").open_tab("/drafts")
    tab.click("Start Parcel post")
    answers = tab.texts(css(".answer-key .answer"))
    colors = answers.map(answer => color_at(tab, css(".answer-key .answer", text: answer)))
    expect answers.size == 7 and Set.of(colors).size == 7
    for at in [0, 5] {
      expect color_at(tab, css(".patch", text: answers[at])) == colors[at]
    }

    expect [answers[0], answers[5]] == ["$4", "$30"]
  })
}

fn color_at(tab: BrowserTab, target: Str) -> List<Text> {
  style = tab.attribute(target, "style") else ""
  style.split(';').list().map(it => Text(it.trim())).filter(it => it.starts_with("--")).sorted()
}
