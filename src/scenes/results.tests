// `played_round` says who caught what.
import test_tabs { BrowserTab, css }
import server/scenarios { wait }
import ../../share/plan { Plan }
import ../../share/templates { Template }
import ../account { joined, signed_in }
import ../main { play }
import ../people { new_host }
import ../rounds
import ../setups { Cast, played_round, tiny_round }
import ../steps { opened, send_case }
import ./reading { figures, rows, stats }

fn bos_results() -> BrowserTab {
  Cast { hal, bo, .. } = played_round()
  hal.send(Server.rounds.close(1))
  bo.open_tab("/rounds/1?show=bugs")
}

test "a tester's screen turns to the results when the host closes" with scenarios, test_tabs {
  play(() => {
    Cast { hal, bo, .. } = played_round()
    (host, tester) = (hal.open_tab("/rounds/1"), bo.open_tab("/rounds/1"))
    expect stats(host) == [
      "In the lead | Ann | with 70 points",
      "Bugs caught by anyone | 4 of 6 | ",
      "Par | 3 | cases catch every bug",
      "Testers | 3 | who sent 4 cases",
    ]
    expect not host.is_visible("Send this case")
    expect not tester.is_visible("Close the round") and tester.count(css(".survivor")) == 0

    host.click("Close the round")
    expect host.has_text(css("dialog"), "It's only day 1 of 7.")
    host.click("Close it")
    wait(5s)
    expect stats(tester) == [
      "Won by | Ann | with 70 points",
      "Bugs caught by anyone | 4 of 6 | ",
      "Par | 3 | cases catch every bug",
      "You came | 2nd of 3 | with 30 points, from 2 bugs",
    ]
    expect not host.is_visible("Close the round")
  })
}

test "each survivor is explained, and marked on a map" with scenarios, test_tabs {
  play(() => {
    tab = bos_results()
    expect tab.texts(css(".survivor h3")) == [
      "Rule 1 has Weight “up to 2” instead of “up to 3”",
      "Rule 2 has Zone “4 or more” instead of “3 or more”",
    ]
    expect tab.texts(css(".survivor + .survivor .words p")) == [
      "It shows on 6 of the 27 possible inputs, within Weight 4 to 9, Zone 3.",
      "At Weight 4, Zone 3, the rulebook answers “Far” by rule 2, but this copy answers “Large” by the last line.",
      "Cy tried Weight 9, Zone 3, which would have caught it, but expected the wrong answer.",
    ]
    expect tab.attribute(css(".survivor + .survivor .squares .faulty"), "data-tip")
      == "Weight 4 to 9, Zone 3: this copy says Large"
    expect tab.count(css(".survivor .squares .pin")) == 8
    expect tab.count(css(".survivor .squares .pin.hit")) == 0
  })
}

test "the first three survivors are in full, and the others unfold" with scenarios, test_tabs {
  play(() => {
    tab = tiny_round().hal.open_tab("/rounds/1")
    expect tab.texts(css(".survivor .badge")) == ["Bug 1", "Bug 2", "Bug 3"]
    expect tab.texts(css(".summary > span, .summary > b")) == ["Bug 4", "Bug 5", "Bug 6"]
    expect tab.count(css(".map")) == 3

    tab.click("Rule 2 has Zone “4 or more” instead of “3 or more”")
    expect tab.count(css(".map")) == 4
    expect tab.texts(css(".folded .words p")) == [
      "It shows on 6 of the 27 possible inputs, within Weight 4 to 9, Zone 3.",
      "At Weight 4, Zone 3, the rulebook answers “Far” by rule 2, but this copy answers “Large” by the last line.",
    ]
  })
}

test "with three inputs, a bug's map starts where the bug first shows" with scenarios, test_tabs {
  play(() => {
    var plan = Plan { ..Template.car_hire.plan(), fault_count: 6 }
    plan.rulebook.rules = [plan.rulebook.rules[1]]
    hal = new_host("Hal")
    tab = hal.open_tab("/rounds/{opened(hal, plan)}")
    (slider, hatching) = (".survivor:first-of-type .held input", ".survivor .squares .faulty")
    expect tab.value(css(slider)) == "3" and tab.count(css(hatching)) == 3
    tab.type(css(slider), "2")
    expect tab.value(css(slider)) == "2" and tab.count(css(hatching)) == 2
  })
}

test "a label moves out from under a bug's hatching" with scenarios, test_tabs {
  set_time_limit(2m)
  play(() => {
    tab = tiny_round().hal.open_tab("/rounds/1")
    tab.resize(1280, 2000)

    // The bug covers the lower half of "Large".
    tab.click("Rule 2 has Zone “2 or more” instead of “3 or more”")
    hatching = tab.bounding_box(css(".folded .squares .faulty"))
    expect tab.texts(css(".folded .patch-label")) == ["Small", "Large", "Far"]
    for label in tab.bounding_boxes(css(".folded .patch-label")) {
      expect not label.overlaps(hatching)
    }
  })
}

test "the caught bugs are listed rarest first, with their points" with scenarios, test_tabs {
  play(() => {
    tab = bos_results()
    expect tab.texts(css(".summary > span, .summary > b")).join(", ")
      == "Bug 2, 1 of 3 testers, 20 points, Bug 4, 1 of 3 testers, 20 points, "
        + "Bug 3, You caught it, 2 of 3 testers, 15 points, "
        + "Bug 6, You caught it, 2 of 3 testers, 15 points"

    tab.click("Rule 1 ignores Weight, which should be “up to 3”")
    expect tab.is_visible("Caught by Ann and Bo.")
    expect tab.count(css(".catch .squares .pin.hit")) == 3
    tab.click("Rulebook")
    expect rows(tab, ".rulebook")[0] == "1 | up to 3 | any | Small"
  })
}

test "a catch on a map isn't covered by a wrong answer at its square" with scenarios, test_tabs {
  play(() => {
    Cast { hal, ann, bo, .. } = tiny_round()
    send_case(bo, [3, 1], "Small")
    send_case(ann, [3, 1], "Large")  // She joined after him, so her case is listed later.
    tab = hal.open_tab("/rounds/1")
    tab.click("Rule 1 has Weight “up to 2” instead of “up to 3”")
    expect tab.count(css(".catch .squares .pin.hit")) == 1
    expect tab.count(css(".catch .squares .pin.wrong")) == 0
  })
}

test "a square has one pin, for whoever did best there" with scenarios, test_tabs {
  set_time_limit(2m)
  play(() => {
    Cast { hal, ann, bo, .. } = tiny_round()
    var right = List<Text>(), wrong = List<Text>()
    for (name, tester) in [("Ann", ann), ("Bo", bo)] {
      answers = each("Small", "Large", "Large Far", "Far Small")
      for answer in answers.words() { send_case(tester, [3, 1], answer) }
      if answers.ends_with("Small") { right.push(name) } else { wrong.push(name) }
    }

    // Nothing at that square catches the last bug that's shown in full.
    tab = hal.open_tab("/rounds/1")
    pin = ".survivor:last-of-type .squares .pin"
    expect tab.count(css(pin)) == 1
    expect tab.count(css("{pin}.wrong")) == if right.is_empty() { 1 } else { 0 }
    best = if right.is_empty() { wrong } else { right }
    expect tab.attribute(css(pin), "data-tip") == "{best.join(" and ")}: Weight 3, Zone 1"
  })
}

test "the standings and everyone's cases are listed" with scenarios, test_tabs {
  play(() => {
    tab = bos_results()
    tab.click("Standings")
    expect tab.texts(css(".standings .name")) == ["Ann", "Bo", "Cy"]
    expect figures(tab, ".standings") == ["1 | 4 | 70 | 1", "2 | 2 | 30 | 1", "3 | 0 | 0 | 0"]
    tab.click("Cases")
    expect rows(tab, ".all-cases") == [
      "Ann | 1 | 4 | 2 | Large | #2, #3, #4, #6",
      "Ann | 1 | 5 | 1 | Large | #3, #6",
      "Bo | 1 | 9 | 1 | Large | #3, #6",
      "Cy | 1 | 9 | 3 | Large (wrong) | None",
    ]
  })
}

test "an admin closes a forgotten round that nobody played" with scenarios, test_tabs {
  play(() => {
    cast = tiny_round()
    wait(200h)
    expect not cast.ann.open_tab("/rounds/1").is_visible("Close the round")
    tab = cast.admin.open_tab("/rounds/1")
    tab.click("Close the round")
    tab.click("Close it")
    expect stats(tab)[0] == "Won by | Nobody | " and tab.count(css(".badge.danger")) == 6
    expect tab.is_visible("No bug was caught.")
  })
}

test "the results say if a round was closed before its days were up" with scenarios, test_tabs {
  play(() => {
    (host, open_for) = (signed_in("admin"), each(30h, 120h))
    _ = opened(host, Template.blank.plan())
    wait(open_for)
    host.send(Server.rounds.close(1))
    wait(200h)
    tab = joined("Ann").open_tab("/rounds/1")
    expect tab.texts(css(".alert")).join("")
      == if open_for == 30h { "Closed early, on day 2 of 5" } else { "" }
  })
}

test "the question before closing points out the days that are left, but not the last one"
    with scenarios, test_tabs {
  play(() => {
    (hal, (open_for, day)) = (new_host("Hal"), each((80h, 4), (100h, 5)))
    _ = opened(hal, Template.blank.plan())
    wait(open_for)
    tab = hal.open_tab("/rounds/1")
    tab.click("Close the round")
    expect tab.has_text(css("dialog"), "It's only day {day} of 5.") == (day == 4)
    tab.click("Close it")
    expect tab.is_visible("Closed early, on day {day} of 5")
  })
}

test "a host's round says what only they can see, until they close it" with scenarios, test_tabs {
  play(() => {
    notice = "Only you can see the bugs, par, the cases and the scores until you close the round."
    hal = new_host("Hal")
    tab = hal.open_tab("/rounds/{opened(hal, Template.blank.plan())}")
    expect tab.is_visible(notice) and tab.texts(css("h2"))[0] == "Still at large"
    for part in ["Standings", "Cases"] {
      tab.click(part)
      expect tab.is_visible("Nobody has sent a case.")
    }

    tab.click("Bugs")
    tab.click("Close the round")
    tab.click("Close it")
    expect not tab.is_visible(notice) and tab.texts(css("h2"))[0] == "The ones that got away"
  })
}
