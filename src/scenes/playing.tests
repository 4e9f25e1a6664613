import test_tabs { BrowserTab, css }
import server/scenarios { wait }
import ../../share/templates { Template }
import ../account { joined }
import ../cases
import ../main { play }
import ../people { new_host }
import ../rounds
import ../setups { Cast, tiny_round }
import ../steps { opened, send_case }
import ./reading { rows, stats }

fn send_by_form(tab: BrowserTab, weight: Int, zone: Int, answer: Str) {
  tab.type("Weight", "{weight}")
  tab.type("Zone", "{zone}")
  tab.click(css(".choices label", text: answer))
  tab.click("Send this case")
}

fn verdict(tab: BrowserTab) -> Text { tab.texts(css(".verdict")).join("") }

test "a tester spends a day's cases, and reads what each exposed" with scenarios, test_tabs {
  play(() => {
    cast = tiny_round()
    tab = cast.ann.open_tab("/rounds/1")
    send_case(cast.bo, [3, 1], "Small")
    expect tab.is_visible("You haven't sent a case yet.")

    send_by_form(tab, 9, 1, "Large")
    expect verdict(tab) == "Caught! It exposed 2 copies, and you have 2 new bugs."
    send_by_form(tab, 4, 3, "Large")
    expect verdict(tab) == "Wrong answer, so it caught nothing. By rule 2, it's “Far”."
    send_by_form(tab, 4, 1, "Large")
    expect verdict(tab) == "Caught! It exposed 3 copies, and you have 1 new bug."

    expect tab.is_disabled("No cases left today")
    expect stats(tab) == [
      "Bugs you've caught | 3 of 6 | ",
      "Cases left today | 0 | 3 new cases in 23 hours",
      "Testers | 2 | Ann and Bo",
    ]
    expect rows(tab, ".my-cases") == [
      "3 | 1 | 4 | 1 | Large | 3 | 1",
      "2 | 1 | 4 | 3 | Large (wrong) | 0 | 0",
      "1 | 1 | 9 | 1 | Large | 2 | 2",
    ]
    expect tab.count(css(".tally > span")) == 6 and tab.count(css(".tally .caught")) == 3
    expect tab.count(css(".squares .pin.hit")) == 2
    expect tab.attribute(css(".squares .pin.wrong"), "data-tip") == "Weight 4, Zone 3: exposed 0"
  })
}

test "the screens date each case, and count a bug once all week" with scenarios, test_tabs {
  play(() => {
    Cast { hal, ann, .. } = tiny_round()
    send_case(ann, [9, 1], "Large")
    wait(96h)
    tab = ann.open_tab("/rounds/1")
    send_by_form(tab, 4, 1, "Large")
    expect verdict(tab) == "Caught! It exposed 3 copies, and you have 1 new bug."
    expect stats(tab)[0] == "Bugs you've caught | 3 of 6 | "
    expect rows(tab, ".my-cases")
      == ["2 | 5 | 4 | 1 | Large | 3 | 1", "1 | 1 | 9 | 1 | Large | 2 | 2"]

    hal.send(Server.rounds.close(1))
    wait(5s)
    expect stats(tab)[0] == "Won by | Ann | with 30 points"
    tab.click("Cases")
    expect rows(tab, ".all-cases")
      == ["Ann | 1 | 9 | 1 | Large | #3, #6", "Ann | 5 | 4 | 1 | Large | #2, #3, #6"]
  })
}

test "a tester is told when a right answer finds nothing new" with scenarios, test_tabs {
  play(() => {
    tab = tiny_round().ann.open_tab("/rounds/1")
    send_by_form(tab, 1, 1, "Small")
    expect verdict(tab) == "Right answer, but every copy gives it too."
    send_by_form(tab, 3, 1, "Small")
    send_by_form(tab, 3, 2, "Small")
    expect verdict(tab) == "It exposed 1 copy, which you'd already caught."
  })
}

test "a slip in the form is explained, and costs nothing" with scenarios, test_tabs {
  play(() => {
    tab = tiny_round().ann.open_tab("/rounds/1")
    send_by_form(tab, 1, 1, "Small")
    tab.click("Send this case")
    expect tab.is_visible("Choose the answer that you expect.")
    send_by_form(tab, 1, 1, "Small")
    expect tab.is_visible("You've already tried that, so it hasn't cost you a case.")
    send_by_form(tab, 10, 1, "Large")
    expect tab.is_visible("Choose Weight from 1 to 9, and Zone from 1 to 3.")
    expect stats(tab)[1].starts_with("Cases left today | 2 |")
  })
}

test "a case costs one and gets its verdict, whatever the network does" with scenarios, test_tabs {
  play(() => {
    tab = tiny_round().ann.open_tab("/rounds/1")
    tab.set_network(each(:lost_request(1), :lost_reply(1), :repeat(5s)))
    send_by_form(tab, 4, 2, "Large")
    wait(45s)
    expect verdict(tab) == "Caught! It exposed 4 copies, and you have 4 new bugs."
    expect rows(tab, ".my-cases").size == 1
  })
}

test "a case is refused if another device has just spent the last one" with scenarios, test_tabs {
  play(() => {
    ann = tiny_round().ann
    tab = ann.open_tab("/rounds/1")
    tab.set_network(:late_request(2s))
    send_by_form(tab, 4, 2, "Large")
    for zone in 1..=3 { send_case(ann, [1, zone], "Small") }
    wait(10s)
    expect tab.is_visible("You've used all of today's cases.")
  })
}

test "a screen that's left open gets the next day's cases, and sees the round end"
    with scenarios, test_tabs {
  play(() => {
    ann = tiny_round().ann
    wait(144h - 1m)
    for zone in 1..=3 { send_case(ann, [1, zone], "Small") }
    tab = ann.open_tab("/rounds/1")
    expect tab.is_disabled("No cases left today")
    wait(70s)
    expect stats(tab)[1] == "Cases left today | 3 | There are no more days"
    expect tab.texts(css(".stage")) == ["Day 7 of 7 · ends Mar 8, 9:00 AM"]

    tab.hide()
    wait(24h)
    tab.show()
    wait(5s)
    expect tab.is_visible("Waiting to be closed") and not tab.is_visible("Send this case")
  })
}

test "a click on the map fills in that square's inputs" with scenarios, test_tabs {
  set_time_limit(2m)
  play(() => {
    tab = tiny_round().ann.open_tab("/rounds/1")
    tab.click(css(".target"))  // This clicks its middle.
    expect tab.value("Weight") == "5" and tab.value("Zone") == "2"
  })
}

test "a case is pinned at its own square" with scenarios, test_tabs {
  set_time_limit(2m)
  play(() => {
    ann = tiny_round().ann
    send_case(ann, [7, 2], "Large")
    style = ann.open_tab("/rounds/1").attribute(css(".pin-spot"), "style") else ""
    expect style.contains("grid-area: 2 / 7")
  })
}

test "the map's slider sets a third input, and shows that value's pins" with scenarios, test_tabs {
  play(() => {
    (_, ann) = (opened(new_host("Hal"), Template.car_hire.plan()), joined("Ann"))
    send_case(ann, [40, 1, 3], "Discount")
    tab = ann.open_tab("/rounds/1")
    tab.type("Age", "30")
    tab.type("Penalty points", "5")
    tab.type("Car class", "2")
    expect tab.value("Car class on the map") == "2" and tab.count(css(".squares .pin")) == 0
    tab.type("Car class on the map", "3")
    expect tab.value("Car class") == "3" and tab.value("Age") == "30"
    expect tab.count(css(".squares .pin")) == 1
  })
}
