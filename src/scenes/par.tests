import test_tabs { css }
import server/scenarios { TestClient, wait }
import ../../share/plan { Plan }
import ../../share/samples { letters_plan }
import ../../share/templates { Template }
import ../account { joined, signed_in }
import ../main { play }
import ../people { new_host }
import ../report
import ../rounds
import ../setups { Cast, tied_round }
import ../steps { opened, send_case }
import ./reading { rows, stats }

test "par is a headline, and its suite is a table and on the map" with scenarios, test_tabs {
  play(() => {
    (hal, cy) = (new_host("Hal"), joined("Cy"))
    hal.send(Server.rounds.close(opened(hal, letters_plan())))
    tab = cy.open_tab("/rounds/1")
    expect stats(tab)[2] == "Par | 5 | cases catch every bug"
    tab.click(css("[role=tab]", text: "Par"))
    expect rows(tab, ".suite") == [
      "1 | 3 | 4 | $7 | #2, #3, #6",
      "2 | 2 | 1 | $4 | #1",
      "3 | 3 | 5 | $9 | #2, #3, #7",
      "4 | 4 | 1 | $7 | #3, #4",
      "5 | 5 | 1 | $9 | #3, #5",
    ]
    expect tab.texts(css(".squares .suite-pin")) == ["1", "2", "3", "4", "5"]
    expect tab.attribute(css(".suite-pin", text: "3"), "data-tip") == "Case 3: Weight 3, Zone 5"
    expect tab.texts(css(".answer-key .answer")) == ["$4", "$7", "$9"]
  })
}

test "until the close, only the host is shown par" with scenarios, test_tabs {
  play(() => {
    Cast { hal, ann, .. } = tied_round()
    (host, tester) = (hal.open_tab("/rounds/1?show=par"), ann.open_tab("/rounds/1?show=par"))
    expect stats(host)[2] == "Par | 2 | cases catch every bug"
    expect rows(host, ".suite") == ["1 | 9 | Fail | #1, #3", "2 | 10 | Pass | #2"]
    expect not tester.is_visible("Par") and tester.count(css(".suite, .suite-pin")) == 0
  })
}

// Opens "From scratch" with two bugs until they're "9 or more" and `other`, which is 0 for the
// dropped condition. Returns that round's number.
fn opened_with_9_and(host: TestClient, other: Int) -> Int {
  for _ in 0..100 {
    number = opened(host, Plan { ..Template.blank.plan(), fault_count: 2 })
    faults = host.send(Server.report.of_round(number)).faults
    if faults.map(it => Int(it.fault.condition_in(it.fault.altered).low else 0)) == [9, other] {
      return number
    }
  }

  panic("a third of the rounds have those bugs")
}

test "par depends on the bugs, yet a player can't tell two rounds apart" with scenarios, test_tabs {
  set_time_limit(2m)
  play(() => {
    hal = new_host("Hal")
    numbers = [opened_with_9_and(hal, 0), opened_with_9_and(hal, 11)]
    expect numbers.map(number => copy stats(hal.open_tab("/rounds/{number}"))[2])
      == ["Par | 1 | case catches every bug", "Par | 2 | cases catch every bug"]

    player = if each(false, true) { signed_in("admin") } else { joined("Ann") }
    for number in numbers { send_case(player, [15], "Pass", round: number) }
    wait(each(0h, 121h))
    screens = numbers.map(number => {
      expect player.send(Server.report.of_round(number)) fails e and e.kind is :forbidden
      tab = player.open_tab("/rounds/{number}?show=par")
      tab.texts(css("main > :not(header)"))
    })

    expect screens[0] == screens[1] and screens[0].join("").contains("Your cases")
  })
}

test "with three inputs, the map says which cases the slider would show" with scenarios, test_tabs {
  set_time_limit(2m)
  play(() => {
    var plan = Plan { ..Template.car_hire.plan(), fault_count: 6 }
    plan.rulebook.rules = [plan.rulebook.rules[1]]
    hal = new_host("Hal")
    tab = hal.open_tab("/rounds/{opened(hal, plan)}?show=par")
    expect rows(tab, ".suite") == [
      "1 | 18 | 0 | 2 | Standard | #4, #6",
      "2 | 24 | 0 | 3 | Decline | #1, #5",
      "3 | 25 | 0 | 3 | Standard | #2, #3",
    ]
    expect tab.texts(css(".suite-pin, .elsewhere"))
      == ["1", "Slide Car class to see cases 2 and 3."]
    tab.type("Car class on the map", "3")
    expect tab.texts(css(".suite-pin, .elsewhere")) == ["2", "3", "Slide Car class to see case 1."]
  })
}

test "pins on each side of a boundary don't cover each other" with scenarios, test_tabs {
  set_time_limit(2m)
  play(() => {
    var plan = Template.blank.plan()
    plan.rulebook.inputs[0].high = 100
    hal = new_host("Hal")
    tab = hal.open_tab("/rounds/{opened(hal, plan)}?show=par")
    pins = tab.bounding_boxes(css(".suite-pin"))
    expect pins.size == 2 and pins[1].x - pins[0].x >= pins[0].width - 1.0
  })
}

test "a suite and the standings fit the screen, even on a phone" with scenarios, test_tabs {
  set_time_limit(2m)
  play(() => {
    hal = new_host("Hal")
    _ = opened(hal, Template.car_hire.plan())
    send_case(joined("Ann"), [30, 2, 3], "Discount")
    (part, table) = each(("par", ".suite"), ("standings", ".standings"))
    tab = hal.open_tab("/rounds/1?show={part}")
    for width in [390, 1280] {
      tab.resize(width, 800)
      (frame, cells) = (tab.bounding_box(css(table)), tab.bounding_box(css("{table} table")))
      expect cells.width <= frame.width + 1.0
    }
  })
}
