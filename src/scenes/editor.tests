// Writing a draft in one tab.
import test_tabs { css }
import server/scenarios
import ../../share/samples { tiny_plan }
import ../../share/templates { Template }
import ../main { play }
import ../people { new_host }
import ./drafting { editing_draft, make }
import ./reading { rows }

test "a host writes a rulebook from scratch" with scenarios, test_tabs {
  play(() => {
    tab = new_host("Hal").open_tab("/drafts")
    tab.click("Start From scratch")
    tab.click("Edit")
    tab.type("Title", "Exam board")
    tab.click("Add an input")
    tab.type("Input 2", "Tries")
    tab.type("Highest of input 2", "3")
    tab.click("Add a rule")
    tab.type("Rule 2: Score from", "7")
    tab.type("Rule 2: Tries up to", "2")
    tab.type("Rule 2: Answer", "Resit")
    expect tab.texts(css(".patch")).has("Resit")
    tab.click("Save and review")
    expect tab.texts(css("h1")) == ["Exam board"]
    expect rows(tab, ".rulebook") == [
      "1 | 10 or more | any | Pass",
      "2 | 7 or more | up to 2 | Resit",
      "Else | any | any | Fail",
    ]
  })
}

test "on a wide screen, the map stays in sight beside the last rule" with scenarios, test_tabs {
  set_time_limit(2m)
  play(() => {
    tab = editing_draft(new_host("Hal"), Template.car_hire.plan())
    tab.resize(each(1024, 1440), 700)
    tab.type("Rule 7: Answer", "Bargain")
    tab.hover("Rule 7: Answer")
    (map, field) = (tab.bounding_box(css(".colored-map")), tab.bounding_box("Rule 7: Answer"))
    for box in [map, field] { expect box.y >= 0.0 and box.y + box.height <= 700.0 }
    expect map.x >= field.x + field.width
    expect tab.texts(css(".answer-key .answer")).has("Bargain")
  })
}

test "removing an input removes its own conditions" with scenarios, test_tabs {
  play(() => {
    tab = editing_draft(new_host("Hal"), tiny_plan())
    tab.click("Remove input 1")
    tab.click("Remove it")
    expect tab.is_visible("Rule 2 never applies, since the rules above it match first.")
    tab.click("Remove rule 1")
    tab.click("Save and review")
    expect rows(tab, ".rulebook") == ["1 | 3 or more | Far", "Else | any | Large"]
  })
}

test "the editor keeps a rulebook to 1 to 3 inputs, and 12 rules" with scenarios, test_tabs {
  play(() => {
    tab = editing_draft(new_host("Hal"), Template.blank.plan())
    expect tab.is_disabled("Remove input 1")
    tab.click("Add an input")
    expect tab.is_enabled("Remove input 1")
    tab.click("Add an input")
    expect tab.is_visible("Input 3") and not tab.is_visible("Add an input")

    for _ in 2..=12 { tab.click("Add a rule") }
    expect tab.count(css(".rule-row")) == 12 and tab.is_disabled("Add a rule")
  })
}

test "a host puts the rules in another order" with scenarios, test_tabs {
  set_time_limit(2m)
  play(() => {
    tab = editing_draft(new_host("Hal"), tiny_plan())
    tab.press_in("Move rule 1", "space")
    tab.press("down")
    tab.press("space")
    tab.click("Save and review")
    expect rows(tab, ".rulebook")[..2] == ["1 | any | 3 or more | Far", "2 | up to 3 | any | Small"]
  })
}

test "a mistake is explained at its field, and nothing is saved" with scenarios, test_tabs {
  play(() => {
    tab = editing_draft(new_host("Hal"), tiny_plan())
    tab.type("Title", "Changed")
    tab.type("Days", "30")
    tab.click("Save and review")
    expect tab.is_visible("A round lasts from 1 to 14 days.") and tab.value("Title") == "Changed"
    tab.click("Cancel")
    expect tab.texts(css("h1")) == ["Tiny post"]
  })
}

test "a range that's too long gets a warning in place of the map" with scenarios, test_tabs {
  play(() => {
    tab = editing_draft(new_host("Hal"), tiny_plan())
    tab.type("Highest of input 1", each("9999", "0"))
    expect tab.is_visible("The highest Weight has to be 1 to 100 above the lowest.")
    expect tab.count(css(".map")) == 0
  })
}

test "the map's slider stays where it was put, as far as its input's range allows"
    with scenarios, test_tabs {
  play(() => {
    tab = editing_draft(new_host("Hal"), Template.car_hire.plan())
    tab.type("Car class on the map", "4")
    tab.type("Rule 1: Answer", "No")
    expect tab.value("Car class on the map") == "4" and tab.texts(css(".patch")).has("No")
    for (highest, held) in [("3", "3"), ("5", "4")] {
      tab.type("Highest of input 3", highest)
      expect tab.value("Car class on the map") == held
    }
  })
}

test "a third input's range can be upside down while it's being typed" with scenarios, test_tabs {
  play(() => {
    tab = editing_draft(new_host("Hal"), tiny_plan())
    make(tab, :add_input)
    tab.type("Highest of input 3", "0")
    tab.type("Highest of input 3", "5")
    expect tab.count(css(".map")) == 1
  })
}
