// How the case form's fields, its map and the map's slider follow each other.
import test_tabs { BrowserTab, css }
import server/scenarios
import ../../share/plan { Plan }
import ../../share/rulebook { Condition, Input, Rule, Rulebook }
import ../../share/templates { Template }
import ../account { joined }
import ../main { play }
import ../people { new_host }
import ../steps { opened }

const slider = "Car class on the map"

fn hiring_cars() -> BrowserTab {
  _ = opened(new_host("Hal"), Template.car_hire.plan())
  joined("Ann").open_tab("/rounds/1")
}

fn fields(tab: BrowserTab) -> List<Text> {
  ["Age", "Penalty points", "Car class"].map(label => tab.value(label))
}

// The map has the 63 ages from 18 across, and the 13 counts of points from 0 down.
fn click_map_at(tab: BrowserTab, age: Int, points: Int) {
  tab.hover(css(".target"))
  box = tab.bounding_box(css(".target"))
  (x, y) = ((F64(age - 18) + 0.5) / 63.0, (F64(points) + 0.5) / 13.0)
  tab.point_at(css(".target"), x * box.width, y * box.height)
  tab.pointer_down()
  tab.pointer_up()
}

test "a click on the map keeps a class that was typed alone" with scenarios, test_tabs {
  set_time_limit(2m)
  play(() => {
    tab = hiring_cars()
    tab.type("Car class", "3")
    expect tab.value(slider) == "3"
    click_map_at(tab, 24, 0)
    expect fields(tab) == ["24", "0", "3"]
    tab.click(css(".choices label", text: "Decline"))
    tab.click("Send this case")
    expect tab.count(css(".verdict")) == 1 and not tab.has_text(css(".verdict"), "Wrong answer")
  })
}

test "the map stays at the last class that was allowed" with scenarios, test_tabs {
  set_time_limit(2m)
  play(() => {
    tab = hiring_cars()
    tab.type("Age", "49")
    tab.type("Penalty points", "6")
    tab.type("Car class", "4")
    tab.type("Age", "")
    expect tab.value(slider) == "4"
    tab.type(slider, "2")
    expect fields(tab) == ["", "6", "2"]
    tab.type("Car class", "9")
    expect tab.value(slider) == "2"
    click_map_at(tab, 24, 0)
    expect fields(tab) == ["24", "0", "2"]
  })
}

// ## Any steps, against a model

// The map has these across, down and on its slider, wherever the rulebook lists them.
table Axis | label: Str | low: Int | high: Int {
  across   | "Length"   | 1        | 7
  down     | "Width"    | 1        | 5
  held     | "Height"   | 2        | 4
}

type Position = Int where 0 <= it <= 2
type Digit = Int where 0 <= it <= 9
type Height = Int where 2 <= it <= 4
type Step = enter(Axis, Digit) | enter_height(Height) | empty(Axis) | slide(Height) | click_middle

fn boxes_plan(slider_at: Int) -> Plan {
  var axes: List<Axis> = [:across, :down]
  axes.insert(slider_at, :held)
  rule = Rule { id: 1, conditions: axes.map(_ => Condition { high: 3 }), answer: "Small" }
  inputs = axes.map(axis => Input { name: axis.label, low: axis.low, high: axis.high })
  Plan {
    title: "Boxes",
    rulebook: Rulebook { inputs, rules: [rule], otherwise: "Large" },
    fault_count: 1,
  }
}

test "the slider is at its field's last allowed value, and nothing else changes what was typed" (
  slider_at: Position,
  steps: [Step; 16],
) with scenarios, test_tabs {
  set_time_limit(5m)
  play(() => {
    _ = opened(new_host("Hal"), boxes_plan(slider_at))
    tab = joined("Ann").open_tab("/rounds/1")
    var typed: List<Text> = ["", "", ""], height = "2"
    for step in steps {
      match step {
        :enter(axis, digit) => {
          tab.type(axis.label, "{digit}")
          typed[Int(axis)] = "{digit}"
        }
        :enter_height(value) => {
          tab.type("Height", "{value}")
          typed[2] = "{value}"
        }
        :empty(axis) => {
          tab.type(axis.label, "")
          typed[Int(axis)] = ""
        }
        :slide(value) => if "{value}" != height {
          tab.type("Height on the map", "{value}")
          typed[2] = "{value}"
        }
        :click_middle => {
          tab.click(css(".target"))
          typed = ["4", "3", height]
        }
      }

      if typed[2] is "2" | "3" | "4" { height = typed[2] }
      expect Axis.all.map(axis => tab.value(axis.label)) == typed
      expect tab.value("Height on the map") == height
    }
  })
}
