// How the case form's fields, its map and the map's slider follow each other.
import test_tabs { BrowserTab, css }
import server/scenarios
import ../../share/templates { Template }
import ../account { joined }
import ../main { play }
import ../people { new_host }
import ../rounds { opened }

const slider = "Car class on the map"

fn hiring_cars() -> BrowserTab {
  _ = opened(new_host("hal"), Template.car_hire.plan())
  joined("ann").open_tab("/rounds/1")
}

fn fields(tab: BrowserTab) -> List<Text> {
  ["Age", "Penalty points", "Car class"].map(label => tab.value(label))
}

// The map has the 63 ages from 18 across, and the 13 counts of points from 0 down.
fn click_map_at(tab: BrowserTab, age: Int, points: Int) {
  tab.hover(css(".target"))
  box = tab.bounding_box(css(".target"))
  (x, y) = ((F64(age - 18) + 0.5) / 63.0, (F64(points) + 0.5) / 13.0)
  tab.point_at(css(".target"), x * box.width, y * box.height)
  tab.click(css(".target"))
}

test "a click on the map keeps a class that was typed alone" with scenarios, test_tabs {
  set_time_limit(2m)
  play(() => {
    tab = hiring_cars()
    tab.type("Car class", "3")
    expect tab.value(slider) == "3"
    click_map_at(tab, 24, 0)
    expect fields(tab) == ["24", "0", "3"]
    tab.click(css(".choices label", text: "Decline"))
    tab.click("Send this case")
    expect tab.count(css(".verdict")) == 1 and not tab.has_text(css(".verdict"), "Wrong answer")
  })
}

test "the map stays at the last class that was allowed" with scenarios, test_tabs {
  set_time_limit(2m)
  play(() => {
    tab = hiring_cars()
    tab.type("Age", "49")
    tab.type("Penalty points", "6")
    tab.type("Car class", "4")
    tab.type("Age", "")
    expect tab.value(slider) == "4"
    tab.type(slider, "2")
    expect fields(tab) == ["", "6", "2"]
    tab.type("Car class", "9")
    expect tab.value(slider) == "2"
    click_map_at(tab, 24, 0)
    expect fields(tab) == ["24", "0", "2"]
  })
}
