// Nobody's name changes how the words and figures around it read.
import test_tabs { css }
import server/scenarios
import ../../share/templates { Template }
import ../account { joined }
import ../cases
import ../main { play }
import ../names { rename }
import ../people { new_host }
import ../rounds { opened }

test "a name is shown without its direction controls, and otherwise as it is"
    with scenarios, test_tabs {
  play(() => {
    (saved, shown) = each(
      ("Bo\u{202e}", "Bo"),
      ("\u{202e}euH", "euH"),
      ("שרה", "שרה"),
      ("ليلى", "ليلى"),
      ("علی\u{200c}رضا", "علی\u{200c}رضا"),
      ("👩\u{200d}🔬", "👩\u{200d}🔬"),
    )
    (hal, bo) = (new_host("hal"), joined("bo"))
    _ = opened(hal, Template.blank.plan())
    rename(bo, saved)
    _ = bo.send(Server.cases.send(1, [12], "Pass"))
    hal.send(Server.rounds.close(1))

    tab = joined("ann").open_tab("/rounds/1")
    expect tab.texts(css(".survivor .words .muted"))[0]
      == "{shown} came closest, 3 steps away at Score 12."
    tab.click("Standings")
    expect tab.texts(css(".standings .name")) == [Text(shown)]
  })
}
