// Nobody's name changes how the words and figures around it read.
import test_tabs { css }
import unicode
import server/scenarios
import ../../share/templates { Template }
import ../account { joined, signed_in }
import ../main { play }
import ../people { new_host }
import ../rounds
import ../setups { Cast, hals_round }
import ../steps { opened, rename, send_case }
import ../voiding

test "a name is shown without its direction controls, and otherwise as it is"
    with scenarios, test_tabs {
  play(() => {
    (saved, shown) = each(
      ("Bo\u{202e}", "Bo"),
      ("\u{202e}euH", "euH"),
      ("\u{202e}", ""),
      ("שרה", "שרה"),
      ("ليلى", "ليلى"),
      ("علی\u{200c}رضا", "علی\u{200c}رضا"),
      ("👩\u{200d}🔬", "👩\u{200d}🔬"),
    )
    (hal, bo) = (new_host("Hal"), joined("Bo"))
    _ = opened(hal, Template.blank.plan())
    rename(bo, saved)
    send_case(bo, [12], "Pass")
    hal.send(Server.rounds.close(1))

    tab = joined("Ann").open_tab("/rounds/1")
    expect tab.texts(css(".survivor .words .muted"))[0]
      == "{shown} came closest, 3 steps away at Score 12.".trim()
    tab.click("Standings")
    expect tab.texts(css(".standings .name")) == [Text(shown)]
  })
}

// What the screens that name anyone show: the rounds, a void one, an open one, and the accounts.
fn screens(cast: Cast) -> List<Text> {
  var seen = List<Text>()
  tab = cast.admin.open_tab("/")
  for address in ["/", "/leaderboard", "/people", "/rounds/2", "/rounds/3"] {
    tab.visit(address)
    seen.push(tab.screen())
  }

  tab.visit("/rounds/1")
  tab.click(css(".catch:first-child .link"))
  seen.push(tab.attribute(css(".catch .squares .pin-spot:last-child .pin"), "data-tip") else "")
  for part in ["Bugs", "Standings", "Cases"] {
    tab.click(part)
    seen.push(tab.screen())
  }

  host = cast.hal.open_tab("/rounds/3")
  host.click("Hand over")
  seen.push(host.screen())
  seen.push(host.texts(css("option")).join(", "))
  seen
}

test "direction controls in everyone's names change nothing on any screen"
    with scenarios, test_tabs {
  set_time_limit(2m)
  play(() => {
    cast = hals_round()
    cast.hand(cast.hal, "Hue")
    cast.hue.send(Server.rounds.close(1))
    for number in 2..=3 {
      _ = opened(cast.hal, Template.blank.plan())
      send_case(cast.bo, [12], "Pass", round: number)
    }

    cast.hal.send(Server.rounds.close(2))
    cast.admin.send(Server.voiding.void(2, "Rigged"))
    plain = screens(cast)

    controls = "\u{202a}\u{202b}\u{202c}\u{202d}\u{202e}\u{2066}\u{2067}\u{2068}\u{2069}"
    for person in [cast.hal, cast.hue, cast.ida, cast.ann, cast.bo, cast.admin] {
      name = person.send(Server.account.me()).name
      rename(person, "{controls}{name[..1]}{controls}{name[1..]}{controls}")
    }

    expect screens(cast) == plain
  })
}

// A browser draws a right-to-left name together with any digits and right-to-left letters after it,
// up to the next Latin letter or left-to-right mark. This is whether that leaves the name alone.
fn ends_before_next_word(text: Str, name: Str) -> Bool {
  text.split_text(name).list()[1..].all(after => {
    next = after.chars.first_where(it => unicode.is_word_char(it) or it == '\u{200e}')
    next is none | some('a'..='z' | 'A'..='Z' | '\u{200e}')
  })
}

test "a right-to-left name doesn't draw the next name or figure into itself"
    with scenarios, test_tabs {
  set_time_limit(2m)
  play(() => {
    (admin, names) = (signed_in("admin"), ["שרה", "ليلى", "Bo\u{200f}", "Di\u{61c}", "𞤀𞤣𞤤"])
    var plan = Template.blank.plan()
    plan.rulebook.inputs[0].name = "2nd try"
    _ = opened(admin, plan)
    for at, name in names[..each(3, 5)] {
      tester = joined("1990_0{at}")
      rename(tester, name)
      send_case(tester, [9], "Fail")
    }

    tab = joined("Ann").open_tab("/rounds/1")
    var seen = tab.texts(css("dd"))
    admin.send(Server.rounds.close(1))
    results = admin.open_tab("/rounds/1")
    results.click(css(".catch:first-child .link"))
    seen.push(results.attribute(css(".catch .squares .pin"), "data-tip") else "")
    for address in ["/people", "/"] {
      seen += results.texts(css("p, dd, td, li > div"))
      results.visit(address)
    }

    seen += results.texts(css("td"))
    for name in names {
      expect seen.filter(text => not ends_before_next_word(text, name)) == []
    }
  })
}
