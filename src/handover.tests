import server/scenarios { TestClient, anonymous, kill, start, wait }
import ../share/templates { Template }
import ./cases
import ./main { play }
import ./people { new_host }
import ./report
import ./rounds
import ./setups { hals_round }
import ./steps { hosts, opened, send_case, standings }

fn listed_for(host: TestClient) -> List<Text> {
  host.send(Server.handover.candidates(1)).map(it => copy it.name)
}

test "the new host gets all that the old one had, even after a restart" with scenarios {
  play(() => {
    cast = hals_round()
    hals_report = cast.hal.send(Server.report.of_round(1))
    cast.hand(cast.hal, "Hue")
    if each(false, true) {
      kill()
      start([])
    }

    for reader in [cast.hal, cast.hue, cast.ann] {
      expect hosts(reader) == ("Hue", some("Hal"))
      expect reader.send(Server.rounds.current()).map(it => copy it.host) == ["Hue"]
    }

    shown = cast.hue.send(Server.report.of_round(1))
    expect shown == hals_report
    expect (shown.faults.size, shown.par_suite.size, shown.cases.size) == (3, 2, 4)
    expect standings(cast.hue) == ["Ann 1 35 2", "Bo 2 20 2"]

    expect standings(cast.hal) fails e and e.kind is :forbidden
    expect cast.hal.send(Server.rounds.close(1)) fails e and e.kind is :forbidden
    expect cast.hand(cast.hal, "Ida") fails e and e.kind is :forbidden
  })
}

test "a round keeps its days and its cases, and its new host closes it" with scenarios {
  play(() => {
    cast = hals_round()
    ends_at = cast.bo.send(Server.rounds.one(1)).ends_at
    cast.hand(cast.hal, "Hue")
    expect cast.bo.send(Server.rounds.one(1)).ends_at == ends_at
    expect cast.bo.send(Server.cases.mine(1)).cases_left == 0

    wait(24h)
    expect send_case(cast.bo, [10], "Pass").exposed == 1
    cast.hue.send(Server.rounds.close(1))
    expect standings(cast.bo) == ["Ann 1 30 2", "Bo 2 30 3"]
    expect cast.bo.send(Server.rounds.one(1)).closed_early_on == 2
    expect cast.hand(cast.hue, "Ida") fails e and e.message == "This round is already closed."
    expect listed_for(cast.hue) fails e and e.message == "This round is already closed."
    expect hosts(cast.bo) == ("Hue", some("Hal"))
  })
}

test "a round can be handed on, and back to whoever opened it" with scenarios {
  play(() => {
    cast = hals_round()
    for _ in 1..=2 {
      cast.hand(cast.hal, "Hue")
      cast.hand(cast.hue, "Ida")
      expect hosts(cast.ann) == ("Ida", some("Hal"))
      expect listed_for(cast.ida) == ["Admin", "Hal", "Hue"]
      cast.hand(cast.ida, "Hal")
      expect hosts(cast.ann) == ("Hal", none)
    }

    cast.hal.send(Server.rounds.close(1))
  })
}

test "a round only goes to another host or admin who can sign in" with scenarios {
  play(() => {
    (cast, _) = (hals_round(), new_host("Jo"))
    cast.admin.send(Server.people.set_disabled(cast.id("Jo"), true))
    cast.admin.send(Server.people.invite("Kit", "kit@example.com", :host))
    expect listed_for(cast.hal) == ["Admin", "Hue", "Ida"]
    expect not cast.hal.post_call(Server.handover.candidates(1)).contains("example.com")

    for (name, reason) in [
      ("Hal", "You're already hosting this round."),
      ("Jo", "Their account is disabled."),
      ("Kit", "They haven't accepted their invitation."),
      ("Cy", "They aren't a host or an admin."),
    ] {
      expect cast.hand(cast.hal, name) fails e and e.message == reason
    }

    expect cast.hal.send(Server.handover.hand_over(1, each("nobody", ""))) fails e
      and e.message == "There's no such account."
    expect hosts(cast.ann) == ("Hal", none)
  })
}

test "only its host hands a round over, or sees who could take it" with scenarios {
  play(() => {
    cast = hals_round()
    wait(each(0h, 121h))
    for other in [cast.ann, cast.hue, cast.admin] {
      expect listed_for(other) fails e and e.kind is :forbidden
      for name in ["Ida", "Bo"] {
        expect cast.hand(other, name) fails e
          and e.message == "Only its host can hand this round over."
      }
    }

    expect cast.hand(anonymous(), "Ida") fails e and e.kind is :signed_out
    expect cast.hal.send(Server.handover.hand_over(2, cast.id("Ida"))) fails e
      and e.message == "There's no such round."
    expect hosts(cast.ann) == ("Hal", none)
  })
}

test "someone who is no longer a host hands over a round whose days are up" with scenarios {
  play(() => {
    cast = hals_round()
    wait(121h)
    cast.admin.send(Server.people.set_role(cast.id("Hal"), :tester))
    expect listed_for(cast.hal) == ["Admin", "Hue", "Ida"]
    cast.hand(cast.hal, "Hue")
    expect listed_for(cast.hue) == ["Admin", "Ida"]
    cast.hue.send(Server.rounds.close(1))
    expect standings(cast.ann) == ["Ann 1 35 2", "Bo 2 20 2"]
    expect cast.ann.send(Server.rounds.one(1)).closed_early_on is none
  })
}

test "a host who has been disabled can't hand their round over" with scenarios {
  play(() => {
    cast = hals_round()
    cast.admin.send(Server.people.set_disabled(cast.id("Hal"), true))
    expect cast.hand(cast.hal, "Hue") fails e and e.kind is :signed_out
    expect hosts(cast.ann) == ("Hal", none)
  })
}

test "a host who has played in a round can't take that one over" with scenarios {
  play(() => {
    cast = hals_round()
    send_case(cast.hue, [15], each("Pass", "Fail"))
    send_case(cast.ida, [9], "Fail", round: opened(cast.hal, Template.blank.plan()))
    expect listed_for(cast.hal) == ["Admin", "Ida"]
    expect cast.hand(cast.hal, "Hue") fails e
      and e.message == "They've played in this round, so they can't host it."
    cast.hand(cast.hal, "Ida")
  })
}

test "nobody who has hosted a round plays in it, since they've seen its bugs" with scenarios {
  play(() => {
    cast = hals_round()
    cast.hand(cast.hal, "Hue")
    cast.hand(cast.hue, "Ida")
    wait(each(0h, 24h))
    for host in [cast.hal, cast.hue, cast.ida] {
      expect send_case(host, [9], "Fail") fails e and e.kind is :forbidden
      progress = host.send(Server.cases.mine(1))
      expect progress.cases_left == 0 and progress.more_at is none
    }
  })
}

test "an admin who has handed a round over closes it only as any admin may" with scenarios {
  play(() => {
    cast = hals_round()
    cast.hand(cast.hal, "Admin")
    cast.hand(cast.admin, "Hue")
    expect cast.admin.send(Server.rounds.close(1)) fails e and e.kind is :forbidden
    wait(121h)
    cast.admin.send(Server.rounds.close(1))
    expect hosts(cast.ann) == ("Hue", some("Hal"))
  })
}
