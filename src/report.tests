// Faults 1 to 6 are A to F in share/samples.tests.
import server/scenarios { TestClient, anonymous, wait }
import ./main { play }
import ./rounds
import ./setups { Cast, played_round, tiny_round }
import ./steps { send_case }

fn report_for(reader: TestClient) -> Report { reader.send(Server.report.of_round(1)) }

test "closing a round shows everyone its scores, faults and cases" with scenarios {
  play(() => {
    Cast { hal, bo, .. } = played_round()
    hal.send(Server.rounds.close(1))
    shown = report_for(bo)
    expect shown.standings.map(it => "{it.place} {it.name} {it.caught} {it.points}")
      == ["1 Ann 4 70", "2 Bo 2 30", "3 Cy 0 0"]
    expect shown.faults.map(it => it.catchers.join("+"))
      == ["", "Ann", "Ann+Bo", "Ann", "", "Ann+Bo"]
    expect shown.faults.filter(it => it.is_caught_by_me).map(it => it.number) == [3, 6]
    expect shown.cases.map(it => "{it.tester} {it.exposed.size}").sorted()
      == ["Ann 2", "Ann 4", "Bo 2", "Cy 0"]
    expect report_for(anonymous()) fails e and e.kind is :signed_out
  })
}

test "a catch scores on any day of the week, and the report dates each case" with scenarios {
  play(() => {
    Cast { hal, ann, bo, .. } = tiny_round()
    send_case(ann, [9, 1], "Large")  // C and F
    wait(48h)
    send_case(ann, [3, 1], "Small")  // A
    wait(96h)
    send_case(bo, [9, 3], "Far")  // C and E. Until now, he wasn't playing.
    wait(each(0h, 48h))
    hal.send(Server.rounds.close(1))

    shown = report_for(bo)
    expect shown.standings.map(it => "{it.name} {it.caught} {it.points}") == ["Ann 3 40", "Bo 2 25"]
    expect shown.cases.map(it => "{it.tester} on {it.day}").sorted()
      == ["Ann on 1", "Ann on 3", "Bo on 7"]
  })
}

test "only its host gets the report of a round that's open, or has only ended" with scenarios {
  play(() => {
    Cast { hal, hue, ann, admin, .. } = played_round()
    wait(each(0h, 169h))
    expect report_for(hal).faults.size == 6
    for other in [ann, hue, admin] {
      expect report_for(other) fails e and e.message.contains("stay secret")
    }
  })
}

test "only its host closes a round, or an admin once its days are up" with scenarios {
  play(() => {
    Cast { hue, ann, admin, .. } = tiny_round()
    closing = Server.rounds.close(1)
    expect admin.send(closing) fails e and e.kind is :forbidden
    wait(168h)
    for other in [ann, hue] { expect other.send(closing) fails e and e.kind is :forbidden }
    admin.send(closing)
    expect report_for(admin).standings.is_empty()
  })
}

test "a closed round takes no cases, and isn't closed again" with scenarios {
  play(() => {
    Cast { hal, ann, .. } = played_round()
    hal.send(Server.rounds.close(1))
    expect send_case(ann, [3, 1], "Small") fails e and e.message.contains("has been closed")
    expect hal.send(Server.rounds.close(1)) fails e and e.message == "This round is already closed."
    expect ann.send(Server.rounds.current()).is_empty()
  })
}
