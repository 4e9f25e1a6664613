import server/scenarios { TestClient, anonymous, kill, start, wait }
import ../share/templates { Template }
import ./account { signed_in }
import ./history
import ./main { play }
import ./report
import ./rounds
import ./setups { Cast, two_small_rounds }
import ./steps { opened }

// Each has a place and a name, and then points, rounds, wins and bugs.
fn leaders(reader: TestClient) -> List<Text> {
  reader.send(Server.history.leaderboard())
    .map(it => "{it.place} {it.name} {it.points} {it.rounds} {it.wins} {it.caught}")
}

test "a void round adds nothing to the leaderboard until it's restored" with scenarios {
  play(() => {
    Cast { bo, admin, .. } = two_small_rounds()
    results = bo.send(Server.report.of_round(2))
    expect leaders(bo) == ["1 Bo 45 2 1 4", "2 Ann 30 1 1 2"]

    admin.send(Server.voiding.void(2, "Set up for one player"))
    expect leaders(bo) == ["1 Ann 30 1 1 2", "2 Bo 15 1 0 1"]
    expect bo.send(Server.report.of_round(2)) == results
    admin.send(Server.voiding.void(1, "A trial"))
    expect leaders(bo).is_empty()

    kill()
    start([])
    expect leaders(bo).is_empty()
    for number in 1..=2 { admin.send(Server.voiding.restore(number)) }
    expect leaders(bo) == ["1 Bo 45 2 1 4", "2 Ann 30 1 1 2"]
    expect bo.send(Server.report.of_round(2)) == results
  })
}

test "only an admin voids or restores a round, and not even its host can" with scenarios {
  play(() => {
    Cast { hal, bo, admin, .. } = two_small_rounds()
    admin.send(Server.voiding.void(2, "Rigged"))
    for call in [Server.voiding.void(1, "I lost"), Server.voiding.restore(2)] {
      for other in [hal, bo] { expect other.send(call) fails e and e.kind is :forbidden }
      expect anonymous().send(call) fails e and e.kind is :signed_out
    }

    expect bo.send(Server.history.past_rounds()).map(it => it.is_void) == [true, false]
  })
}

test "a round is voided once it's closed, and only restored while it's void" with scenarios {
  play(() => {
    admin = signed_in("admin")
    (voiding, restoring) = (Server.voiding.void(1, "Rigged"), Server.voiding.restore(1))
    expect admin.send(voiding) fails e and e.kind is :not_found
    _ = opened(admin, Template.blank.plan())
    wait(each(0h, 121h))
    expect admin.send(voiding) fails e and e.message == "A round can't be voided until it's closed."

    admin.send(Server.rounds.close(1))
    expect admin.send(restoring) fails e and e.message == "This round isn't void."
    admin.send(voiding)
    expect admin.send(voiding) fails e and e.message == "This round is already void."
    admin.send(restoring)
    expect admin.send(restoring) fails e and e.message == "This round isn't void."
  })
}

test "a reason has up to 200 characters, and isn't blank" with scenarios {
  play(() => {
    admin = two_small_rounds().admin
    reasons: List<Text> = ["", "  ", "\u{a0}\u{200b}", "é".repeat(201), "é".repeat(200)]
    statuses = reasons.map(reason => {
      admin.post("/_calls/voiding/void", "\{\"number\":1,\"reason\":\"{reason}\"}").status()
    })

    expect statuses == [400, 400, 400, 400, 200]
  })
}
