// Calls that overlap. Even the shortest scene gets only about a dozen orders from `simulate`, so
// these also choose who starts when, and each choice gets its own dozen.
import calls
import tasks
import server/scenarios { Reply, TestClient, anonymous, set_disk_fault, wait }
import ../share/plan { Plan }
import ../share/samples { tiny_plan }
import ./account { ask_to_join, joined, signed_in }
import ./cases
import ./handover
import ./main { play }
import ./people
import ./report
import ./rounds
import ./setups { hals_round }
import ./steps { drafted, hosts, opened }
import ./voiding

// Returns the host and the tester of round 1, which allows one case a day.
fn quick_round() -> (TestClient, TestClient) {
  host = signed_in("admin")
  _ = opened(host, Plan { ..tiny_plan(), cases_per_day: 1 })
  (host, joined("Ann"))
}

// Either call may start first, and the other may come before, during or after its save.
fn race(first: concurrent fn() -> Reply, second: concurrent fn() -> Reply) -> (Int, Int) {
  lead = each(-30, -20, -10, -5, -1, 0, 1, 5, 10, 20, 30)
  if each(false, true) { set_disk_fault(:slow(20ms)) }
  simulate(only: [], () => {
    tasks.all(() => status_after(-lead, first), () => status_after(lead, second))
  })
}

fn status_after(delay_ms: Int, call: fn() -> Reply) -> Int {
  if delay_ms > 0 { wait(1ms * delay_ms) }
  call().status()
}

test "of two cases that race for the day's last turn, just one is taken" with scenarios {
  set_time_limit(2m)
  play(() => {
    (_, ann) = quick_round()
    statuses = race(
      () => ann.post_call(Server.cases.send(1, [4, 2], "Large")),
      () => ann.post_call(Server.cases.send(1, [3, 1], "Small")),
    )

    expect statuses is (200, 400) | (400, 200)
    progress = ann.send(Server.cases.mine(1))
    expect progress.verdicts.size == 1 and progress.caught == if statuses.0 == 200 { 4 } else { 1 }
  })
}

test "a case that races the close is saved and scored, or neither" with scenarios {
  set_time_limit(2m)
  play(() => {
    (host, ann) = quick_round()
    (sent, closed) = race(
      () => ann.post_call(Server.cases.send(1, [4, 2], "Large")),
      () => host.post_call(Server.rounds.close(1)),
    )

    shown = ann.send(Server.report.of_round(1))
    points = shown.standings.sum(it => it.points)
    expect closed == 200
    expect (sent, shown.cases.size, points) is (200, 1, 40) | (400, 0, 0)
  })
}

test "a draft that's opened from two tabs at once makes one round" with scenarios {
  set_time_limit(2m)
  play(() => {
    host = signed_in("admin")
    opening = Server.rounds.open(calls.Seen.of(drafted(host, tiny_plan())))
    expect race(() => host.post_call(opening), () => host.post_call(opening)) is (200, 404)
      | (404, 200)
    expect host.send(Server.rounds.current()).size == 1
  })
}

test "of two hand-overs that race, one is refused, and the other's host has the round"
    with scenarios {
  set_time_limit(5m)
  play(() => {
    cast = hals_round()
    calls_to = ["Hue", "Ida"].map(name => Server.handover.hand_over(1, cast.id(name)))
    statuses = race(() => cast.hal.post_call(calls_to[0]), () => cast.hal.post_call(calls_to[1]))
    expect statuses is (200, 403) | (403, 200)
    expect hosts(cast.ann).0 == if statuses.0 == 200 { "Hue" } else { "Ida" }
  })
}

test "a round whose hand-over races its close is the new host's and open, or neither"
    with scenarios {
  set_time_limit(5m)
  play(() => {
    cast = hals_round()
    handing = Server.handover.hand_over(1, cast.id("Hue"))
    statuses =
      race(() => cast.hal.post_call(handing), () => cast.hal.post_call(Server.rounds.close(1)))
    shown = cast.ann.send(Server.rounds.one(1))
    expect (statuses, shown.host[..], shown.stage) is ((200, 403), "Hue", :open)
      | ((400, 200), "Hal", :closed)
  })
}

test "someone who sends a case as they're handed the round is its host or a tester, never both"
    with scenarios {
  set_time_limit(5m)
  play(() => {
    cast = hals_round()
    handing = Server.handover.hand_over(1, cast.id("Hue"))
    statuses = race(
      () => cast.hal.post_call(handing),
      () => cast.hue.post_call(Server.cases.send(1, [9], "Fail")),
    )

    shown = cast.ann.send(Server.rounds.one(1))
    expect (statuses, shown.host[..], shown.testers.has("Hue")) is ((200, 403), "Hue", false)
      | ((400, 200), "Hal", true)
  })
}

test "of two voidings that race, one is refused, and the other's reason is kept" with scenarios {
  set_time_limit(2m)
  play(() => {
    (admin, _) = quick_round()
    admin.send(Server.rounds.close(1))
    statuses = race(
      () => admin.post_call(Server.voiding.void(1, "First")),
      () => admin.post_call(Server.voiding.void(1, "Second")),
    )

    expect statuses is (200, 400) | (400, 200)
    reason = admin.send(Server.rounds.one(1)).void_notice?.reason else ""
    expect reason == if statuses.0 == 200 { "First" } else { "Second" }
  })
}

test "of two people who race for a name, just one gets it" with scenarios {
  set_time_limit(3m)
  play(() => {
    (admin, ann, code) = (signed_in("admin"), joined("Ann"), ask_to_join("kit", "cy@example.com"))
    way = each("rename", "invite", "join")
    statuses = race(
      () => ann.post_call(Server.account.rename(calls.Edit.of("Ann", "Kit"))),
      () => match way {
        "rename" => admin.post_call(Server.account.rename(calls.Edit.of("Admin", "kit")))
        "invite" => admin.post_call(Server.people.invite("kit", "cy@example.com", :tester))
        else =>
          anonymous().post_call(Server.account.join("kit", "cy@example.com", "a-password", code))
      },
    )

    expect statuses is (200, 400) | (400, 200)
    expect admin.send(Server.people.list()).count(it => it.name is "Kit" | "kit") == 1
  })
}

test "of two addresses that race for a mailbox, just one joins" with scenarios {
  set_time_limit(2m)
  play(() => {
    joinings = ["ann+1", "ann+2"].map(name => {
      email: Text = "{name}@example.com"
      Server.account.join(name, email, "a-password", ask_to_join(name, email))
    })

    statuses =
      race(() => anonymous().post_call(joinings[0]), () => anonymous().post_call(joinings[1]))
    expect statuses is (200, 400) | (400, 200)
    expect signed_in("admin").send(Server.people.list()).size == 2
  })
}

test "someone who joins as an admin stops that gets an account, or is refused and has none"
    with scenarios {
  set_time_limit(2m)
  play(() => {
    (admin, code) = (signed_in("admin"), ask_to_join("Cy", "cy@example.com"))
    (joining, stopping) = race(
      () => anonymous().post_call(Server.account.join("Cy", "cy@example.com", "a-password", code)),
      () => admin.post_call(Server.people.set_joining(:by_invitation)),
    )

    expect stopping == 200
    expect (joining, admin.send(Server.people.list()).size) is (200, 2) | (403, 1)
  })
}
