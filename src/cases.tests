// The letters are the faults that share/samples.tests lists.
import tasks
import server/saved_state
import server/scenarios { TestClient, anonymous, kill, set_disk_fault, start, wait }
import ../share/plan { Plan }
import ../share/samples { tiny_plan }
import ../share/templates { Template }
import ./account { joined }
import ./main { play }
import ./people { new_host }
import ./planting
import ./setups { Cast, tiny_round }
import ./steps { opened, send_case }

// How many copies a case exposed, and how many of those were new.
fn counts(verdict: Verdict) -> (Int, Int) { (verdict.exposed, verdict.fresh) }

fn progress(tester: TestClient) -> Progress { tester.send(Server.cases.mine(1)) }

test "a tester learns how many copies each case exposed, and catches each once" with scenarios {
  play(() => {
    Cast { ann, bo, .. } = tiny_round()
    expect counts(send_case(ann, [9, 1], "Large")) == (2, 2)  // C and F
    expect counts(send_case(ann, [4, 2], "Large")) == (4, 2)  // B, C, D and F
    expect counts(send_case(bo, [4, 2], "Large")) == (4, 4)
    expect progress(ann).caught == 4 and progress(ann).cases_left == 1
  })
}

test "a wrong answer catches nothing and costs a case, but can be corrected" with scenarios {
  play(() => {
    ann = tiny_round().ann
    expect counts(send_case(ann, [4, 2], "Small")) == (0, 0)
    expect progress(ann).caught == 0 and progress(ann).cases_left == 2
    expect send_case(ann, [4, 2], "Small") fails e and e.message.starts_with("You've already tried")
    expect counts(send_case(ann, [4, 2], "Large")) == (4, 4)
  })
}

test "a case that makes no sense is refused, and costs nothing" with scenarios {
  play(() => {
    ann = tiny_round().ann
    send_case(ann, [1, 1], "Small")
    not_allowed: List<Values> = [[0, 1], [10, 1], [1, 4], [1], [], [1, 1, 1], [Int.max_value(), 1]]
    for values in not_allowed {
      expect send_case(ann, values, "Small") fails e
        and e.message == "Choose Weight from 1 to 9, and Zone from 1 to 3."
    }

    expect send_case(ann, [2, 1], "Huge") fails e and e.message.starts_with("Choose one of")
    expect send_case(ann, [1, 1], "Far") fails e and e.message.starts_with("You've already tried")
    expect send_case(ann, [1, 1], "Small", round: 2) fails e and e.kind is :not_found
    expect progress(ann).cases_left == 2
  })
}

test "each day brings three cases, and unused ones don't carry over" with scenarios {
  play(() => {
    ann = tiny_round().ann
    for weight in 1..=3 { send_case(ann, [weight, 1], "Small") }
    wait(23h + 58m)
    expect send_case(ann, [4, 1], "Large") fails e
      and e.message == "You've used all of today's cases."
    wait(2m)
    send_case(ann, [4, 1], "Large")
    wait(24h)
    expect progress(ann).cases_left == 3
    expect progress(ann).verdicts.map(verdict => verdict.day) == [1, 1, 1, 2]
  })
}

test "a bug that was caught on an earlier day isn't new again" with scenarios {
  play(() => {
    ann = tiny_round().ann
    expect counts(send_case(ann, [9, 1], "Large")) == (2, 2)  // C and F
    wait(24h)
    expect counts(send_case(ann, [3, 1], "Small")) == (1, 1)  // A
    wait(120h)
    expect counts(send_case(ann, [4, 2], "Large")) == (4, 2)  // B, C, D and F
    expect progress(ann).caught == 5
  })
}

test "a repeat of an earlier day's case is refused, and costs nothing" with scenarios {
  play(() => {
    ann = tiny_round().ann
    send_case(ann, [1, 1], "Small")
    send_case(ann, [4, 2], "Far")
    wait(each(24h, 144h))
    for (weight, zone, expected) in [(1, 1, "Small"), (1, 1, "Far"), (4, 2, "Far")] {
      expect send_case(ann, [weight, zone], expected) fails e
        and e.message.starts_with("You've already tried")
    }

    expect progress(ann).cases_left == 3
    expect counts(send_case(ann, [4, 2], "Large")) == (4, 4)
  })
}

test "no case is taken after the last day" with scenarios {
  play(() => {
    ann = joined("Ann")
    _ = opened(new_host("Hal"), Plan { ..tiny_plan(), days: 1 })
    expect progress(ann).more_at is none
    wait(24h)
    expect send_case(ann, [4, 2], "Large") fails e and e.message.contains("last day is over")
    expect progress(ann).cases_left == 0
  })
}

test "a host plays in other hosts' rounds, but not their own" with scenarios {
  play(() => {
    Cast { hal, hue, .. } = tiny_round()
    expect send_case(hal, [4, 2], "Large") fails e and e.message.starts_with("You're hosting")
    expect counts(send_case(hue, [4, 2], "Large")) == (4, 4)
    expect send_case(anonymous(), [4, 2], "Large") fails e and e.kind is :signed_out
  })
}

test "two testers each send six cases at once, and three of each are taken" with scenarios {
  set_time_limit(2m)
  play(() => {
    cast = tiny_round()
    testers = [cast.ann, cast.bo]

    // With a gap, later cases arrive while earlier ones are being saved. Each gets its own orders.
    gap = 1ms * each(0..12)
    if gap > 0ms { set_disk_fault(:slow(20ms)) }
    simulate(only: [], () => {
      replies = tasks.map_index(12, i => {
        wait(gap * i)
        testers[i % 2].post_call(Server.cases.send(1, [4 + i / 2, 1], "Large"))
      })

      expect replies.count(reply => reply.status() == 200) == 6
    })

    for tester in testers { expect progress(tester).verdicts.size == 3 }
  })
}

test "a case costs one, even if the server crashes and it's sent again" with scenarios {
  set_time_limit(2m)
  play(() => {
    // With the whole cast's accounts, `simulate` finds fewer faults to try here.
    (_, ann) = (opened(new_host("Hal"), tiny_plan()), joined("Ann"))
    same_call = ann.with_header("idempotency-key", "first-case")
    _ = simulate(() => same_call.post_call(Server.cases.send(1, [4, 2], "Large")))
    expect counts(send_case(same_call, [4, 2], "Large")) == (4, 4)
    expect progress(ann).cases_left == 2
  })
}

test "the faults and the cases outlast a restart" with scenarios {
  play(() => {
    ann = tiny_round().ann
    send_case(ann, [9, 1], "Large")
    kill()
    start([])
    expect counts(send_case(ann, [4, 2], "Large")) == (4, 2)
    expect progress(ann).cases_left == 1
  })
}

test "a round that opened before its two answers counted as alike takes each as it is" {
  var plan = Template.blank.plan(), db = State {}
  plan.rulebook.otherwise = "Pass\u{fffc}"
  db.rounds.put(1, Round { host_id: "hal", plan, opened_at: Moment.epoch() })
  db.faults.put(1, Private("hal", planting.plant(plan.rulebook, plan.fault_count, 1)))

  ann = backend.fake_user("ann")
  var tx = saved_state.fake_tx("ann", Moment.epoch(), 0)
  expect send(ann, edit db, edit tx, 1, [9], "Pass").exposed == 0
  expect send(ann, edit db, edit tx, 1, [9], "Pass\u{fffc}").exposed == 2
}
