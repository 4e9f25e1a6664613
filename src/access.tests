import calls
import server/access_test { Customer }
import server/scenarios { Reply, TestClient, anonymous, checkpoint, served_routes, wait }
import server/two_worlds
import ../share/plan { Plan }
import ../share/samples { tiny_plan }
import ../share/templates { Template }
import ./account { joined, mailed_code, signed_in }
import ./cases
import ./drafts { SavedDraft }
import ./handover
import ./main { play }
import ./people { id_of, invited, new_host }
import ./rounds
import ./report
import ./reset
import ./setups { Cast, tiny_round }
import ./steps { drafted, opened, send_case }
import ./voiding

// This fails if a user can see or change what's another's, or use what's only for admins. It finds
// each export by itself. Whatever the app is meant to share is listed here.
test "each route keeps users apart" with scenarios {
  set_time_limit(5m)
  access_test.run(play, set_up_users, [
    :shared("/_calls/account/join"),
    :shared("/_calls/reset/*"),
    :shared("/_calls/rounds/one"),
    :shared("/_calls/rounds/current"),
    :shared("/_calls/history/*"),
    // Anyone may play in any round.
    :shared_input("POST /_calls/cases/send", "number"),
    // A round's host sees the other hosts' names, and may hand it to one of them.
    :shared_reply("POST /_calls/handover/candidates"),
    :shared_input("POST /_calls/handover/hand_over", "to"),
  ])
}

// The test above lets a `:shared` route send anything. This one plays a scene twice, changing only
// a secret, and fails if any route then sends an outsider something different. So do those below.
test "only an admin can tell what a tester's email address is" with scenarios {
  set_time_limit(5m)
  two_worlds.run(play, worlds => {
    (admin, (bo, _)) = (signed_in("admin"), invited("Bo"))
    _ = worlds.secretly_either(
      owner: admin,
      outsiders: [bo, anonymous()],
      () => admin.post_call(Server.people.invite("Ann", "ann@example.com", :tester)),
      () => admin.post_call(Server.people.invite("Ann", "amy@example.com", :tester)),
    )

    add_void_round(admin)
    send_case(bo, [4, 2], "Large", round: opened(admin, tiny_plan()))
  })
}

test "a host can't tell the email address of someone who could take over" with scenarios {
  set_time_limit(5m)
  two_worlds.run(play, worlds => {
    (admin, hal) = (signed_in("admin"), new_host("Hal"))
    _ = opened(hal, tiny_plan())
    _ = worlds.secretly_either(
      owner: admin,
      outsiders: [copy hal],
      () => add_hue(admin, "hue"),
      () => add_hue(admin, "hew"),
    )

    expect hal.send(Server.handover.candidates(1)).map(it => copy it.name) == ["Admin", "Hue"]
    add_void_round(admin)
    send_case(hal, [4, 2], "Large", round: opened(admin, tiny_plan()))
  })
}

fn add_hue(admin: TestClient, mailbox: Str) -> Reply {
  since = checkpoint()
  admin.send(Server.people.invite("Hue", "{mailbox}@example.com", :host))
  anonymous().post_call(Server.reset.set_password(mailed_code(mailbox, since), "her-own-password"))
}

// Without one, two_worlds has nothing to try restoring.
fn add_void_round(admin: TestClient) {
  number = opened(admin, tiny_plan())
  admin.send(Server.rounds.close(number))
  admin.send(Server.voiding.void(number, "A trial"))
}

test "only its author can tell what's in a draft" with scenarios {
  set_time_limit(5m)
  two_worlds.run(play, worlds => {
    (hal, admin) = (new_host("Hal"), admin_with_examples())
    _ = worlds.secretly_either(
      owner: hal,
      outsiders: [copy admin],
      () => hal.post_call(Server.drafts.create(:blank)),
      () => hal.post_call(Server.drafts.create(:parcels)),
    )

    add_void_round(admin)
    _ = drafted(admin, tiny_plan())
  })
}

test "until a round closes, nobody but its host can tell what a tester sent" with scenarios {
  set_time_limit(5m)
  two_worlds.run(play, worlds => {
    Cast { ann, bo, admin, .. } = tiny_round()
    _ = worlds.secretly_either(
      owner: ann,
      outsiders: [copy bo, copy admin, anonymous()],
      () => ann.post_call(Server.cases.send(1, [4, 2], "Large")),
      () => ann.post_call(Server.cases.send(1, [1, 1], "Far")),
    )

    send_case(bo, [4, 2], "Large")
    add_void_round(admin)
  })
}

test "a tester can't tell which faults were planted, except by spending a case" with scenarios {
  set_time_limit(5m)
  two_worlds.run(
    play,
    worlds => {
      (hal, ann, admin) = (new_host("Hal"), joined("Ann"), signed_in("admin"))
      open_with_secret_seed(edit worlds, hal, Template.parcels.plan(), [ann, admin, anonymous()])
      add_void_round(admin)
    },
    except: ["POST /_calls/cases/send"],
  )
}

// two_worlds can't make up a case that the rulebook allows, so this takes some to every export.
test "no other export tells a tester what a case would catch" with scenarios {
  set_time_limit(5m)
  two_worlds.run(play, worlds => offer_cases_everywhere(edit worlds), except: [
    "POST /_calls/cases/send",
  ])
}

fn offer_cases_everywhere(edit worlds: two_worlds.Worlds) {
  (hal, ann) = (new_host("Hal"), joined("Ann"))
  open_with_secret_seed(edit worlds, hal, Plan { ..tiny_plan(), fault_count: 1 }, [copy ann])
  for (method, path) in served_routes() {
    if method != "POST" or path is "/_calls/cases/send" | "/_calls/sign_out" { continue }
    for (values, expected) in [
      ("3,1", "Small"), ("9,1", "Large"), ("9,2", "Large"), ("9,3", "Far"),
    ] {
      _ = ann.post(path, "\{\"number\":1,\"values\":[{values}],\"expected\":\"{expected}\"}")
    }
  }
}

// An admin may close a round once its days are up, which is meant to tell.
const closing: Str = "POST /_calls/rounds/close"

test "a case is still secret on day 5 and day 9, beside a closed round" with scenarios {
  set_time_limit(10m)
  day = each(5, 9)
  telling: List<Str> = if day > 7 { [closing] } else { [] }
  two_worlds.run(play, worlds => keep_case_until(edit worlds, day), except: telling)
}

fn keep_case_until(edit worlds: two_worlds.Worlds, day: Int) {
  (hal, ann, admin) = (new_host("Hal"), joined("Ann"), admin_with_examples())
  _ = opened(hal, tiny_plan())
  send_case(ann, [3, 1], "Small")
  wait(48h)
  _ = worlds.secretly_either(
    owner: ann,
    outsiders: [copy admin],
    () => ann.post_call(Server.cases.send(1, [4, 2], "Large")),
    () => ann.post_call(Server.cases.send(1, [1, 1], "Far")),
  )

  // The outsider plays in this round, and hosts another that Ann plays in.
  send_case(admin, [4, 2], "Large")
  play_and_close(hal, ann, tiny_plan())
  send_case(ann, [9, 3], "Far", round: opened(admin, tiny_plan()))
  wait(24h * (day - 3))
  expect admin.send(Server.rounds.one(1)).day == day
}

test "the faults are still secret on day 5 and day 9, beside a closed round" with scenarios {
  set_time_limit(10m)
  day = each(5, 9)
  telling: Str = if day > 7 { closing } else { "POST /_calls/cases/send" }
  two_worlds.run(play, worlds => keep_faults_until(edit worlds, day), except: [telling])
}

fn keep_faults_until(edit worlds: two_worlds.Worlds, day: Int) {
  (hal, admin) = (new_host("Hal"), admin_with_examples())
  plan = Plan { ..tiny_plan(), fault_count: 3 }
  open_with_secret_seed(edit worlds, hal, plan, [copy admin])

  // Neither a wrong answer nor a refusal tells anything.
  send_case(admin, [4, 2], "Small")
  expect send_case(admin, [4, 2], "Small") fails e and e.kind is :invalid
  play_and_close(hal, admin, plan)
  wait(24h * (day - 1))
  expect admin.send(Server.rounds.one(1)).day == day
}

// In a long scene, two_worlds needs an example of these calls. The last one ends the session.
fn admin_with_examples() -> TestClient {
  admin = signed_in("admin")
  admin.send(Server.people.invite("Cy", "cy@example.com", :tester))
  admin.send(Server.people.withdraw(id_of(admin, "Cy")))
  admin.send(Server.account.change_password("a-password", "a-password"))
  signed_in("admin")
}

fn play_and_close(host: TestClient, tester: TestClient, plan: Plan) {
  number = opened(host, plan)
  send_case(tester, [4, 2], "Large", round: number)
  host.send(Server.rounds.close(number))
}

// Both worlds get the same random numbers, so the first wastes a seed, and plants other faults.
// Both then open the round at the same moment, since that's no secret.
fn open_with_secret_seed(
  edit worlds: two_worlds.Worlds,
  hal: TestClient,
  plan: Plan,
  outsiders: [TestClient],
) {
  draft = drafted(hal, plan)
  moment = Clock.now() + 1m
  _ = worlds.secretly_either(
    owner: hal,
    outsiders: outsiders,
    () => {
      _ = hal.post_call(Server.rounds.open(calls.Seen.of(SavedDraft { ..draft, id: "missing" })))
      open_at(moment, hal, draft)
    },
    () => open_at(moment, hal, draft),
  )
}

fn open_at(moment: Moment, host: TestClient, draft: SavedDraft) -> Reply {
  wait(moment - Clock.now())
  host.post_call(Server.rounds.open(calls.Seen.of(draft)))
}

// This is called for each of two users, on one server. If the test can't make an export work, it
// prints a line to add here, and a release waits for that.
fn set_up_users(name: Str) -> Customer {
  (host, signed_out, admin) = (new_host(name), joined("old-{name}"), signed_in("admin"))
  expect signed_out.post("/_calls/sign_out", "").status() == 204
  (leaver, leaver_id) = invited("left-{name}", :admin)
  _ = host.send(Server.drafts.one(drafted(host, plan_named_after(name)).id))

  // They host a round, whose report is only for them, and play in one of the admin's.
  (tester, hosted) = (joined("tester-{name}"), opened(host, tiny_plan()))
  send_case(tester, [3, 1], "Small", round: hosted)
  _ = host.send(Server.report.of_round(hosted))
  number = opened(admin, tiny_plan())
  send_case(host, [4, 2], "Large", round: number)
  Customer {
    people: [host],
    staff: [copy admin],
    staff_only: ["/_calls/people/*", "/_calls/voiding/*"],
    refused: [(signed_out, "/_calls/account/me"), (tester, "/_calls/drafts/*")],
    leavers: [(leaver, admin.new_call(Server.people.set_disabled(leaver_id, true)))],
  }
}

// The test knows a leak by the name, so the plan has that in its title, and in a problem too.
fn plan_named_after(name: Str) -> Plan {
  var named = Plan { ..tiny_plan(), title: "{name}'s plan" }
  for edit input in named.rulebook.inputs { input.name = name }
  named
}
