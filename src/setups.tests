// The rounds that scenes start from. Hal hosts each of them, and each returns the same cast.
import server/scenarios { TestClient, wait }
import ../share/samples { letters_plan, tiny_plan }
import ../share/templates { Template }
import ./account { joined, signed_in }
import ./handover
import ./people { id_of, new_host }
import ./rounds
import ./steps { opened, send_case }

// Hal, Hue and Ida are hosts, and Ann, Bo and Cy are testers.
pub data Cast {
  hal: TestClient,
  hue: TestClient,
  ida: TestClient,
  ann: TestClient,
  bo: TestClient,
  cy: TestClient,
  admin: TestClient,
}

// They don't join in the order of their names, so a list that isn't sorted gets noticed.
pub fn new_cast() -> Cast {
  Cast {
    hal: new_host("Hal"),
    ida: new_host("Ida"),
    hue: new_host("Hue"),
    bo: joined("Bo"),
    ann: joined("Ann"),
    cy: joined("Cy"),
    admin: signed_in("admin"),
  }
}

pub fn Cast.id(self, name: Str) -> Text { id_of(@admin, name) }

// Hands round 1 over.
pub fn Cast.hand(self, host: TestClient, to: Str) {
  host.send(Server.handover.hand_over(1, @id(to)))
}

// ## On the rulebooks in share/samples.tests

// Round 1 is open on "Tiny post", and nobody has played.
pub fn tiny_round() -> Cast {
  cast = new_cast()
  expect opened(cast.hal, tiny_plan()) == 1
  cast
}

// Round 1 is open on "Tiny post". Ann has faults B and D alone and shares C and F with Bo, for 70
// points to his 30. Cy has none, and A and E survive.
pub fn played_round() -> Cast {
  cast = tiny_round()
  send_case(cast.ann, [4, 2], "Large")
  send_case(cast.ann, [5, 1], "Large")
  send_case(cast.bo, [9, 1], "Large")
  send_case(cast.cy, [9, 3], "Large")  // This would have caught C and E, with the right answer.
  cast
}

// Round 1 is closed on "Letters". Ann caught all seven bugs, Bo caught three, and Cy didn't play.
pub fn letters_round() -> Cast {
  cast = new_cast()
  _ = opened(cast.hal, letters_plan())
  for (weight, zone, answer) in [(5, 1, "$9"), (2, 1, "$4"), (4, 4, "$7"), (3, 5, "$9")] {
    send_case(cast.ann, [weight, zone], answer)
  }

  for (weight, zone, answer) in [
    (1, 1, "$4"), (3, 5, "$7"), (3, 1, "$7"), (3, 2, "$7"), (2, 1, "$4"), (2, 2, "$4"),
  ] {
    send_case(cast.bo, [weight, zone], answer)
  }

  cast.hal.send(Server.rounds.close(1))
  cast
}

// ## On "From scratch", where 9 "Fail" catches bugs 1 and 3, and 10 "Pass" catches bug 2

// Round 1 is open, on its first day. Ann has caught all three bugs, and Bo has caught two.
pub fn hals_round() -> Cast {
  hals_round_by(hal => { _ = opened(hal, Template.blank.plan()) })
}

// The same, for a round that's opened in some other way.
pub fn hals_round_by(open: fn(TestClient)) -> Cast {
  cast = new_cast()
  open(cast.hal)
  send_case(cast.ann, [9], "Fail")
  send_case(cast.ann, [10], "Pass")
  send_case(cast.bo, [15], "Pass")
  send_case(cast.bo, [9], "Fail")
  cast
}

// Round 1 is open, on its second day. Ann, Bo and Cy have caught all three bugs, but Cy needed a
// third case to do it. Di has caught two, and Eve and Flo none.
pub fn tied_round() -> Cast {
  cast = new_cast()
  _ = opened(cast.hal, Template.blank.plan())
  send_case(cast.ann, [9], "Fail")
  send_case(cast.ann, [10], "Pass")
  send_case(cast.bo, [10], "Pass")
  send_case(cast.bo, [9], "Fail")
  send_case(cast.cy, [9], "Pass")
  send_case(cast.cy, [9], "Fail")
  send_case(joined("Di"), [9], "Fail")
  send_case(joined("Eve"), [15], "Pass")
  flo = joined("Flo")
  for score in [15, 16] { send_case(flo, [score], "Pass") }
  wait(24h)
  send_case(cast.ann, [15], "Pass")
  send_case(cast.cy, [10], "Pass")
  cast
}

// Both are closed. Ann won round 1 with 30 points to Bo's 15, and Bo won round 2 alone with 30.
pub fn two_small_rounds() -> Cast {
  cast = new_cast()
  for _ in 1..=2 { _ = opened(cast.hal, Template.blank.plan()) }
  send_case(cast.ann, [9], "Fail")
  send_case(cast.bo, [10], "Pass")
  send_case(cast.bo, [9], "Fail", round: 2)
  send_case(cast.bo, [10], "Pass", round: 2)
  for number in 1..=2 { cast.hal.send(Server.rounds.close(number)) }
  cast
}
