// Plays generated seasons on the server and on a plain model, and compares all that each person is
// told. Rounds overlap, last for days, and are closed early, late or never. Some change hands,
// and some are voided. The model is written from README.md, NOTES.md and share/samples.tests, and
// calls none of the app's code.
import random
import sim
import time
import server/scenarios { TestClient, kill, move_clock, start }
import ../share/plan { Plan }
import ../share/samples { tiny_plan }
import ./account { joined, signed_in }
import ./cases
import ./debrief { Debrief }
import ./handover
import ./history
import ./main { play }
import ./people { id_of, new_host }
import ./report
import ./rounds
import ./steps { opened }
import ./voiding

// ## The model

table Person | shown: Str {
  admin      | "Admin"
  ann        | "Ann"
  bo         | "Bo"
  hal        | "Hal"
  ida        | "Ida"
}

data Sent { tester: Person, day: Int, weight: Int, zone: Int, expected: Text }

// Its times are in hours since the season began. `hosts` has each of its hosts in turn.
data ModelRound {
  hosts: List<Person>,
  opened: Int,
  closed: Int? = none,
  is_void: Bool = false,
  sent: List<Sent> = [],
}

const cases_per_day = 2

fn right_answer(weight: Int, zone: Int) -> Text {
  if weight <= 3 { "Small" } else if zone == 3 { "Far" } else { "Large" }
}

fn Sent.faults(self) -> List<Int> {
  if @expected == right_answer(@weight, @zone) { faults_at(@weight, @zone) } else { [] }
}

// The faults that a right answer catches here, with A to F as 1 to 6.
fn faults_at(weight: Int, zone: Int) -> List<Int> {
  is_heavy = weight >= 4
  shows = [
    weight == 3,
    weight == 4,
    is_heavy,
    is_heavy and zone == 2,
    is_heavy and zone == 3,
    is_heavy and zone <= 2,
  ]
  [1, 2, 3, 4, 5, 6].filter(fault => shows[fault - 1])
}

fn ModelRound.host(self) -> Person { @hosts[@hosts.size - 1] }

fn ModelRound.day(self, hour: Int) -> Int { (hour - @opened) / 24 + 1 }

fn ModelRound.sent_by(self, person: Person) -> List<Sent> {
  @sent.filter(it => it.tester == person)
}

fn ModelRound.testers(self) -> List<Person> { Person.all.filter(it => not @sent_by(it).is_empty()) }

fn ModelRound.cases_left(self, person: Person, hour: Int) -> Int {
  if @hosts.has(person) or @closed is not none or @day(hour) > 7 { return 0 }
  cases_per_day - @sent_by(person).count(it => it.day == @day(hour))
}

fn ModelRound.is_repeat(self, case: Sent) -> Bool {
  @sent_by(case.tester).any(it => {
    (it.weight, it.zone) == (case.weight, case.zone)
      and (it.expected == case.expected or it.expected == right_answer(it.weight, it.zone))
  })
}

fn ModelRound.may_close(self, person: Person, hour: Int) -> Bool {
  @closed is none and (person == @host() or (person == :admin and @day(hour) > 7))
}

fn ModelRound.may_hand_over(self, person: Person) -> Bool { @closed is none and person == @host() }

fn ModelRound.candidates(self) -> List<Person> {
  Person.all.filter(it => it is :admin | :hal | :ida and it != @host() and not @testers().has(it))
}

fn ModelRound.caught(self, person: Person) -> List<Int> {
  [1, 2, 3, 4, 5, 6].filter(fault => @sent_by(person).any(it => it.faults().has(fault)))
}

fn ModelRound.worth(self, fault: Int) -> Int {
  10 + 5 * @testers().count(it => not @caught(it).has(fault))
}

fn ModelRound.points(self, person: Person) -> Int { @caught(person).sum(fault => @worth(fault)) }

fn ModelRound.cases_needed(self, person: Person) -> Int {
  var seen = Set<Int>(), needed = 0
  for at, case in @sent_by(person) {
    for fault in case.faults() {
      if seen.add(fault) { needed = at + 1 }
    }
  }

  needed
}

fn ModelRound.place(self, person: Person) -> Int {
  1 + @testers().count(other => {
    @points(other) > @points(person)
      or (@points(other) == @points(person) and @cases_needed(other) < @cases_needed(person))
  })
}

fn ModelRound.winners(self) -> List<Person> {
  @testers().filter(it => @place(it) == 1 and @points(it) > 0)
}

// Each case's inputs, and which of `faults` it exposes. With this rulebook, none is ever dropped.
fn short_suite(faults: [Int]) -> List<(List<Int>, List<Int>)> {
  var suite = List<(List<Int>, List<Int>)>(), left = faults.filter(_ => true)
  while not left.is_empty() {
    var best: List<Int> = [], most = 0
    for weight in 1..=9 {
      for zone in 1..=3 {
        gain = faults_at(weight, zone).count(it => left.has(it))
        if gain > most { (best, most) = ([weight, zone], gain) }
      }
    }

    exposed = faults_at(best[0], best[1]).filter(it => faults.has(it))
    left.retain(it => not exposed.has(it))
    suite.push((best, exposed))
  }

  suite
}

fn names(people: [Person]) -> List<Text> { people.map(it => Text(it.shown)) }

// ## Playing both

// `clients` is in the order of `Person.all`.
data Season { clients: List<TestClient>, rounds: List<ModelRound> = [], hour: Int = 0 }

fn Season.open(edit self, host: Person) {
  @rounds.push(ModelRound { hosts: [host], opened: @hour })
  expect opened(@clients[Int(host)], Plan { ..tiny_plan(), cases_per_day }) == @rounds.size
}

fn Season.send(edit self, number: Int, tester: Person, edit rng: random.Rng) {
  (weight, zone) = (rng.between(2, 5), rng.between(1, 3))
  expected = if rng.chance(0.75) { right_answer(weight, zone) } else { "Far" }
  round = copy @rounds[number - 1]
  case = Sent { tester, day: round.day(@hour), weight, zone, expected }
  is_taken = round.cases_left(tester, @hour) > 0 and not round.is_repeat(case)
  reply = @clients[Int(tester)].post_call(Server.cases.send(number, [weight, zone], case.expected))
  expect reply.status() == if is_taken { 200 } else if round.hosts.has(tester) { 403 } else { 400 }
  if is_taken { @rounds[number - 1].sent.push(case) }
}

fn Season.close(edit self, number: Int, person: Person) {
  round = copy @rounds[number - 1]
  is_allowed = round.may_close(person, @hour)
  reply = @clients[Int(person)].post_call(Server.rounds.close(number))
  expect reply.status() == if is_allowed { 200 } else if round.closed is none { 403 } else { 400 }
  if is_allowed { @rounds[number - 1].closed = @hour }
}

fn Season.hand_over(edit self, number: Int, person: Person, to: Person) {
  round = copy @rounds[number - 1]
  is_allowed = round.may_hand_over(person) and round.candidates().has(to)
  is_forbidden = round.closed is none and person != round.host()
  id = id_of(@clients[Int(Person.admin)], to.name)
  reply = @clients[Int(person)].post_call(Server.handover.hand_over(number, id))
  expect reply.status() == if is_allowed { 200 } else if is_forbidden { 403 } else { 400 }
  if is_allowed { @rounds[number - 1].hosts.push(to) }
}

fn Season.set_void(edit self, number: Int, person: Person, is_void: Bool) {
  round = copy @rounds[number - 1]
  is_allowed = person == :admin and round.closed is not none and round.is_void != is_void
  call = if is_void {
    Server.voiding.void(number, "Rigged {number}")
  } else {
    Server.voiding.restore(number)
  }

  reply = @clients[Int(person)].post_call(call)
  expect reply.status() == if is_allowed { 200 } else if person == :admin { 400 } else { 403 }
  if is_allowed { @rounds[number - 1].is_void = is_void }
}

fn Season.take_step(edit self, edit rng: random.Rng) {
  (number, person) = (rng.between(1, @rounds.size), Person.all[rng.below(5)])
  match rng.below(52) {
    0 => {
      kill()
      start([])
    }
    1 => @open(if rng.chance(0.5) { :hal } else { :admin })
    2..=4 => @close(number, person)
    5..=10 => {
      hours = [1, 23, 24, 48][rng.below(4)]
      move_clock(1h * hours)
      @hour += hours
    }
    11..=16 => @compare(person)
    17..=22 => @set_void(number, if rng.chance(0.7) { :admin } else { person }, rng.chance(0.6))
    23..=28 => {
      caller = if rng.chance(0.8) { @rounds[number - 1].host() } else { person }
      @hand_over(number, caller, Person.all[rng.below(5)])
    }
    else => @send(number, person, edit rng)
  }
}

test "the server agrees with a plain model over a season" (seed: sim.Seed) with scenarios {
  set_time_limit(5m)
  play(() => {
    var rng = random.new(seed)
    var season = Season {
      clients: [signed_in("admin"), joined("Ann"), joined("Bo"), new_host("Hal"), new_host("Ida")],
    }

    season.open(:hal)
    season.open(:admin)
    for _ in 0..92 { season.take_step(edit rng) }
    for number in 1..=2 { season.close(number, season.rounds[number - 1].host()) }
    for person in Person.all { season.compare(person) }
    for _ in 0..4 {
      season.set_void(rng.between(1, 2), :admin, rng.chance(0.6))
      season.compare(:ann)
    }
  })
}

// ## Comparing them

fn Season.compare(self, person: Person) {
  for number in 1..=@rounds.size {
    @compare_summary(number, person)
    @compare_candidates(number, person)
    @compare_progress(number, person)
    @compare_report(number, person)
  }

  @compare_history(person)
}

fn Season.compare_summary(self, number: Int, person: Person) {
  round = @rounds[number - 1]
  told = @clients[Int(person)].send(Server.rounds.one(number))
  expect told.day == round.day(@hour) and told.testers == names(round.testers())
  expect told.host == round.host().shown and told.is_mine == (person == round.host())
  expect (told.opened_by else "")
    == if round.hosts[0] == round.host() { "" } else { round.hosts[0].shown }
  expect told.may_play == (not round.hosts.has(person))
  expect told.may_hand_over == round.may_hand_over(person)
  expect told.may_close == round.may_close(person, @hour)
  expect hour_of(told.ends_at) == (round.closed else (round.opened + 7 * 24))
  expect told.may_void_or_restore == (person == :admin and round.closed is not none)
  expect (told.void_notice.map(it => "{it.admin}: {it.reason}") else "")
    == if round.is_void { "Admin: Rigged {number}" } else { "" }
  expect told.closed_early_on
    == if round.closed is some(hour) and hour < round.opened + 7 * 24 {
      some(round.day(hour))
    } else {
      none
    }
}

fn Season.compare_candidates(self, number: Int, person: Person) {
  (round, asking) = (@rounds[number - 1], Server.handover.candidates(number))
  if round.may_hand_over(person) {
    expect @clients[Int(person)].send(asking).map(it => copy it.name) == names(round.candidates())
  } else {
    expect @clients[Int(person)].post_call(asking).status()
      == if round.closed is none { 403 } else { 400 }
  }
}

fn Season.compare_progress(self, number: Int, person: Person) {
  round = @rounds[number - 1]
  told = @clients[Int(person)].send(Server.cases.mine(number))
  expect told.caught == round.caught(person).size
  expect told.cases_left == round.cases_left(person, @hour)

  has_more_days = not round.hosts.has(person) and round.closed is none and round.day(@hour) < 7
  expect told.more_at.map(hour_of)
    == if has_more_days { some(round.opened + 24 * round.day(@hour)) } else { none }

  var seen = Set<Int>(), verdicts = List<(Int, Int, Int)>()
  for case in round.sent_by(person) {
    verdicts.push((case.day, case.faults().size, case.faults().count(it => not seen.has(it))))
    for fault in case.faults() { seen.add(fault) }
  }

  expect told.verdicts.map(it => (it.day, it.exposed, it.fresh)) == verdicts
}

fn Season.compare_report(self, number: Int, person: Person) {
  (round, asking) = (@rounds[number - 1], Server.report.of_round(number))
  if round.closed is none and person != round.host() {
    expect @clients[Int(person)].send(asking) fails e and e.kind is :forbidden
    return
  }

  told = @clients[Int(person)].send(asking)
  expect told.standings.map(it => "{it.place} {it.name} {it.caught} {it.points} {it.cases_needed}")
    == round.testers()
      .map(
        it => "{round.place(it)} {it.shown} {round.caught(it).size} {round.points(it)} {round.cases_needed(it)}"
      )
      .sorted()

  listed = told.cases.map(it => {
    ("{it.tester} {it.day} {it.values[0]} {it.values[1]} {it.expected}", it.exposed)
  })

  sent = round.sent.map(it => {
    ("{it.tester.shown} {it.day} {it.weight} {it.zone} {it.expected}", it.faults())
  })

  expect listed.sorted() == sent.sorted()

  expect told.par_suite.map(it => (it.values, it.exposed)) == short_suite([1, 2, 3, 4, 5, 6])
  compare_debrief(round, person, told.mine)
  expect told.faults.size == 6
  for fault in told.faults {
    catchers = round.testers().filter(it => round.caught(it).has(fault.number))
    expect fault.catchers == names(catchers) and fault.is_caught_by_me == catchers.has(person)
    expect fault.worth == round.worth(fault.number)
  }
}

fn compare_debrief(round: ModelRound, person: Person, told: Debrief?) {
  expect (told is not none) == round.testers().has(person)
  mine = told else return
  missed = [1, 2, 3, 4, 5, 6].filter(fault => not round.caught(person).has(fault))
  expect mine.rest.map(it => (it.values, it.exposed)) == short_suite(missed)

  var seen = Set<Int>()
  expect mine.cases.size == round.sent_by(person).size
  for at, case in round.sent_by(person) {
    (right, shown) = (right_answer(case.weight, case.zone), mine.cases[at])
    fresh = case.faults().filter(it => not seen.has(it))
    for fault in fresh { seen.add(fault) }
    expect shown.values == [case.weight, case.zone]
    expect (shown.day, shown.expected) == (case.day, case.expected)
    match shown.remark {
      :new_faults(numbers) => expect numbers == fresh and not fresh.is_empty()
      :nothing_new => expect fresh.is_empty() and not case.faults().is_empty()
      :exposed_nothing => expect case.expected == right and case.faults().is_empty()
      :wrong_answer(answer, count) => expect answer == right
        and case.expected != right
        and count == faults_at(case.weight, case.zone).size
    }
  }
}

fn Season.compare_history(self, person: Person) {
  closed = @rounds.filter(it => it.closed is not none)
  past = @clients[Int(person)].send(Server.history.past_rounds())
  expect past.size == closed.size
  for at, round in closed.reversed() {
    expect past[at].is_void == round.is_void and past[at].testers == round.testers().size
    expect past[at].winners == if round.is_void { names([]) } else { names(round.winners()) }
    expect past[at].my_place
      == if round.testers().has(person) { some(round.place(person)) } else { none }
    expect round.closed == hour_of(past[at].closed_at)
  }

  counted = closed.filter(it => not it.is_void)
  players = Person.all.filter(player => counted.any(it => it.testers().has(player)))
  leaders = players.map(player => {
    points = counted.sum(it => it.points(player))
    place = 1 + players.count(other => counted.sum(it => it.points(other)) > points)
    played = counted.count(it => it.testers().has(player))
    wins = counted.count(it => it.winners().has(player))
    "{place} {player.shown} {played} {wins} {counted.sum(it => it.caught(player).size)} {points}"
  })

  told = @clients[Int(person)].send(Server.history.leaderboard())
  expect told.map(it => "{it.place} {it.name} {it.rounds} {it.wins} {it.caught} {it.points}")
    == leaders.sorted()
}

// A scene begins just after 09:00, and its calls take only seconds in all.
fn hour_of(moment: Moment) -> Int {
  began = time.parse("2027-03-01T09:00:00Z") else panic("that's a valid time")
  (moment - began).ms() / 1h.ms()
}
