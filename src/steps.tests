// What one person does or asks in a scene, by the calls that the page would make. To get
// someone, use `joined` or `signed_in` from account.tests, or `new_host` from people.tests.
import calls { Edit, Seen }
import server/scenarios { TestClient }
import ../share/plan { Plan }
import ../share/rulebook { Values }
import ../share/sheet { Sheet }
import ../share/templates { Template }
import ./account { UserName }
import ./cases
import ./drafts { SavedDraft }
import ./feedback { Verdict }
import ./report
import ./rounds

pub fn rename(person: TestClient, name: UserName) {
  was = person.send(Server.account.me()).name
  saved = person.send(Server.account.rename(Edit.of(was, name)))
  expect saved == name
}

// Saves a plan as a new draft.
pub fn drafted(host: TestClient, plan: Plan) -> SavedDraft {
  id = host.send(Server.drafts.create(:blank))
  saved = host.send(Server.drafts.save(id, edit_of(Template.blank.plan(), plan)))
  SavedDraft { id, plan: saved.plan() }
}

pub fn edit_of(was: Plan, now: Plan) -> Edit<Sheet> { Edit.of(Sheet.of(was), Sheet.of(now)) }

// Opens a round, and returns its number.
pub fn opened(host: TestClient, plan: Plan) -> Int {
  host.send(Server.rounds.open(Seen.of(drafted(host, plan))))
}

// This fails if the case is refused. A test that needs the whole reply uses `post_call` instead.
pub fn send_case(
  tester: TestClient,
  values: Values,
  expected: Str,
  round: Int = 1,
) -> ignorable Verdict {
  tester.send(Server.cases.send(round, values, expected))
}

// The host of round 1, and who opened it if that was someone else.
pub fn hosts(reader: TestClient) -> (Text, Text?) {
  shown = reader.send(Server.rounds.one(1))
  (shown.host, shown.opened_by)
}

// Round 1's standings. Each has a name, and then a place, points and cases needed.
pub fn standings(reader: TestClient) -> List<Text> {
  reader.send(Server.report.of_round(1)).standings
    .map(it => "{it.name} {it.place} {it.points} {it.cases_needed}")
}
