// The tables of a round's standings and of everyone's cases.
import avatar { Avatar }
import fields
import extra/data_table { DataTable }
import ../../share/rulebook { Rulebook }
import ../../src/report { ShownCase, Standing }
import ../../src/scoring { Ties }
import ./my_cases { Expected, wrong_remark }
import ./wording

pub view StandingsTable(standings: List<Standing>, ties: Ties) {
  live columns = [
    data_table.column("place", "Place", width: 64),
    data_table.column("name", "Tester"),
    data_table.column("caught", "Bugs caught"),
    data_table.column("points", "Points"),
    data_table.column("cases_needed", "Cases needed"),
  ]
  live table = data_table.table(standings, row => row.id, @columns)

  <data_table.Table
    table={@table}
    label="Standings"
    class="standings compact"
    cards={false}
    empty="Nobody has sent a case."
  >
    view cell(row, field) {
      if field == "name" {
        <Tester name={row.name} is_me={row.is_me}/>
      } else {
        {@table.cell_text(row, field)}
      }
    }
  </data_table.Table>
  if @table.page_count > 1 { <data_table.Footer table={@table}/> }
  <p class="muted">{wording.scoring_text}</p>
  <p class="muted ties">{wording.ties_text(ties)}</p>
}

pub view Tester(name: Str, is_me: Bool) {
  <span class="person">
    <Avatar name={name}/>
    <span class="name">{name}</span>
    if is_me { <span class="badge primary">"You"</span> }
  </span>
}

// The search only reads a row's fields, so this has each cell's text as it's shown. A column
// can't name a list's item, so there's a field for each input that a rulebook may have.
data CaseLine {
  id: Text,
  tester: Text,
  day: Int,
  input_1: Text,
  input_2: Text,
  input_3: Text,
  expected: Text,
  is_right: Bool,
  remark: Text,
  bugs: Text,
}

CaseLine is fields.Fields

const no_bugs = "None"

fn line_of(case: ShownCase) -> CaseLine {
  ShownCase { id, tester, day, values, expected, is_right, exposed } = case
  CaseLine {
    id,
    tester,
    day,
    input_1: value_text(values, 0),
    input_2: value_text(values, 1),
    input_3: value_text(values, 2),
    expected,
    is_right,
    remark: if is_right { "" } else { wrong_remark },
    bugs: if exposed.is_empty() { no_bugs } else { wording.bug_numbers(exposed) },
  }
}

fn value_text(values: [Int], at: Int) -> Text {
  if values.get(at) is some(value) { "{value}" } else { "" }
}

pub view CasesTable(rulebook: Rulebook, cases: List<ShownCase>) {
  live columns = [
    data_table.column("tester", "Tester", filter: true),
    data_table.column("day", "Day"),
  ]
    + List.filled_by(rulebook.inputs.size, at => {
      data_table.column("input_{at + 1}", rulebook.inputs[at].name, sortable: false)
    })
    + [
      data_table.column("expected", "Expected", also_shows: ["remark"]),
      data_table.column("bugs", "Bugs exposed", sortable: false),
    ]
  live lines = cases.map(line_of)
  live table = data_table.table(@lines, line => line.id, @columns, default_sort: "tester")

  <DataTable
    table={@table}
    label="Everyone's cases"
    class="all-cases"
    empty="Nobody has sent a case."
  >
    view cell(line, field) {
      if field == "expected" {
        <Expected rulebook={rulebook} answer={line.expected} is_right={line.is_right}/>
      } else if field == "bugs" {
        <span class.muted={line.bugs == no_bugs}>{line.bugs}</span>
      } else {
        {@table.cell_text(line, field)}
      }
    }
  </DataTable>
}
