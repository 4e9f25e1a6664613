// The tables of a round's standings and of everyone's cases.
import avatar { Avatar }
import extra/data_table { DataTable }
import ../../share/rulebook { Rulebook }
import ../../src/report { ShownCase, Standing }
import ../../src/scoring { Ties }
import ./my_cases { Expected }
import ./rulebook_table { input_columns }
import ./wording

pub view StandingsTable(standings: List<Standing>, ties: Ties) {
  live columns = [
    data_table.column("place", "Place", width: 64),
    data_table.column("name", "Tester"),
    data_table.column("caught", "Bugs caught"),
    data_table.column("points", "Points"),
    data_table.column("cases_needed", "Cases needed"),
  ]
  live table = data_table.table(standings, row => row.id, @columns)

  <data_table.Table
    table={@table}
    label="Standings"
    class="standings compact"
    cards={false}
    empty="Nobody has sent a case."
  >
    view cell(row, field) {
      if field == "name" {
        <Tester name={row.name} is_me={row.is_me}/>
      } else {
        {@table.cell_text(row, field)}
      }
    }
  </data_table.Table>
  if @table.page_count > 1 { <data_table.Footer table={@table}/> }
  <p class="muted">{wording.scoring_text}</p>
  <p class="muted ties">{wording.ties_text(ties)}</p>
}

pub view Tester(name: Str, is_me: Bool) {
  <span class="person">
    <Avatar name={name}/>
    <span class="name">{name}</span>
    if is_me { <span class="badge primary">"You"</span> }
  </span>
}

pub view CasesTable(rulebook: Rulebook, cases: List<ShownCase>) {
  live columns = [
    data_table.column("tester", "Tester", filter: true),
    data_table.column("day", "Day"),
  ]
    + input_columns(rulebook)
    + [
      data_table.column("expected", "Expected"),
      data_table.column("bugs", "Bugs exposed", has_data: false),
    ]
  live table = data_table.table(cases, case => case.id, @columns, default_sort: "tester")

  <DataTable
    table={@table}
    label="Everyone's cases"
    class="all-cases"
    empty="Nobody has sent a case."
  >
    view cell(case, field) {
      if field == "expected" {
        <Expected rulebook={rulebook} answer={case.expected} is_right={case.is_right}/>
      } else if field == "bugs" {
        if case.exposed.is_empty() { <span class="muted">"None"</span> }
        {wording.bug_numbers(case.exposed)}
      } else if case.values.get(field.to_int() else -1) is some(value) {
        "{value}"
      } else {
        {@table.cell_text(case, field)}
      }
    }
  </DataTable>
}
