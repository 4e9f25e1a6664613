// A round's standings.
import avatar { Avatar }
import extra/data_table
import ../../src/report { Standing }
import ../../src/scoring { Ties }
import ./tables { PagedTable }
import ./wording

pub view StandingsTable(standings: List<Standing>, ties: Ties) {
  live columns = [
    data_table.column("place", "Place", width: 64),
    data_table.column("name", "Tester"),
    data_table.column("caught", "Bugs caught"),
    data_table.column("points", "Points"),
    data_table.column("cases_needed", "Cases needed"),
  ]
  live table = data_table.table(standings, row => row.id, @columns)

  <PagedTable
    table={@table}
    label="Standings"
    class="standings compact"
    cards={false}
    empty="Nobody has sent a case."
  >
    view cell(row, field) {
      if field == "name" {
        <Tester name={row.name} is_me={row.is_me}/>
      } else {
        {@table.cell_text(row, field)}
      }
    }
  </PagedTable>
  <p class="muted">{wording.scoring_text}</p>
  <p class="muted ties">{wording.ties_text(ties)}</p>
}

pub view Tester(name: Str, is_me: Bool) {
  <span class="person">
    <Avatar name={name}/>
    <span class="name">{name}</span>
    if is_me { <span class="badge primary">"You"</span> }
  </span>
}
