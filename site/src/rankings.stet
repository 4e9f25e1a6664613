// The tables that rank testers: a round's standings, and the leaderboard.
import avatar { Avatar }
import fields
import extra/data_table { Column }
import ../../src/history { Leader }
import ../../src/report { Standing }
import ../../src/scoring { Ties }
import ./tables { PagedTable }
import ./wording

pub view StandingsTable(standings: List<Standing>, ties: Ties) {
  <Ranking
    class="standings compact"
    label="Standings"
    empty="Nobody has sent a case."
    rows={standings}
    tester_of={row => Tester { id: row.id, name: row.name, is_me: row.is_me }}
    figures={[
      data_table.column("caught", "Bugs caught"),
      data_table.column("points", "Points"),
      data_table.column("cases_needed", "Cases needed"),
    ]}
  />
  <p class="muted">{wording.scoring_text}</p>
  <p class="muted ties">{wording.ties_text(ties)}</p>
}

pub view LeadersTable(leaders: List<Leader>) {
  <Ranking
    class="leaders compact"
    label="Leaderboard"
    empty="Nobody has finished a round yet."
    rows={leaders}
    tester_of={row => Tester { id: row.id, name: row.name, is_me: row.is_me }}
    figures={[
      data_table.column("rounds", "Rounds"),
      data_table.column("wins", "Wins"),
      data_table.column("caught", "Bugs"),
      data_table.column("points", "Points"),
    ]}
  />
}

data Tester { id: Text, name: Text, is_me: Bool }

// Each row has a `place` and a `name`, which come before the columns in `figures`.
view Ranking<T: fields.Fields + Owned + Copy>(
  label: Str,
  empty: Str,
  rows: List<T>,
  tester_of: fn(T) -> Tester,
  figures: List<Column>,
  ...div,
) {
  live columns =
    [data_table.column("place", "Place", width: 64), data_table.column("name", "Tester")] + figures
  live table = data_table.table(rows, row => tester_of(row).id, @columns)

  <PagedTable table={@table} label={label} empty={empty} cards={false} ...>
    view cell(row, field) {
      match field {
        "name" => <TesterCell tester={tester_of(row)}/>
        else => "{@table.cell_text(row, field)}"
      }
    }
  </PagedTable>
}

view TesterCell(tester: Tester) {
  <span class="person">
    <Avatar name={tester.name}/>
    <span class="name">{tester.name}</span>
    if tester.is_me { <span class="badge primary">"You"</span> }
  </span>
}
