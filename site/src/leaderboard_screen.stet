// Everyone's totals over the rounds that have closed.
import extra/data_table
import ../../src/history
import ./layout { Shell }
import ./result_tables { Tester }
import ./tables { PagedTable }

view LeaderboardScreen() at "/leaderboard" in Shell {
  live leaders = await Server.history.leaderboard()
  live columns = [
    data_table.column("place", "Place", width: 64),
    data_table.column("name", "Tester"),
    data_table.column("rounds", "Rounds"),
    data_table.column("wins", "Wins"),
    data_table.column("caught", "Bugs"),
    data_table.column("points", "Points"),
  ]
  live table = data_table.table(@leaders, leader => leader.id, @columns)

  <title>"Leaderboard"</title>
  <header>
    <hgroup>
      <h1>"Leaderboard"</h1>
      <p>"A round's points are added here when it closes, unless an admin voids it."</p>
    </hgroup>
  </header>
  <PagedTable
    table={@table}
    label="Leaderboard"
    class="leaders compact"
    cards={false}
    empty="Nobody has finished a round yet."
  >
    view cell(leader, field) {
      if field == "name" {
        <Tester name={leader.name} is_me={leader.is_me}/>
      } else {
        {@table.cell_text(leader, field)}
      }
    }
  </PagedTable>
}
