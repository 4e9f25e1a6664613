// Everyone's totals over the rounds that have closed.
import ../../src/history
import ./layout { Shell }
import ./rankings { LeadersTable }

view LeaderboardScreen() at "/leaderboard" in Shell {
  live leaders = await Server.history.leaderboard()

  <title>"Leaderboard"</title>
  <header>
    <hgroup>
      <h1>"Leaderboard"</h1>
      <p>"A round's points are added here when it closes, unless an admin voids it."</p>
    </hgroup>
  </header>
  <LeadersTable leaders={@leaders}/>
}
