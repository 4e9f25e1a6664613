// One round.
import locale
import ../../src/cases
import ../../src/rounds { Summary }
import ./layout { Shell }
import ./playing { Playing }

view RoundScreen(number: Int) at "/rounds/{number}" in Shell {
  live round = await Server.rounds.one(number)
  live progress = await Server.cases.mine(number)

  <title>"Round {number}: {@round.plan.title}"</title>
  <header>
    <hgroup>
      <p class="eyebrow">"Round {number} · hosted by {@round.host}"</p>
      <h1>{@round.plan.title}</h1>
      <p class="story">{@round.plan.story}</p>
    </hgroup>
    <div class="row">
      <StageBadge round={@round}/>
    </div>
  </header>
  <Playing round={@round} progress={@progress}/>
}

pub view StageBadge(round: Summary) {
  match round.stage {
    :open => <span class="stage badge success">
      "Day {round.day} of {round.plan.days} · ends {locale.date_time(round.ends_at, :month_and_day)}"
    </span>
    :ended => <span class="stage badge warning">"Waiting to be closed"</span>
    :closed => <span class="stage badge">"Closed {locale.moment_date(round.ends_at)}"</span>
  }
}
