// The first screen has the rounds that are being played, how to play, and the earlier rounds.
import locale
import extra/data_table
import ../../src/account
import ../../src/cases
import ../../src/history { PastRound }
import ../../src/rounds { Summary }
import ./how_to_play { HowToPlay }
import ./layout { Shell }
import ./playing { BugTally }
import ./round_screen { StageBadge }
import ./tables { PagedTable }
import ./wording

view HomeScreen() at "/" in Shell {
  live current = await Server.rounds.current()
  live past = await Server.history.past_rounds()

  <title>"Rounds"</title>
  <h1>"This week"</h1>
  if @current.is_empty() { <NoRound/> }
  for round in @current { <RoundCard round={round}/> }
  <section>
    <h2>"How to play"</h2>
    <HowToPlay/>
  </section>
  if not @past.is_empty() {
    <section>
      <h2>"Earlier rounds"</h2>
      <PastRounds past={@past}/>
    </section>
  }
}

view NoRound() {
  live me = Server.account.me()

  <div class="card empty">
    <p>"No round is open right now."</p>
    if @me?.may_host == true { <a class="button primary" href="/drafts">"Set one"</a> }
  </div>
}

view RoundCard(round: Summary) {
  live progress = Server.cases.mine(round.number)
  live can_play = (@progress?.cases_left else 0) > 0

  <article class="round card">
    <div class="about">
      <p class="eyebrow">"Round {round.number} · hosted by {round.host}"</p>
      <h2>{round.plan.title}</h2>
      <p class="story muted">{round.plan.story}</p>
      <div class="row">
        <StageBadge round={round}/>
        <span class="muted">{round.testers.size.with_noun("tester", "testers")}</span>
      </div>
    </div>
    <div class="standing">
      if round.is_mine and round.opened_by is none {
        <p>"You planted {wording.bugs(round.plan.fault_count)}."</p>
      } else if round.is_mine {
        <p>"It was handed to you, with {wording.bugs(round.plan.fault_count)}."</p>
      } else if not round.may_play {
        <p>"You've hosted it, so you can't play."</p>
      } else if @progress is some(mine) {
        <BugTally caught={mine.caught} planted={round.plan.fault_count}/>
        <p>
          "You've caught {mine.caught} of {round.plan.fault_count}, and have "
          "{mine.cases_left.with_noun("case", "cases")} left today."
        </p>
      }
      <a class="button" class.primary={@can_play} href="/rounds/{round.number}">
        if @can_play { "Play round {round.number}" } else { "See round {round.number}" }
      </a>
    </div>
  </article>
}

view PastRounds(past: List<PastRound>) {
  live columns = [
    data_table.column("number", "Round", width: 90),
    data_table.column("title", "Rulebook", cell_class: "card-top"),
    data_table.column("closed_at", "Closed"),
    data_table.column("won_by", "Won by", has_data: false),
    data_table.column("testers", "Testers"),
    data_table.column("my_place", "You came"),
  ]
  live table = data_table.table(past, round => "{round.number}", @columns)

  <PagedTable table={@table} label="Earlier rounds" class="past-rounds">
    view cell(round, field) {
      match field {
        "title" => <a class="row-link" href="/rounds/{round.number}">{round.title}</a>
        "closed_at" => "{locale.moment_date(round.closed_at)}"
        "won_by" if round.is_void => <span class="badge warning">"Void"</span>
        "won_by" => "{wording.roll_call(round.winners)}"
        "my_place" => "{round.my_place.map(wording.ordinal) else "–"}"
        else => "{@table.cell_text(round, field)}"
      }
    }
  </PagedTable>
}
