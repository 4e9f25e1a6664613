// One round.
import locale
import widgets/dialog
import ../../src/cases
import ../../src/rounds { Summary }
import ./handover_button { HandOverButton }
import ./layout { Shell }
import ./playing { Playing }
import ./results { Part, Results }
import ./rulebook_table { RulebookTable }
import ./void_buttons { RestoreButton, VoidButton }

view RoundScreen(number: Int, edit show: Part? = none) at "/rounds/{number}" in Shell {
  live round = await Server.rounds.one(number)
  live progress = await Server.cases.mine(number)

  <title>"Round {number}: {@round.plan.title}"</title>
  <header>
    <hgroup>
      <p class="eyebrow">
        "Round {number} · hosted by {@round.host}"
        if @round.opened_by is some(opener) { " · opened by {opener}" }
      </p>
      <h1>{@round.plan.title}</h1>
      <p class="story">{@round.plan.story}</p>
    </hgroup>
    <div class="row">
      <StageBadge round={@round}/>
      if @round.may_close {
        <div class="row">
          if @round.may_hand_over { <HandOverButton number={number}/> }
          <CloseButton round={@round}/>
        </div>
      }
      if @round.may_void_or_restore {
        if @round.void_notice is none {
          <VoidButton number={number}/>
        } else {
          <RestoreButton number={number}/>
        }
      }
    </div>
  </header>
  if @round.stage == :closed or @round.is_mine {
    <Results round={@round} asked={edit @show}/>
  } else if @round.may_play {
    <Playing round={@round} progress={@progress}/>
  } else {
    <HandedOver round={@round}/>
  }
}

// What a former host has until the round closes.
view HandedOver(round: Summary) {
  <p class="alert">
    "You've hosted this round and seen its bugs, so you can't play in it. The results will be here once {round.host} closes it."
  </p>
  <div class="halves">
    <section>
      <h2>"The rulebook"</h2>
      <RulebookTable rulebook={round.plan.rulebook}/>
    </section>
  </div>
}

view CloseButton(round: Summary) {
  fn close() {
    var detail = "No more cases will be taken, and everyone will see the bugs and the scores."
    if round.stage == :open and round.day < round.plan.days {
      detail.add(" It's only day {round.day} of {round.plan.days}.")
    }

    if await dialog.confirm("Close this round for good?", detail, accept: "Close it") {
      await Server.rounds.close(round.number)
    }
  }

  <button class="primary" on.click={await close()}>"Close the round"</button>
}

pub view StageBadge(round: Summary) {
  match round.stage {
    :open => <span class="stage badge success">
      "Day {round.day} of {round.plan.days} · ends {locale.date_time(round.ends_at, :month_and_day)}"
    </span>
    :ended => <span class="stage badge warning">"Waiting to be closed"</span>
    :closed => <span class="stage badge">"Closed {locale.moment_date(round.ends_at)}"</span>
  }
}
