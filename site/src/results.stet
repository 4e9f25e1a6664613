// All of a round, as everyone sees it once it's closed, and as its host sees it before then.
import widgets/tabs
import ../../src/report { Report }
import ../../src/rounds { Summary }
import ./case_tables { CasesTable }
import ./fault_cards { FaultCards }
import ./layout { Stat }
import ./maps { AnswerMap }
import ./playing { BugTally }
import ./rankings { StandingsTable }
import ./rulebook_table { RulebookTable }
import ./suite_view { SuiteView }
import ./wording
import ./your_round { YourRound }

pub table Part | label: Str {
  your_round   | "Your round"
  bugs         | "Bugs"
  standings    | "Standings"
  par          | "Par"
  cases        | "Cases"
  rulebook     | "Rulebook"
}

// `asked` is the tab that the link names, if any.
pub view Results(round: Summary, edit asked: Part?) {
  live loaded = Server.report.of_round(round.number)

  if round.stage != :closed {
    <p class="alert">
      "Only you can see the bugs, par, the cases and the scores until you close the round."
    </p>
  }
  if round.void_notice is some(notice) {
    <div class="alert warning void-notice">
      <strong>"{notice.admin} voided this round, so it adds nothing to the leaderboard."</strong>
      <p>{notice.reason}</p>
    </div>
  }
  if round.closed_early_on is some(day) {
    <p class="alert">"Closed early, on day {day} of {round.plan.days}"</p>
  }
  if @loaded is some(whole) {
    parts = Part.all.filter(it => it != :your_round or whole.mine is not none)
    part = parts.first_where(it => @asked == it) else parts[0]
    <Headlines whole={whole} is_final={round.stage == :closed}/>
    <tabs.Tabs
      id="results"
      aria-label="Results"
      items={parts}
      selected={part}
      on.select={@asked = value}
    >
      view label(item) { {item.label} }
    </tabs.Tabs>
    <tabs.Panel id="results" class="stack">
      rulebook = round.plan.rulebook
      match part {
        :your_round => if whole.mine is some(mine)
            and whole.standings.first_where(row => row.is_me) is some(me) {
          <YourRound
            rulebook={rulebook}
            mine={mine}
            cases_needed={me.cases_needed}
            par={whole.par_suite.size}
          />
        }
        :bugs => <FaultCards rulebook={rulebook} whole={whole} is_final={round.stage == :closed}/>
        :standings => <StandingsTable standings={whole.standings} ties={round.ties}/>
        :par => {
          <p>
            "Par is the size of this suite, which catches every bug that was planted. It has no case to spare, though a shorter one may exist."
          </p>
          <SuiteView rulebook={rulebook} suite={whole.par_suite} label="the par suite"/>
        }
        :cases => <CasesTable rulebook={rulebook} cases={whole.cases}/>
        :rulebook => <div class="halves">
          <section><RulebookTable rulebook={rulebook}/></section>
          <section><AnswerMap rulebook={rulebook}/></section>
        </div>
      }
    </tabs.Panel>
  } else {
    <p class="empty" aria-busy="true">"Counting the catches…"</p>
  }
}

view Headlines(whole: Report, is_final: Bool) {
  live caught = whole.faults.count(shown => not shown.catchers.is_empty())
  live leaders = whole.standings.filter(row => row.is_winner)

  <dl class="stats">
    <Stat
      label={if is_final { "Won by" } else { "In the lead" }}
      figure={wording.roll_call(@leaders.map(row => copy row.name))}
    >
      if @leaders.first() is some(leader) { "with {leader.points} points" }
    </Stat>
    <Stat label="Bugs caught by anyone" figure="{@caught} of {whole.faults.size}">
      <BugTally caught={@caught} planted={whole.faults.size}/>
    </Stat>
    <Stat label="Par" figure="{whole.par_suite.size}">
      if whole.par_suite.size == 1 { "case catches every bug" } else { "cases catch every bug" }
    </Stat>
    if whole.standings.first_where(row => row.is_me) is some(me) {
      <Stat label="You came" figure="{wording.ordinal(me.place)} of {whole.standings.size}">
        "with {me.points} points, from {wording.bugs(me.caught)}"
      </Stat>
    } else {
      <Stat label="Testers" figure="{whole.standings.size}">
        "who sent {whole.cases.size.with_noun("case", "cases")}"
      </Stat>
    }
  </dl>
}
