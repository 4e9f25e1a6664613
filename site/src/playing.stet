// What a tester has in front of them until the round closes.
import icons { Icon }
import widgets/relative_time { RelativeTime }
import ../../src/cases { Progress }
import ../../src/rounds { Summary }
import ./case_form { CaseForm }
import ./case_tables { VerdictsTable }
import ./layout { Stat }
import ./rulebook_table { RulebookTable }
import ./wording

pub view Playing(round: Summary, progress: Progress) {
  <dl class="stats">
    <Stat label="Bugs you've caught" figure="{progress.caught} of {round.plan.fault_count}">
      <BugTally caught={progress.caught} planted={round.plan.fault_count}/>
    </Stat>
    <Stat label="Cases left today" figure="{progress.cases_left}">
      if progress.more_at is some(moment) {
        "{round.plan.cases_per_day.with_noun("new case", "new cases")} " <RelativeTime at={moment}/>
      } else {
        "There are no more days"
      }
    </Stat>
    <Stat label="Testers" figure="{round.testers.size}">
      if round.testers.is_empty() {
        "Nobody has sent a case"
      } else {
        {wording.roll_call(round.testers)}
      }
    </Stat>
  </dl>
  <div class="halves">
    <section>
      <h2>"The rulebook"</h2>
      <RulebookTable rulebook={round.plan.rulebook}/>
      <p class="muted">
        "Each secret copy has one bug: a limit that's off by one, or a condition that's been dropped."
      </p>
      <p class="muted ties">{wording.ties_text(round.ties)}</p>
    </section>
    if round.stage == :open {
      <CaseForm number={round.number} rulebook={round.plan.rulebook} progress={progress}/>
    } else {
      <p class="alert warning">
        "The last day is over. The bugs and the scores will be here once {round.host} closes the round."
      </p>
    }
  </div>
  <section>
    <h2>"Your cases"</h2>
    <VerdictsTable rulebook={round.plan.rulebook} verdicts={progress.verdicts}/>
  </section>
}

// A bug for each one that was planted. They're lit from the left, which says nothing of which are
// caught.
pub view BugTally(caught: Int, planted: Int) {
  <span class="tally" aria-hidden="true">
    for i in 0..planted {
      <span class.caught={i < caught}><Icon name={icons.bug}/></span>
    }
  </span>
}
