// A closed round, for one of its testers: what each of their cases did, and what they missed.
import ../../share/rulebook { Rulebook }
import ../../src/debrief { Debrief }
import ./case_tables { RemarksTable }
import ./suite_view { SuiteView }

pub view YourRound(rulebook: Rulebook, mine: Debrief, cases_needed: Int, par: Int) {
  <h2>"Your cases"</h2>
  <RemarksTable rulebook={rulebook} cases={mine.cases}/>
  if mine.rest.is_empty() {
    <div class="alert success against-par">
      <strong>{against_par(cases_needed, par)}</strong>
      <span>"You needed {cases_needed.with_noun("case", "cases")} to catch every bug."</span>
    </div>
  } else {
    <h2>"To catch the rest"</h2>
    <SuiteView rulebook={rulebook} suite={mine.rest} label="the cases that catch the rest"/>
  }
}

fn against_par(cases_needed: Int, par: Int) -> Text {
  if cases_needed < par { return "{par - cases_needed} under par" }
  if cases_needed > par { return "{cases_needed - par} over par" }
  "Par"
}
