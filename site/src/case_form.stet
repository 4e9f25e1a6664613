// Where a tester writes a case, and hears what it exposed.
import calls
import ../../share/rulebook { Answer, Rulebook, Values }
import ../../src/cases { Progress }
import ../../src/feedback { Verdict }
import ./layout { Field }
import ./picker_map { PickerMap }
import ./rulebook_table { AnswerChip }
import ./wording

pub view CaseForm(number: Int, rulebook: Rulebook, progress: Progress) {
  var typed: List<Int?> = List.filled(rulebook.inputs.size, none)
  var expected = ""
  var latest: Verdict? = none
  live values: Values = @typed.filter_map(value => value)

  fn send() {
    answer = Answer.of(@expected) else fail calls.invalid("Choose the answer that you expect.")
    @latest = none
    @latest = await Server.cases.send(number, @values, answer)
    @expected = ""
  }

  <form class="card" aria-label="New case" novalidate on.submit={await send()}>
    <h2>"New case"</h2>
    <PickerMap
      rulebook={rulebook}
      verdicts={progress.verdicts}
      values={@values}
      typed={edit @typed}
    />
    <div class="side-by-side">
      for i, input in rulebook.inputs key i {
        <Field
          label={input.name}
          type="number"
          min="{input.low}"
          max="{input.high}"
          placeholder="{input.low} to {input.high}"
          value={edit @typed[i]}
          required
        />
      }
    </div>
    <AnswerChoices rulebook={rulebook} chosen={edit @expected}/>
    <button class="primary" disabled={progress.cases_left == 0}>
      if progress.cases_left == 0 { "No cases left today" } else { "Send this case" }
    </button>
    <div role="status">
      if @latest is some(verdict) { <VerdictNotice rulebook={rulebook} verdict={verdict}/> }
    </div>
  </form>
}

view AnswerChoices(rulebook: Rulebook, edit chosen: Text) {
  <fieldset class="choices">
    <legend>"What does the rulebook answer?"</legend>
    for answer in rulebook.answers() {
      <label>
        <input
          type="radio"
          name="expected"
          checked={@chosen == answer}
          on.change={@chosen = answer}
        />
        <AnswerChip rulebook={rulebook} answer={answer}/>
      </label>
    }
  </fieldset>
}

view VerdictNotice(rulebook: Rulebook, verdict: Verdict) {
  <p
    class="verdict alert"
    class.success={verdict.fresh > 0}
    class.danger={verdict.expected != verdict.right_answer}
  >
    {verdict_text(rulebook, verdict)}
  </p>
}

fn verdict_text(rulebook: Rulebook, verdict: Verdict) -> Text {
  if verdict.expected != verdict.right_answer {
    source = wording.deciding_line(rulebook, verdict.values)
    return "Wrong answer, so it caught nothing. By {source}, it's “{verdict.right_answer}”."
  }

  if verdict.exposed == 0 { return "Right answer, but every copy gives it too." }

  copies = verdict.exposed.with_noun("copy", "copies")
  if verdict.fresh == 0 { return "It exposed {copies}, which you'd already caught." }
  "Caught! It exposed {copies}, and you have {verdict.fresh.with_noun("new bug", "new bugs")}."
}
