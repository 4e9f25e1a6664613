// The form in which a host writes a draft.
import drafts as unsaved
import editing { Draft }
import router
import ../../share/plan { Plan }
import ../../share/problems { is_small, problems }
import ../../share/rulebook { Rulebook }
import ../../src/drafts
import ./draft_screen { Problems }
import ./layout { Field, Shell }
import ./maps { AnswerMap }
import ./rulebook_fields { InputFields, RuleFields }

view EditorScreen(id: Text) at "/drafts/{id}/edit" in Shell {
  live saved = await Server.drafts.one(id)
  var draft = Draft.of(@saved.plan)

  <title>"Edit {@saved.plan.title}"</title>
  <h1>"Edit a draft"</h1>
  <form
    class="editor"
    edits={edit @draft}
    key={id}
    on.submit={
      await Server.drafts.save(id, form)
      router.push("/drafts/{id}")
    }
  >
    <div class="halves">
      <div>
        <RoundFields plan={edit @draft}/>
        <InputFields rulebook={edit @draft.rulebook}/>
      </div>
      <Preview rulebook={@draft.rulebook.value()}/>
    </div>
    <RuleFields rulebook={edit @draft.rulebook}/>
    if @draft.rulebook.value() is some(typed) { <Problems problems={problems(typed)}/> }
    <unsaved.Autosave name="plan"/>
    <footer>
      <button
        type="button"
        on.click={
          form.reset()
          router.push("/drafts/{id}")
        }
      >
        "Cancel"
      </button>
      <button class="primary">"Save and review"</button>
    </footer>
  </form>
}

view RoundFields(edit plan: Draft<Plan>) {
  <section>
    <h2>"The round"</h2>
    <Field label="Title" value={edit @plan.title} required/>
    <div><label>"Story" <textarea value={edit @plan.story}></textarea></label></div>
    <div class="side-by-side">
      <Field label="Bugs to plant" type="number" value={edit @plan.fault_count} required/>
      <Field label="Days" type="number" value={edit @plan.days} required/>
      <Field label="Cases a day" type="number" value={edit @plan.cases_per_day} required/>
    </div>
  </section>
}

view Preview(rulebook: Rulebook?) {
  <section>
    <h2>"Where each answer is given"</h2>
    if rulebook is some(typed) and is_small(typed) {
      <AnswerMap rulebook={typed}/>
    } else {
      <p class="empty">
        "The map is drawn once each input has a name and a short range, and each rule has an answer."
      </p>
    }
  </section>
}
