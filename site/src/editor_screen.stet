// The form in which a host writes a draft.
import drafts as unsaved
import editing { Draft }
import router
import ../../share/problems { is_small, problems }
import ../../share/rulebook { Rulebook }
import ../../share/sheet { Sheet }
import ../../src/drafts
import ./draft_screen { Problems }
import ./layout { Field, Shell }
import ./maps { AnswerMap }
import ./rulebook_fields { InputFields, RuleFields }

view EditorScreen(id: Text) at "/drafts/{id}/edit" in Shell {
  live saved = await Server.drafts.one(id)
  var draft = Draft.of(Sheet.of(@saved.plan))
  live rulebook = @draft.grid.value().map(grid => grid.rulebook())

  // Save and Cancel also end the changes that the form could only list, unless another tab is still
  // editing them.
  fn leave() {
    listed =
      unsaved.all.filter(kept => kept.path == "/drafts/{id}/edit" and kept.status == :restored)
    for kept in listed { unsaved.discard(kept) }
    router.push("/drafts/{id}")
  }

  <title>"Edit {@saved.plan.title}"</title>
  <h1>"Edit a draft"</h1>
  <form
    class="editor"
    edits={edit @draft}
    key={id}
    on.submit={
      await Server.drafts.save(id, form)
      leave()
    }
  >
    <div class="workbench">
      <div class="basics">
        <RoundFields sheet={edit @draft}/>
        <InputFields grid={edit @draft.grid}/>
      </div>
      <Preview rulebook={@rulebook}/>
      <RuleFields grid={edit @draft.grid}/>
    </div>
    if @rulebook is some(typed) { <Problems problems={problems(typed)}/> }
    <unsaved.Autosave name="plan"/>
    <footer>
      <button
        type="button"
        on.click={
          form.reset()
          leave()
        }
      >
        "Cancel"
      </button>
      <button class="primary">"Save and review"</button>
    </footer>
  </form>
}

view RoundFields(edit sheet: Draft<Sheet>) {
  <section>
    <h2>"The round"</h2>
    <Field label="Title" value={edit @sheet.title} required/>
    <div><label>"Story" <textarea value={edit @sheet.story}></textarea></label></div>
    <div class="side-by-side">
      <Field label="Bugs to plant" type="number" value={edit @sheet.fault_count} required/>
      <Field label="Days" type="number" value={edit @sheet.days} required/>
      <Field label="Cases a day" type="number" value={edit @sheet.cases_per_day} required/>
    </div>
  </section>
}

view Preview(rulebook: Rulebook?) {
  <section class="preview">
    <h2>"Where each answer is given"</h2>
    if rulebook is some(typed) and is_small(typed) {
      <AnswerMap rulebook={typed}/>
    } else {
      <p class="empty">
        "The map is drawn once each input has a name and a short range, and each rule has an answer."
      </p>
    }
  </section>
}
