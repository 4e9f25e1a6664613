// A draft as it was saved, where its host looks it over and opens the round.
import calls
import drafts as unsaved
import icons { Icon }
import router
import widgets/dialog
import ../../share/problems { is_small }
import ../../src/drafts
import ../../src/rounds
import ./layout { Shell, Stat }
import ./maps { AnswerMap }
import ./rulebook_table { RulebookTable }

const unsaved_warning = "You have unsaved changes. The round would open without them."

view DraftScreen(id: Text) at "/drafts/{id}" in Shell {
  live draft = await Server.drafts.one(id)
  live review = await Server.drafts.review(id)
  live plan = @draft.plan
  live cases_in_all = @plan.cases_per_day * @plan.days
  live has_unsaved = unsaved.on_other_screens().any(kept => kept.path == "/drafts/{id}/edit")

  <title>"Draft: {@plan.title}"</title>
  <header>
    <hgroup>
      <p class="eyebrow">"Draft"</p>
      <h1>{@plan.title}</h1>
      <p class="story">{@plan.story}</p>
    </hgroup>
    <DraftButtons draft={@draft} is_ready={@review.problems.is_empty()} has_unsaved={@has_unsaved}/>
  </header>
  if @has_unsaved { <p class="alert warning">{unsaved_warning}</p> }
  <Problems problems={@review.problems}/>
  if @plan.fault_count == @review.possible_faults {
    <p class="alert warning">
      "This draft plants every bug that it has room for, so testers can work them all out from the rulebook. Plant fewer, or add conditions, to keep them guessing."
    </p>
  }
  if @review.suite_size is some(size) and @cases_in_all >= size {
    <p class="alert warning">
      "This round is easy, since each tester gets enough cases to catch every possible bug. Allow fewer cases, or add rules."
    </p>
  }
  <dl class="stats">
    <Stat label="Bugs to plant" figure="{@plan.fault_count}">
      if @review.possible_faults > 0 { "drawn from {@review.possible_faults} possible" }
    </Stat>
    <Stat label="Days" figure="{@plan.days}">"from when you open it"</Stat>
    <Stat label="Cases a day" figure="{@plan.cases_per_day}">
      "{@cases_in_all} in all for each tester"
    </Stat>
  </dl>
  if @review.suite_size is some(size) {
    <p class="alert">"{size.with_noun("case", "cases")} can catch every possible bug"</p>
  }
  <div class="halves">
    <section>
      <h2>"The rulebook"</h2>
      <RulebookTable rulebook={@plan.rulebook}/>
    </section>
    if is_small(@plan.rulebook) {
      <section>
        <h2>"Where each answer is given"</h2>
        <AnswerMap rulebook={@plan.rulebook}/>
        <p class="muted">"Testers don't get these colors until the round closes."</p>
      </section>
    }
  </div>
}

pub view Problems(problems: [Text]) {
  if not problems.is_empty() {
    <div class="alert warning problems">
      <strong>"Mend this before the round opens"</strong>
      <ul>
        for i, problem in problems key i { <li>{problem}</li> }
      </ul>
    </div>
  }
}

view DraftButtons(draft: drafts.SavedDraft, is_ready: Bool, has_unsaved: Bool) {
  live decision = calls.deciding_on(draft)

  <div class="row">
    <button
      class="ghost"
      on.click={
        if await dialog.confirm("Delete this draft?", accept: "Delete it", is_destructive: true) {
          await Server.drafts.delete(@decision.seen)
          router.replace("/drafts")
        }
      }
    >
      "Delete"
    </button>
    <a class="button" href="/drafts/{draft.id}/edit"><Icon name={icons.pencil}/>"Edit"</a>
    <button
      class="primary"
      disabled={not is_ready}
      on.click={
        var detail = "Its first day starts now, and the rulebook can't be changed afterward."
        if has_unsaved { detail = "{unsaved_warning} {detail}" }
        if await dialog.confirm("Plant the bugs and open the round?", detail, accept: "Open it") {
          number = await Server.rounds.open(@decision.seen)
          router.replace("/rounds/{number}")
        }
      }
    >
      <Icon name={icons.sprout}/>
      "Open the round"
    </button>
  </div>
}
