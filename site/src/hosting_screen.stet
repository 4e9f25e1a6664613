// A host's drafts, and the templates that start a new one.
import router
import ../../share/templates { Template }
import ../../src/drafts
import ./layout { Shell }
import ./wording

view HostingScreen() at "/drafts" in Shell {
  live my_drafts = await Server.drafts.mine()

  <title>"Hosting"</title>
  <header>
    <hgroup>
      <h1>"Hosting"</h1>
      <p>"Write a rulebook, and the app plants the bugs. Only you can see a draft."</p>
    </hgroup>
  </header>
  <section>
    <h2>"Start a draft"</h2>
    <div class="tiles">
      for template in Template.all key template {
        <button
          class="plain card tile"
          aria-label="Start {template.title}"
          on.click={
            id = await Server.drafts.create(template)
            router.push("/drafts/{id}")
          }
        >
          <strong>{template.title}</strong>
          <span class="muted">{template.summary}</span>
        </button>
      }
    </div>
  </section>
  <section>
    <h2>"Your drafts"</h2>
    if @my_drafts.is_empty() { <p class="empty">"You have no drafts."</p> }
    <ul class="list">
      for draft in @my_drafts {
        rules = draft.plan.rulebook.rules.size.with_noun("rule", "rules")
        <li>
          <div>
            <a href="/drafts/{draft.id}">{draft.plan.title}</a>
            <small>"{rules}, {wording.bugs(draft.plan.fault_count)}"</small>
          </div>
        </li>
      }
    </ul>
  </section>
}
