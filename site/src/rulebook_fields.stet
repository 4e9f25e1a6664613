// The editor's fields for a rulebook's inputs and rules.
import editing { Draft }
import icons { Icon }
import extra/sortable { Sortable }
import widgets/dialog
import ../../share/rulebook { Condition, Input, Rule, Rulebook, max_inputs, max_rules }
import ./layout { Field }

// Adding or removing an input does the same to each rule's conditions, so that they stay in step.
pub view InputFields(edit rulebook: Draft<Rulebook>) {
  fn add_input() {
    @rulebook.inputs.push(Draft.of(Input { name: "New input", low: 1, high: 5 }))
    for edit rule in @rulebook.rules { rule.conditions.push(Draft.of(Condition {})) }
  }

  action remove_input(at: Int) {
    skip if running

    detail = "Its conditions go from every rule too."
    if not await dialog.confirm("Remove this input?", detail, accept: "Remove it") { return }
    _ = @rulebook.inputs.remove(at)
    for edit rule in @rulebook.rules { _ = rule.conditions.remove(at) }
  }

  <section>
    <h2>"Inputs"</h2>
    for i, _ in @rulebook.inputs key i {
      <div class="input-row">
        <Field label="Input {i + 1}" value={edit @rulebook.inputs[i].name} required/>
        <Field
          label="Lowest"
          aria-label="Lowest of input {i + 1}"
          type="number"
          value={edit @rulebook.inputs[i].low}
          required
        />
        <Field
          label="Highest"
          aria-label="Highest of input {i + 1}"
          type="number"
          value={edit @rulebook.inputs[i].high}
          required
        />
        <RemoveButton
          aria-label="Remove input {i + 1}"
          disabled={@rulebook.inputs.size == 1}
          on.click={remove_input(i)}
        />
      </div>
    }
    if @rulebook.inputs.size < max_inputs {
      <div>
        <button type="button" on.click={add_input()}>
          <Icon name={icons.plus}/>"Add an input"
        </button>
      </div>
    }
  </section>
}

pub view RuleFields(edit rulebook: Draft<Rulebook>) {
  live ids = @rulebook.rules.map(rule => rule.id.value() else panic("each rule is given an id"))
  live names = @rulebook.inputs.map(input => Text(input.name.text()))

  // If another tab saves more or fewer inputs, a rule that's only been added here has to follow.
  task keep_in_step {
    restart on @names

    count = @names.size
    for edit rule in @rulebook.rules {
      while rule.conditions.size < count { rule.conditions.push(Draft.of(Condition {})) }
      while rule.conditions.size > count { _ = rule.conditions.pop() }
    }
  }

  fn add_rule() {
    var rule = Draft<Rule>.blank()
    rule.id.set(Random.below(1 << 50))
    rule.conditions.set(@names.map(_ => Condition {}))
    @rulebook.rules.push(rule)
  }

  fn move_rule(move: sortable.Move<Int>) {
    rule = @rulebook.rules.remove(move.from.index)
    @rulebook.rules.insert(move.to.index, rule)
  }

  <section class="stack">
    <h2>"Rules"</h2>
    <p class="muted">
      "The first rule that matches gives the answer, so drag them into order. Limits include their ends, and a blank sets no limit."
    </p>
    <Sortable
      items={@ids}
      id={id => id}
      name={id => "rule {(@ids.find(id) else 0) + 1}"}
      label="Rules"
      by_handle_only={true}
      on.move={move_rule(value)}
    >
      view row(id) {
        at = @ids.find(id) else return
        <RuleRow
          rule={edit @rulebook.rules[at]}
          number={at + 1}
          names={@names}
          on.remove={@rulebook.rules.retain(rule => rule.id.value() != id)}
        />
      }
    </Sortable>
    <div class="last-line">
      <button type="button" disabled={@ids.size >= max_rules} on.click={add_rule()}>
        <Icon name={icons.plus}/>
        "Add a rule"
      </button>
      <Field label="Answer if no rule matches" value={edit @rulebook.otherwise} required/>
    </div>
  </section>
}

view RuleRow(edit rule: Draft<Rule>, number: Int, names: [Text], on.remove) {
  <b class="rule-number">"{number}"</b>
  <div class="rule-row">
    for i, _ in @rule.conditions key i {
      name = names.get(i) else continue
      <fieldset class="limits">
        <legend>{name}</legend>
        <div>
          <input
            type="number"
            aria-label="Rule {number}: {name} from"
            placeholder="any"
            value={edit @rule.conditions[i].low}
          />
        </div>
        <span class="muted">"to"</span>
        <div>
          <input
            type="number"
            aria-label="Rule {number}: {name} up to"
            placeholder="any"
            value={edit @rule.conditions[i].high}
          />
        </div>
      </fieldset>
    }
    <div class="rule-answer">
      <Field label="Answer" aria-label="Rule {number}: Answer" value={edit @rule.answer} required/>
    </div>
    <RemoveButton aria-label="Remove rule {number}" on.click={on.remove()}/>
  </div>
}

view RemoveButton(...button) {
  <button type="button" class="ghost icon remove" ...><Icon name={icons.x}/></button>
}
