// A round's faults. The first survivors are explained in full, and the rest when they're unfolded.
import ../../share/name_display
import ../../share/rulebook { Rulebook, Values }
import ../../src/report { Report, ShownCase, ShownFault }
import ./explanation { Attempt }
import ./maps { Area, ColoredMap, Pin, PinKey, extent_text, sliding_plane }
import ./wording

const survivors_in_full = 3

pub view FaultCards(rulebook: Rulebook, whole: Report, is_final: Bool) {
  live survivors = whole.faults.filter(shown => shown.catchers.is_empty())
  live in_full = min(@survivors.size, survivors_in_full)
  live caught =
    whole.faults.filter(shown => not shown.catchers.is_empty()).sorted_by(shown => -shown.worth)

  <h2>
    if is_final { "The ones that got away" } else { "Still at large" }
  </h2>
  if @survivors.is_empty() { <p class="empty">"Every bug was caught."</p> }
  for shown in @survivors[..@in_full] {
    <article class="survivor card">
      <Explained rulebook={rulebook} shown={shown} cases={whole.cases}>
        <span class="badge danger">"Bug {shown.number}"</span>
        <h3>{explanation.what_changed(rulebook, shown.fault)}</h3>
      </Explained>
    </article>
  }
  if @in_full < @survivors.size {
    <div>
      for shown in @survivors[@in_full..] {
        <FoldedFault rulebook={rulebook} shown={shown} whole={whole}/>
      }
    </div>
  }

  <h2>"Caught, rarest first"</h2>
  if @caught.is_empty() { <p class="empty">"No bug was caught."</p> }
  <div>
    for shown in @caught {
      <FoldedFault rulebook={rulebook} shown={shown} whole={whole}/>
    }
  </div>
}

// A map takes a while to work out, so it's only drawn once it's asked for.
view FoldedFault(rulebook: Rulebook, shown: ShownFault, whole: Report) {
  var is_open = false
  live is_caught = not shown.catchers.is_empty()

  <article class="folded" class.catch={@is_caught}>
    <div class="summary">
      <span class="badge" class.danger={not @is_caught}>"Bug {shown.number}"</span>
      <div>
        <button class="link" aria-expanded={@is_open} on.click={@is_open = not @is_open}>
          {explanation.what_changed(rulebook, shown.fault)}
        </button>
      </div>
      if shown.is_caught_by_me { <span class="badge success">"You caught it"</span> }
      if @is_caught {
        <span class="muted">
          "{shown.catchers.size} of {whole.standings.size.with_noun("tester", "testers")}"
        </span>
        <b>"{shown.worth} points"</b>
      }
    </div>
    if @is_open {
      <Explained rulebook={rulebook} shown={shown} cases={whole.cases}>
        if @is_caught { <p>"Caught by {wording.name_list(shown.catchers)}."</p> }
      </Explained>
    }
  </article>
}

view Explained(rulebook: Rulebook, shown: ShownFault, cases: [ShownCase], children: view()) {
  live attempts = cases.map(case => Attempt { tester: case.tester, values: case.values })

  <div class="explained">
    <div class="words">
      children()
      <p>{explanation.where_it_shows(rulebook, shown.fault)}</p>
      <p>{explanation.example(rulebook, shown.fault)}</p>
      if shown.catchers.is_empty()
          and explanation.closest_miss(rulebook, shown.fault, @attempts) is some(miss) {
        <p class="muted">{miss}</p>
      }
    </div>
    <div><FaultMap rulebook={rulebook} shown={shown} cases={cases}/></div>
  </div>
}

// Shows where the copy goes wrong, over the right answers and under everyone's cases.
view FaultMap(rulebook: Rulebook, shown: ShownFault, cases: [ShownCase]) {
  live slider = sliding_plane(rulebook, start: shown.fault.witness)
  live best_tries = best_at_each_square(cases, shown.number)
  live faulty = @slider.plane.patches(values => if shown.fault.shows_at(rulebook, values) {
    some(Text(shown.fault.altered.answer(values)))
  } else {
    none
  })

  <ColoredMap
    rulebook={rulebook}
    slider={@slider}
    label="Map of bug {shown.number}"
    marked={@faulty}
  >
    for i, patch in @faulty key i {
      <Area
        class="faulty"
        patch={patch}
        data-tip="{extent_text(rulebook, @slider.plane, patch)}: this copy says {patch.label}"
      />
    }
    for values, best in @best_tries {
      square = @slider.plane.square_of(values) else continue
      testers = wording.roll_call(best.testers.sorted())
      place = wording.values_text(rulebook, values)
      <Pin
        square={square}
        is_right={best.is_right}
        is_hit={best.is_hit}
        tip="{name_display.set_apart(testers, place)}: {place}"
      />
    }
  </ColoredMap>
  <PinKey hit="Caught it" miss="Missed it">
    <span class="faulty swatch"></span>"The bug shows here"
  </PinKey>
}

data BestTry { is_right: Bool, is_hit: Bool, testers: List<Text> = [] }

// A square has room for one pin, so a right answer there takes the place of the wrong ones.
fn best_at_each_square(cases: [ShownCase], fault_number: Int) -> Map<Values, BestTry> {
  var found = Map<Values, BestTry>()
  for case in cases {
    tried = BestTry { is_right: case.is_right, is_hit: case.exposed.has(fault_number) }
    edit best = found.get_or_insert(case.values, tried)
    if tried.is_right and not best.is_right { best = tried }
    if tried.is_right == best.is_right and not best.testers.has(case.tester) {
      best.testers.push(case.tester)
    }
  }

  found
}
