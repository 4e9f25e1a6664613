// Maps of a rulebook's inputs, on which each combination is a square.
import ../../share/rulebook { Rulebook }
import ./plane { Patch, Plane, Square, ticks }
import ./rulebook_table { AnswerChip, color_of }
import ./wording

// Shows where each answer is given. The rulebook has to be small.
pub view AnswerMap(rulebook: Rulebook) {
  var held_value = Plane.through(rulebook, []).held_value
  live flat = Plane.through(rulebook, []).holding(@held_value)

  <ColoredMap
    rulebook={rulebook}
    flat={@flat}
    label="Map of the answers"
    on.hold={@held_value = value}
  />
}

// A map in the answers' colors, and its key. Its children are drawn over those colors, and the
// labels keep clear of the `marked` patches where they can.
pub view ColoredMap(
  rulebook: Rulebook,
  flat: Plane,
  label: Str,
  on.hold: Int,
  marked: [Patch] = [],
  children: view() = view() {},
) {
  <div class="colored-map">
    <MapFrame flat={flat} label={label} on.hold={on.hold(value)}>
      <AnswerPatches rulebook={rulebook} flat={flat} marked={marked}/>
      children()
    </MapFrame>
    <div class="answer-key" role="group" aria-label="Key to the colors">
      for answer in rulebook.answers() { <AnswerChip rulebook={rulebook} answer={answer}/> }
    </div>
  </div>
}

view AnswerPatches(rulebook: Rulebook, flat: Plane, marked: [Patch]) {
  for i, patch in flat.patches(values => some(Text(rulebook.answer(values)))) key i {
    color = color_of(rulebook, patch.label)
    <Area
      class="patch"
      patch={patch}
      style.--hue="{color.hue}"
      style.--depth="{color.depth}"
      data-tip="{extent_text(rulebook, flat, patch)}: {patch.label}"
    >
      if has_room(flat, patch) {
        clear = patch.parts_clear_of(marked).filter(part => has_room(flat, part))
        place = clear.max_by(part => part.width * part.height) else patch
        <span
          class="patch-label"
          style.grid-row="{place.corner.row - patch.corner.row + 1} / span {place.height}"
          style.grid-column="{place.corner.column - patch.corner.column + 1} / span {place.width}"
        >
          {patch.label}
        </span>
      }
    </Area>
  }
}

// A map is at least some 45 characters wide and 20 lines high.
fn has_room(flat: Plane, patch: Patch) -> Bool {
  patch.width * 45 >= flat.columns() * patch.label.char_count() and patch.height * 20 >= flat.rows()
}

pub fn extent_text(rulebook: Rulebook, flat: Plane, patch: Patch) -> Text {
  wording.ranges_text(rulebook, flat.values_at(patch.corner), flat.values_at(patch.far_corner()))
}

// The axes and the grid. Its children are Areas and Spots, and `on.hold` asks for another value of
// the third input.
pub view MapFrame(flat: Plane, label: Str, on.hold: Int, children: view()) {
  <figure class="map" style.--columns="{flat.columns()}" style.--rows="{flat.rows()}">
    if flat.held() is some(held) {
      <label class="held">
        <span>"{held.name} " <b>"{flat.held_value}"</b></span>
        <input
          type="range"
          aria-label="{held.name} on the map"
          min="{held.low}"
          max="{held.high}"
          value={flat.held_value}
          on.input={on.hold(value)}
        />
      </label>
    }
    if flat.down() is some(down) {
      <span class="down-name">{down.name}</span>
      <div class="down-ticks" aria-hidden="true">
        for tick in ticks(down) {
          <span style.grid-row="{tick - down.low + 1}">"{tick}"</span>
        }
      </div>
    }
    <div class="squares" role="img" aria-label={label}>children()</div>
    <div class="across-ticks" aria-hidden="true">
      for tick in ticks(flat.across()) {
        <span style.grid-column="{tick - flat.across().low + 1}">"{tick}"</span>
      }
    </div>
    <span class="across-name">{flat.across().name}</span>
  </figure>
}

pub view Area(patch: Patch, children: view(), ...div) {
  <div
    role="presentation"
    style.grid-area="{patch.corner.row + 1} / {patch.corner.column + 1} / span {patch.height} / span {patch.width}"
    ...
  >
    children()
  </div>
}

pub view Spot(square: Square, children: view(), ...div) {
  <div style.grid-area="{square.row + 1} / {square.column + 1}" ...>children()</div>
}

// Marks a case on a map.
pub view Pin(square: Square, is_right: Bool, is_hit: Bool, tip: Str) {
  <Spot class="pin-spot" square={square}>
    <span class="pin" class.hit={is_hit} class.wrong={not is_right} data-tip={tip}></span>
  </Spot>
}

// Says what the pins mean.
pub view PinKey(hit: Str, miss: Str, children: view()) {
  <div class="pin-key">
    <span><span class="pin hit"></span>{hit}</span>
    <span><span class="pin"></span>{miss}</span>
    <span><span class="pin wrong"></span>"Wrong answer"</span>
    <span>children()</span>
  </div>
}
