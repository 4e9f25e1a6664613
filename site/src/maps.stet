// Maps of a rulebook's inputs, on which each combination is a square.
import ../../share/rulebook { Rulebook, Values }
import ./plane { Patch, Plane, Square, ticks }
import ./rulebook_table { AnswerChip, color_of }
import ./wording

// The plane that a map shows, which its slider moves. At first it's the one that `start` lies in.
pub helper sliding_plane(rulebook: Rulebook, start: Values = []) {
  live starting_plane = Plane.through(rulebook, start)

  // Only the value is kept, since the rulebook changes while a draft is edited.
  var held_value = @starting_plane.held_value
  pub live plane = @starting_plane.holding(@held_value)

  pub fn hold(value: Int) { @held_value = value }
}

// Shows where each answer is given. The rulebook has to be small.
pub view AnswerMap(rulebook: Rulebook) {
  live slider = sliding_plane(rulebook)

  <ColoredMap rulebook={rulebook} slider={@slider} label="Map of the answers"/>
}

// A map in the answers' colors, and its key. Its children are drawn over those colors, and the
// labels keep clear of the `marked` patches where they can.
pub view ColoredMap(
  rulebook: Rulebook,
  slider: sliding_plane,
  label: Str,
  marked: [Patch] = [],
  children: view() = view() {},
) {
  <div class="colored-map">
    <MapFrame plane={slider.plane} label={label} on.hold={slider.hold(value)}>
      <AnswerPatches rulebook={rulebook} plane={slider.plane} marked={marked}/>
      children()
    </MapFrame>
    <div class="answer-key" role="group" aria-label="Key to the colors">
      for answer in rulebook.answers() { <AnswerChip rulebook={rulebook} answer={answer}/> }
    </div>
  </div>
}

view AnswerPatches(rulebook: Rulebook, plane: Plane, marked: [Patch]) {
  for i, patch in plane.patches(values => some(Text(rulebook.answer(values)))) key i {
    color = color_of(rulebook, patch.label)
    <Area
      class="patch"
      patch={patch}
      style.--hue="{color.hue}"
      style.--depth="{color.depth}"
      data-tip="{extent_text(rulebook, plane, patch)}: {patch.label}"
    >
      if has_room(plane, patch) {
        clear = patch.parts_clear_of(marked).filter(part => has_room(plane, part))
        place = clear.max_by(part => part.width * part.height) else patch
        <span
          class="patch-label"
          style.grid-row="{place.corner.row - patch.corner.row + 1} / span {place.height}"
          style.grid-column="{place.corner.column - patch.corner.column + 1} / span {place.width}"
        >
          {patch.label}
        </span>
      }
    </Area>
  }
}

// A map is at least some 45 characters wide and 20 lines high.
fn has_room(plane: Plane, patch: Patch) -> Bool {
  patch.width * 45 >= plane.columns() * patch.label.char_count()
    and patch.height * 20 >= plane.rows()
}

pub fn extent_text(rulebook: Rulebook, plane: Plane, patch: Patch) -> Text {
  wording.ranges_text(rulebook, plane.values_at(patch.corner), plane.values_at(patch.far_corner()))
}

// The axes and the grid. Its children are Areas and Spots, and `on.hold` asks for another value of
// the third input.
pub view MapFrame(plane: Plane, label: Str, on.hold: Int, children: view()) {
  <figure class="map" style.--columns="{plane.columns()}" style.--rows="{plane.rows()}">
    if plane.held() is some(held) {
      <label class="held">
        <span>"{held.name} " <b>"{plane.held_value}"</b></span>
        <input
          type="range"
          aria-label="{held.name} on the map"
          min="{held.low}"
          max="{held.high}"
          value={plane.held_value}
          on.input={on.hold(value)}
        />
      </label>
    }
    if plane.down() is some(down) {
      <span class="down-name">{down.name}</span>
      <div class="down-ticks" aria-hidden="true">
        for tick in ticks(down) {
          <span style.grid-row="{tick - down.low + 1}">"{tick}"</span>
        }
      </div>
    }
    <div class="squares" role="img" aria-label={label}>children()</div>
    <div class="across-ticks" aria-hidden="true">
      for tick in ticks(plane.across()) {
        <span style.grid-column="{tick - plane.across().low + 1}">"{tick}"</span>
      }
    </div>
    <span class="across-name">{plane.across().name}</span>
  </figure>
}

pub view Area(patch: Patch, children: view(), ...div) {
  <div
    role="presentation"
    style.grid-area="{patch.corner.row + 1} / {patch.corner.column + 1} / span {patch.height} / span {patch.width}"
    ...
  >
    children()
  </div>
}

pub view Spot(square: Square, children: view(), ...div) {
  <div style.grid-area="{square.row + 1} / {square.column + 1}" ...>children()</div>
}

// Marks a case on a map.
pub view Pin(square: Square, is_right: Bool, is_hit: Bool, tip: Str) {
  <Spot class="pin-spot" square={square}>
    <span class="pin" class.hit={is_hit} class.wrong={not is_right} data-tip={tip}></span>
  </Spot>
}

// Says what the pins mean.
pub view PinKey(hit: Str, miss: Str, children: view()) {
  <div class="pin-key">
    <span><span class="pin hit"></span>{hit}</span>
    <span><span class="pin"></span>{miss}</span>
    <span><span class="pin wrong"></span>"Wrong answer"</span>
    <span>children()</span>
  </div>
}
