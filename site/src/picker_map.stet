// A map that shows where a tester has been, and fills in the inputs of the square that they click.
// It has no colors for the answers, since working those out is part of the game.
import ../../share/rulebook { Rulebook, Values }
import ../../src/feedback { Verdict }
import ./maps { Area, MapFrame, Pin, PinKey, Spot }
import ./plane { Patch, Plane, Square }
import ./wording

pub view PickerMap(rulebook: Rulebook, verdicts: [Verdict], chosen: Values?, on.pick: Values) {
  var held_value = Plane.through(rulebook, []).held_value
  live flat = if chosen is some(values) {
    Plane.through(rulebook, values)
  } else {
    Plane.through(rulebook, []).holding(@held_value)
  }

  live chosen_square = if chosen is some(values) { @flat.square_of(values) } else { none }

  // The chosen square stays chosen as the third input moves.
  fn hold(value: Int) {
    @held_value = value
    if @chosen_square is some(square) { on.pick(@flat.holding(value).values_at(square)) }
  }

  <MapFrame flat={@flat} label="Map of your cases" on.hold={hold(value)}>
    <Area
      class="target"
      patch={Patch {
        corner: Square { column: 0, row: 0 },
        width: @flat.columns(),
        height: @flat.rows(),
        label: "",
      }}
      on.click={on.pick(
        @flat.values_at(@flat.square_at(event.x / event.width, event.y / event.height))
      )}
    >
      if @chosen_square is some(square) { <Spot class="chosen" square={square}/> }
      for verdict in verdicts {
        square = @flat.square_of(verdict.values) else continue
        <Pin
          square={square}
          is_right={verdict.expected == verdict.right_answer}
          is_hit={verdict.exposed > 0}
          tip="{wording.values_text(rulebook, verdict.values)}: exposed {verdict.exposed}"
        />
      }
    </Area>
  </MapFrame>
  <PinKey hit="Exposed a bug" miss="Exposed none">"Click a square to choose it"</PinKey>
}
