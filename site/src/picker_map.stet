// A map that shows where a tester has been, and fills in the inputs of the square that they click.
// It has no colors for the answers, since working those out is part of the game.
import ../../share/rulebook { Rulebook, Values }
import ../../src/feedback { Verdict }
import ./maps { Area, MapFrame, Pin, PinKey, Spot }
import ./plane { Patch, Plane, Square }
import ./wording

// `typed` has what's in each input's field.
pub view PickerMap(rulebook: Rulebook, verdicts: [Verdict], edit typed: List<Int?>) {
  // The map follows the held input's field, and stays put while that has no allowed value.
  var last_flat = Plane.through(rulebook, [])
  live flat = @last_flat.following(@typed)

  task remember_flat {
    restart on @flat

    @last_flat = @flat
  }

  live values: Values = @typed.filter_map(value => value)
  live chosen_square = if rulebook.allows(@values) { @flat.square_of(@values) } else { none }

  fn hold(value: Int) {
    if @flat.held_at() is some(at) { @typed[at] = value }
  }

  fn pick(square: Square) { @typed = @flat.values_at(square).map(value => some(value)) }

  <MapFrame flat={@flat} label="Map of your cases" on.hold={hold(value)}>
    <Area
      class="target"
      patch={Patch {
        corner: Square { column: 0, row: 0 },
        width: @flat.columns(),
        height: @flat.rows(),
        label: "",
      }}
      on.click={pick(@flat.square_at(event.x / event.width, event.y / event.height))}
    >
      if @chosen_square is some(square) { <Spot class="chosen" square={square}/> }
      for verdict in verdicts {
        square = @flat.square_of(verdict.values) else continue
        <Pin
          square={square}
          is_right={verdict.expected == verdict.right_answer}
          is_hit={verdict.exposed > 0}
          tip="{wording.values_text(rulebook, verdict.values)}: exposed {verdict.exposed}"
        />
      }
    </Area>
  </MapFrame>
  <PinKey hit="Exposed a bug" miss="Exposed none">"Click a square to choose it"</PinKey>
}
