// A map that shows where a tester has been, and fills in the inputs of the square that they click.
// It has no colors for the answers, since working those out is part of the game.
import ../../share/rulebook { Rulebook, Values }
import ../../src/feedback { Verdict }
import ./maps { Area, MapFrame, Pin, PinKey, Spot, sliding_plane }
import ./plane { Patch, Square }
import ./wording

// `typed` has what's in each input's field, and `values` has those that are filled in.
pub view PickerMap(
  rulebook: Rulebook,
  verdicts: [Verdict],
  values: Values,
  edit typed: List<Int?>,
) {
  live slider = sliding_plane(rulebook)
  live plane = @slider.plane.following(@typed)
  live chosen_square = if rulebook.allows(values) { @plane.square_of(values) } else { none }

  // The map follows the held input's field. This keeps it there once that has no allowed value.
  task stay_put {
    restart on @plane

    @slider.hold(@plane.held_value)
  }

  fn type_held(value: Int) {
    if @plane.held_at is some(at) { @typed[at] = value }
  }

  fn pick(square: Square) { @typed = @plane.values_at(square).map(value => some(value)) }

  <MapFrame plane={@plane} label="Map of your cases" on.hold={type_held(value)}>
    <Area
      class="target"
      patch={Patch {
        corner: Square { column: 0, row: 0 },
        width: @plane.columns(),
        height: @plane.rows(),
        label: "",
      }}
      on.click={pick(@plane.square_at(event.x / event.width, event.y / event.height))}
    >
      if @chosen_square is some(square) { <Spot class="chosen" square={square}/> }
      for verdict in verdicts {
        square = @plane.square_of(verdict.values) else continue
        <Pin
          square={square}
          is_right={verdict.expected == verdict.right_answer}
          is_hit={verdict.exposed > 0}
          tip="{wording.values_text(rulebook, verdict.values)}: exposed {verdict.exposed}"
        />
      }
    </Area>
  </MapFrame>
  <PinKey hit="Exposed a bug" miss="Exposed none">"Click a square to choose it"</PinKey>
}
