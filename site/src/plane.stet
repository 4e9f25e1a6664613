// Lays a rulebook's allowed inputs out as a grid. The input with the most values runs across, the
// next runs down, and a third is held at one value.
import ../../share/rulebook { Input, Rulebook, Values }

// The fields that end in `_at` are positions in `inputs`, and are none if there aren't that many.
pub data Plane {
  inputs: List<Input>,
  across_at: Int,
  down_at: Int?,
  held_at: Int?,
  held_value: Int,
}

// Columns and rows count from 0.
pub data Square { column: Int, row: Int }

// A rectangle of squares that share a label.
pub data Patch { corner: Square, width: Int = 1, height: Int = 1, label: Text }

// The plane that these values lie in. If there are none, a held input is at its lowest.
pub fn Plane.through(rulebook: Rulebook, values: [Int]) -> Plane {
  inputs = rulebook.inputs
  order = List.filled_by(inputs.size, at => Int(at)).sorted_by(at => -inputs[at].value_count())
  (across_at, down_at, held_at) = (order[0], order.get(1), order.get(2))
  held_value = if held_at is some(at) { values.get(at) else inputs[at].low } else { 0 }
  Plane { inputs, across_at, down_at, held_at, held_value }
}

pub fn Plane.holding(self, value: Int) -> Plane {
  input = @held() else return self
  Plane { ..self, held_value: value.clamp(input.low, input.high) }
}

// Moves to the held input's value, if that's been given and is allowed.
pub fn Plane.following(self, given: [Int?]) -> Plane {
  at = @held_at else return self
  value = given[at] else return self
  if @inputs[at].allows(value) { @holding(value) } else { self }
}

pub fn Plane.across(self) -> Input { @inputs[@across_at] }
pub fn Plane.down(self) -> Input? { @inputs[try @down_at] }
pub fn Plane.held(self) -> Input? { @inputs[try @held_at] }
pub fn Plane.columns(self) -> Int { @across().value_count() }
pub fn Plane.rows(self) -> Int { @down()?.value_count() else 1 }

pub fn Plane.values_at(self, square: Square) -> Values {
  var values = @inputs.map(input => Int(input.low))
  values[@across_at] += square.column
  if @down_at is some(at) { values[at] += square.row }
  if @held_at is some(at) { values[at] = @held_value }
  values
}

// Returns none if the values aren't in this plane.
pub fn Plane.square_of(self, values: [Int]) -> Square? {
  if @held_at is some(at) and values[at] != @held_value { return none }
  row = if @down_at is some(at) { values[at] - @inputs[at].low } else { 0 }
  Square { column: values[@across_at] - @across().low, row }
}

// The square at these fractions of the plane's width and height.
pub fn Plane.square_at(self, x: F64, y: F64) -> Square {
  Square { column: step_at(x, @columns()), row: step_at(y, @rows()) }
}

fn step_at(fraction: F64, steps: Int) -> Int {
  (fraction * F64(steps)).floor().to_int_clamped(0, steps - 1)
}

// Covers the squares that have a label with rectangles, so that a map has few elements to draw.
pub fn Plane.patches(self, label_of: fn(Values) -> Text?) -> List<Patch> {
  var found = List<Patch>()
  for row in 0..@rows() {
    labels = List.filled_by(@columns(), column => label_of(@values_at(Square { column, row })))
    for run in runs(labels, row) {
      if found.find_where(above => above.is_continued_by(run)) is some(at) {
        found[at].height += 1
      } else {
        found.push(run)
      }
    }
  }

  found
}

fn runs(labels: [Text?], row: Int) -> List<Patch> {
  var found = List<Patch>()
  for column, entry in labels {
    label = entry else continue
    if column > 0 and labels[column - 1] == entry {
      found[found.size - 1].width += 1
    } else {
      found.push(Patch { corner: Square { column, row }, label })
    }
  }

  found
}

fn Patch.is_continued_by(self, run: Patch) -> Bool {
  run.corner == Square { ..@corner, row: @corner.row + @height }
    and run.width == @width
    and run.label == @label
}

pub fn Patch.far_corner(self) -> Square {
  Square { column: @corner.column + @width - 1, row: @corner.row + @height - 1 }
}

// The rectangles of this patch that lie to the left of all the marks on it, to their right, above
// them and below them.
pub fn Patch.parts_clear_of(self, marks: [Patch]) -> List<Patch> {
  (near, far) = (@corner, @far_corner())
  var left = far.column, right = near.column, above = far.row, below = near.row
  for mark in marks.filter(it => @overlaps(it)) {
    left = min(left, mark.corner.column - 1)
    right = max(right, mark.far_corner().column + 1)
    above = min(above, mark.corner.row - 1)
    below = max(below, mark.far_corner().row + 1)
  }

  parts = [
    Patch { ..self, width: left - near.column + 1 },
    Patch { ..self, corner: Square { ..near, column: right }, width: far.column - right + 1 },
    Patch { ..self, height: above - near.row + 1 },
    Patch { ..self, corner: Square { ..near, row: below }, height: far.row - below + 1 },
  ]
  parts.filter(part => part.width > 0 and part.height > 0)
}

fn Patch.overlaps(self, other: Patch) -> Bool {
  max(@corner.column, other.corner.column) <= min(@far_corner().column, other.far_corner().column)
    and max(@corner.row, other.corner.row) <= min(@far_corner().row, other.far_corner().row)
}

// The values to number along an axis: round ones, and the lowest if there's room for it.
pub fn ticks(input: Input) -> List<Int> {
  step = [1, 2, 5].first_where(it => input.value_count() <= it * 14) else 10
  values = List.filled_by(input.value_count(), offset => input.low + offset)
  values.filter(value => {
    value.floor_mod(step) == 0 or (value == input.low and value.floor_mod(step) * 2 < step)
  })
}
