import ../../share/samples { tiny_rulebook }
import ../../share/templates { Template }

test "the input with the most values runs across" {
  var book = tiny_rulebook()
  book.inputs[1].high = 20
  plane = Plane.through(book, [])
  expect plane.across().name == "Zone" and (plane.columns(), plane.rows()) == (20, 9)
  expect plane.values_at(Square { column: 5, row: 2 }) == [3, 6]
  expect plane.square_of([3, 6]) == Square { column: 5, row: 2 }
}

test "a point is in the square that it falls on, even at the far edge" {
  plane = Plane.through(tiny_rulebook(), [])
  expect plane.square_at(0.1, 0.34) == Square { column: 0, row: 1 }
  expect plane.square_at(1.0, 1.0) == Square { column: 8, row: 2 }
}

test "a third input is held at one value" {
  plane = Plane.through(Template.car_hire.plan().rulebook, [30, 5, 3])
  expect plane.square_of([30, 5, 3]) == Square { column: 12, row: 5 }
  expect plane.square_of([30, 5, 2]) is none
  expect plane.holding(99).values_at(Square { column: 0, row: 0 }) == [18, 0, 4]
}

test "the patches cover each square once, with its own label" {
  book = each(Template.parcels, Template.cinema, Template.car_hire, Template.blank).plan().rulebook
  plane = Plane.through(book, [])
  var covered = Set<(Int, Int)>()
  for patch in plane.patches(values => some(Text(book.answer(values)))) {
    for row in patch.corner.row..=patch.far_corner().row {
      for column in patch.corner.column..=patch.far_corner().column {
        expect covered.add((column, row))
        expect book.answer(plane.values_at(Square { column, row })) == patch.label
      }
    }
  }

  expect covered.size == plane.columns() * plane.rows()
}

fn block(column: Int, row: Int, width: Int, height: Int) -> Patch {
  Patch { corner: Square { column, row }, width, height, label: "" }
}

test "the clear parts of a patch are to each side of the marks that are on it" {
  (patch, beside) = (block(2, 1, 6, 4), block(0, 0, 2, 9))
  expect patch.parts_clear_of([block(4, 2, 1, 1), block(5, 3, 1, 1), beside])
    == [block(2, 1, 2, 4), block(6, 1, 2, 4), block(2, 1, 6, 1), block(2, 4, 6, 1)]
  expect patch.parts_clear_of([block(0, 0, 4, 9)]) == [block(4, 1, 4, 4)]
  expect patch.parts_clear_of([patch]).is_empty()
  expect patch.parts_clear_of([beside]).has(patch)
}

expect ticks(Input { name: "x", low: 1, high: 30 }) == [1, 5, 10, 15, 20, 25, 30]
expect ticks(Input { name: "x", low: -1, high: 2 }) == [-1, 0, 1, 2]
