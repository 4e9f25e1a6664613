import ./templates { Template }

test "a plan that's saved without an edit is as it was" {
  for template in Template.all { expect Sheet.of(template.plan()).plan() == template.plan() }
}

test "the inputs keep their ids through a save, whichever is removed" {
  var sheet = Sheet.of(Template.car_hire.plan())
  _ = sheet.grid.columns.remove(each(0..3))
  expect Sheet.of(sheet.plan()).grid.columns == sheet.grid.columns
}
