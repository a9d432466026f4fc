import ./changes { set_value }

fn is_removal(before: Str, after: Str) -> Bool {
  takes_out(set_value("T", "a", "1"), Outline.of(before), Outline.of(after))
}

const rows = `{{T|x|a=1}} {{T|y|a=1}} {{T|z}}`

test "a parameter is taken out, whatever else the edit does" {
  after = each(
    `{{T|x}} {{T|y|a=1}} {{T|z}}`,
    `{{T|x2}} {{T|y|a=1}} {{T|z}}`,
    `{{T|x}} {{T|y|a=1}} {{T|z}} {{T|w|a=1}}`,
    `{{T|x}} {{T|y|a=1}}`,
    `{{T|x}} {{T|y|a=1}} {{T|z|a=1}}`,
    `{{T|x2}} {{T|y|a=1}} {{T|z2|a=1}}`,
    `{{T|x<!--|a=1-->}} {{T|y|a=1}} {{T|z}}`,
  )
  expect is_removal(rows, after)
}

test "adding, deleting, renaming or moving a row takes out no parameter" {
  after = each(
    rows + `{{T|w}}`,
    `{{T|y|a=1}} {{T|z}}`,
    `{{T|x|a=1}} {{T|y|a=1}} {{T|z2}}`,
    `{{T|z}} {{T|y|a=1}} {{T|x|a=}}`,
    "",
  )
  expect not is_removal(rows, after)
}

test "a call that comes back without the parameter has lost it" {
  expect is_removal("", `{{T|x}}`)
  expect takes_out(set_value("T", "a", "1"), none, Outline.of(rows))
}

test "only the picked calls count" {
  (before, after) = (Outline.of(rows), Outline.of(rows.replace("x|a=1", "x")))
  row = each("x", "y")
  expect takes_out(set_value("T", "a", "1").only_where([("1", row)]), before, after) == (row == "x")
}

test "a value that changes rows is replaced, but not one whose row is moved" {
  before = Outline.of(`{{T|x|a=1}} {{T|y|a=2}}`)
  (after, is_replaced) = each(
    (`{{T|x|a=2}} {{T|y|a=1}}`, true),
    (`{{T|x2|a=2}} {{T|y2|a=1}}`, true),
    (`{{T|x|a=2}}`, true),
    (`{{T|y|a=2}} {{T|x|a=1}}`, false),
    (`{{T|y|a=2}} {{T|x2|a=1}}`, false),
    (`{{T|y|a=2}}`, false),
  )
  edited = Outline.of(after)
  expect replaces(set_value("T", "a", "1"), before, edited, Cleared.by_edit(before, edited))
    == is_replaced
}
