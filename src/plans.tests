import ./changes { rename_link, set_value }
import ./requests { Rule }

fn requests_for(changes: [Change]) -> List<Request> {
  changes.map(change => Request { id: "", rule: Rule { bot: "Ann", name: "r" }, page: "P", change })
}

fn plan_for(text: Str, changes: [Change]) -> Plan {
  combine(text, requests_for(changes), [], Disputes.new())
}

fn damage(value: Str) -> Change { set_value("Item", "damage", value) }

test "each request sees what the earlier ones did" {
  plan = plan_for(`[[A]] {{Item|damage=1}}`, [
    rename_link("A", "B"),
    rename_link("A", "B"),
    damage("[[B]]"),
    rename_link("B", "C"),
    set_value("Item", "weight", "1"),
  ])
  expect plan.text == `[[C]] {{Item|damage=[[C]]}}`
  expect plan.verdicts == [:applied, :nothing_to_change, :applied, :applied, :no_such_parameter]
}

test "a value that never reaches the wiki isn't reported as applied" {
  plan = plan_for(`{{Item|damage=1}}`, [damage("2"), damage("3"), damage("4|")])
  expect plan.text == `{{Item|damage=3}}`
    and plan.verdicts == [:superseded, :applied, :breaks_markup]
}

test "requests that cancel out leave the page as it was spelled" {
  plan = plan_for("[[a]]", [rename_link("A", "B"), rename_link("B", "A")])
  expect plan.text == "[[a]]" and plan.verdicts == [:superseded, :nothing_to_change]

  circle = plan_for("[[A]]", [rename_link("A", "B"), rename_link("B", "C"), rename_link("C", "A")])
  expect not circle.needs_save()
}

test "two titles can swap by way of a third" {
  plan =
    plan_for("[[A]] [[B]]", [rename_link("A", "T"), rename_link("B", "A"), rename_link("T", "B")])
  expect plan.text == "[[B]] [[A]]" and plan.verdicts == [:applied, :applied, :applied]
}

test "a request isn't judged early if one before it may make it necessary" {
  changes = [rename_link("X", "Y"), rename_link("A", "B"), rename_link("B", "C")]
  expect verdicts_before_any_change("[[A]]", requests_for(changes), Disputes.new())
    == [:nothing_to_change]
}

test "a reverted change is refused however it's spelled or reached, and the rest go ahead" {
  reverts =
    [rename_link("A", "B"), damage("2")].map(change => Revert { change, revision: 9, user: "Pat" })
  changes = [
    rename_link("a", "b_"),
    rename_link("A", "T"),
    rename_link("T", "B"),
    damage("3"),
    damage(" 2"),
  ]
  plan = combine(`[[A]] {{Item|damage=1}}`, requests_for(changes), reverts, Disputes.new())
  refused: Verdict = :reverted(9, "Pat")
  expect plan.verdicts == [refused, :applied, refused, :applied, refused]
  expect plan.text == `[[T]] {{Item|damage=3}}`
}

type Title = a | b | c
type Action = rename(Title, Title) | set(Title)

fn page_with(links: [Title]) -> Text {
  names = links.map(title => title.name.upper_ascii())
  "[[{names[0]}]] [[{names[1]}|x]] \{\{Item|damage=[[{names[2]}]]}}"
}

test "one combined edit ends where separate edits would" (
  start: [Title; 3],
  actions: List<Action>,
) {
  var links = copy start, changes = List<Change>()
  for action in actions {
    match action {
      :rename(from, to) => if from != to {
        changes.push(rename_link(from.name, to.name.upper_ascii()))
        for edit link in links {
          if link == from { link = to }
        }
      }
      :set(title) => {
        changes.push(damage("[[{title.name.upper_ascii()}]]"))
        links[2] = title
      }
    }
  }

  plan = plan_for(page_with(start), changes)
  expect plan.text == page_with(links)
  expect plan.needs_save() == (links != start)
}
