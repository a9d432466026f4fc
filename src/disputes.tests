import ./changes { rename_link, set_value }

type World { disputes: Disputes = Disputes.new(), texts: Map<Text, Text> = Map() }

fn rule_of(bot: Str) -> Rule { Rule { bot, name: "main" } }
fn set(value: Str) -> Change { set_value("T", "1", value) }

fn World.play(edit self, bot: Str, change: Change, page: Str = "P") {
  before = Outline.of(@texts.get(page) else `[[A]] {{T|0}}`)
  :changed(after) = change.apply(before) else return
  request = Request { id: "", rule: rule_of(bot), page, change }
  @texts[page] = after.text
  id = @texts.keys().find(page) else panic("it was just added")
  @disputes.record(:id(id), @disputes.for_page(page, id).step_for(:id(id), request, before, after))
}

fn World.suspended(self) -> Text {
  @disputes.suspended.map((rule, _) => rule.bot).sorted().join(" ")
}

test "two rules are suspended at their third redo" {
  var world = World {}
  for _ in 0..2 {
    world.play("Ann", set("1"))
    world.play("Bo", set("2"))
  }

  expect world.suspended() == ""
  world.play("Ann", set("1"))
  expect world.suspended() == "Ann Bo"
}

test "a circle of three renames is stopped" {
  var world = World {}
  for _ in 0..3 {
    world.play("Ann", rename_link("A", "B"))
    world.play("Bo", rename_link("B", "C"))
    world.play("Cy", rename_link("C", "A"))
  }

  expect world.suspended() == ""
  world.play("Ann", rename_link("A", "B"))
  expect world.suspended() == "Ann Cy"
}

test "a value can fight a rename" {
  var world = World {}
  for _ in 0..3 {
    world.play("Ann", set("[[X]]"))
    world.play("Bo", rename_link("X", "Y"))
  }

  expect world.suspended() == "Ann Bo"
}

test "corrections, fresh values and a rule that changes its own mind aren't fights" {
  var world = World {}
  for round in 0..10 {
    world.play("Ann", rename_link("A", "B"), page: "P{round}")
    world.play("Bo", rename_link("B", "A"), page: "P{round}")
    world.play(["Cy", "Di"][round % 2], set("{round}"))
    world.play("Ed", set("{round % 2}"), page: "Q")
  }

  expect world.suspended() == ""
}

test "redos add up across pages, and a resumed rule starts afresh" {
  var world = World {}
  for page in 0..9 {
    world.play("Ann", set("1"), page: "P{page}")
    world.play("Bo", set("2"), page: "P{page}")
  }

  for page in 0..3 { world.play("Ann", set("1"), page: "P{page}") }
  expect world.suspended() == "Ann Bo"
  world.disputes.resume(rule_of("Ann"))
  expect world.suspended() == "Bo"
  world.disputes.resume(rule_of("Bo"))
  for page in 3..9 { world.play("Ann", set("1"), page: "P{page}") }
  expect world.suspended() == ""
}

fn two_rows() -> World {
  World { texts: Map.of_pairs([("P", `{{T|0|id=1|name=Axe}} {{T|0|id=2|name=Pick}}`)]) }
}

fn set_where(name: Str, wanted: Str, value: Str) -> Change {
  set(value).only_where([(name, wanted)])
}

test "rules fight over one call, though each picks it in a new way every time" {
  ways = [set_where("name", "Axe", "1"), set_where("id", "1", "1"), set("1")]
  var world = two_rows()
  for turn in 0..2 {
    world.play("Ann", ways[turn])
    world.play("Bo", Change { ..ways[1 - turn], text: "2" })
  }

  expect world.suspended() == ""
  world.play("Ann", ways[2])
  expect world.suspended() == "Ann Bo"
}

test "a rule's work on one call isn't a redo of what another undid in a different one" {
  var world = two_rows()
  world.play("Ann", set("1"))
  for round in 0..10 {
    world.play("Bo", set_where("name", "Axe", "{2 + round % 2}"))
    world.play("Ann", set_where("name", "Pick", "{round % 2}"))
  }

  expect world.suspended() == ""
}

test "a rule that hands rows to another doesn't undo its work" {
  rows = List.filled_by(9, id => "\{\{T|0|id={id}|tier=1}}").join("")
  var world = World { texts: Map.of_pairs([("P", rows)]) }
  for id in 0..9 {
    world.play("Ann", set_value("T", "tier", "2").only_where([("id", "{id}")]))
    world.play("Bo", set_where("tier", "2", "1"))
  }

  expect world.suspended() == ""
}
