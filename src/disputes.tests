import ./changes { rename_link, set_value }
import ./helpers { request_for }

type World { disputes: Disputes = Disputes.new(), texts: Map<Text, Text> = Map() }

fn rule_of(bot: Str) -> Rule { Rule { bot, name: "main" } }
fn set(value: Str) -> Change { set_value("T", "1", value) }

fn World.play(edit self, bot: Str, change: Change, page: Str = "P") {
  before = Outline.of(@texts.get(page) else `[[A]] {{T|0}}`)
  after = change.apply(before) else return
  request = request_for(change, bot)
  @texts[page] = after.text
  id = @texts.keys().find(page) else panic("it was just added")
  @disputes.record(:id(id), @disputes.for_page(page, id).step_for(:id(id), request, before, after))
}

fn World.suspended(self) -> Text {
  @disputes.suspended.map((rule, _) => rule.bot).sorted().join(" ")
}

test "two rules are suspended at their third redo" {
  var world = World {}
  for _ in 0..2 {
    world.play("Ann", set("1"))
    world.play("Bo", set("2"))
  }

  expect world.suspended() == ""
  world.play("Ann", set("1"))
  expect world.suspended() == "Ann Bo"
}

test "a circle of three renames is stopped" {
  var world = World {}
  for _ in 0..3 {
    world.play("Ann", rename_link("A", "B"))
    world.play("Bo", rename_link("B", "C"))
    world.play("Cy", rename_link("C", "A"))
  }

  expect world.suspended() == ""
  world.play("Ann", rename_link("A", "B"))
  expect world.suspended() == "Ann Cy"
}

test "a value can fight a rename" {
  var world = World {}
  for _ in 0..3 {
    world.play("Ann", set("[[X]]"))
    world.play("Bo", rename_link("X", "Y"))
  }

  expect world.suspended() == "Ann Bo"
}

test "corrections, fresh values and a rule that changes its own mind aren't fights" {
  var world = World {}
  for round in 0..10 {
    world.play("Ann", rename_link("A", "B"), page: "P{round}")
    world.play("Bo", rename_link("B", "A"), page: "P{round}")
    world.play(["Cy", "Di"][round % 2], set("{round}"))
    world.play("Ed", set("{round % 2}"), page: "Q")
  }

  expect world.suspended() == ""
}

test "redos add up across pages, and a resumed rule starts afresh" {
  var world = World {}
  for page in 0..9 {
    world.play("Ann", set("1"), page: "P{page}")
    world.play("Bo", set("2"), page: "P{page}")
  }

  for page in 0..3 { world.play("Ann", set("1"), page: "P{page}") }
  expect world.suspended() == "Ann Bo"
  world.disputes.resume(rule_of("Ann"))
  expect world.suspended() == "Bo"
  world.disputes.resume(rule_of("Bo"))
  for page in 3..9 { world.play("Ann", set("1"), page: "P{page}") }
  expect world.suspended() == ""
}

fn two_rows() -> World {
  World { texts: Map.of_pairs([("P", `{{T|0|id=1|name=Axe}} {{T|0|id=2|name=Pick}}`)]) }
}

fn set_where(name: Str, wanted: Str, value: Str) -> Change {
  set(value).only_where([(name, wanted)])
}

test "rules fight over one call, though each picks it in a new way every time" {
  ways = [set_where("name", "Axe", "1"), set_where("id", "1", "1"), set("1")]
  var world = two_rows()
  for turn in 0..2 {
    world.play("Ann", ways[turn])
    world.play("Bo", Change { ..ways[1 - turn], text: "2" })
  }

  expect world.suspended() == ""
  world.play("Ann", ways[2])
  expect world.suspended() == "Ann Bo"
}

test "a rule's work on one call isn't a redo of what another undid in a different one" {
  var world = two_rows()
  world.play("Ann", set("1"))
  for round in 0..10 {
    world.play("Bo", set_where("name", "Axe", "{2 + round % 2}"))
    world.play("Ann", set_where("name", "Pick", "{round % 2}"))
  }

  expect world.suspended() == ""
}

test "a rule that hands rows to another doesn't undo its work" {
  rows = List.filled_by(9, id => "\{\{T|0|id={id}|tier=1}}").join("")
  var world = World { texts: Map.of_pairs([("P", rows)]) }
  for id in 0..9 {
    world.play("Ann", set_value("T", "tier", "2").only_where([("id", "{id}")]))
    world.play("Bo", set_where("tier", "2", "1"))
  }

  expect world.suspended() == ""
}

// ## Rules that send several requests

type Rows = all | axes | first_tier | one(Id)
type Id = Int where 0 <= it <= 2
type Damage = Int where 1 <= it <= 3
type Program = List<(Rows, Damage)> where it.size <= 4

fn three_rows() -> World {
  rows = `{{T|0|id=0|kind=axe|tier=2}} {{T|0|id=1|kind=axe|tier=1}} {{T|0|id=2|kind=bow|tier=1}}`
  World { texts: Map.of_pairs([("P", rows)]) }
}

fn World.run(edit self, bot: Str, program: [(Rows, Damage)]) {
  for (rows, damage) in program {
    @play(bot, match rows {
      :all => set("{damage}")
      :axes => set_where("kind", "axe", "{damage}")
      :first_tier => set_where("tier", "1", "{damage}")
      :one(id) => set_where("id", "{id}", "{damage}")
    })
  }
}

// Returns the damage that a program leaves in a row, if it picks that row at all.
fn wish_of(program: [(Rows, Damage)], id: Int) -> Damage? {
  program.last_where(((rows, _)) => match rows {
    :all => true
    :axes => id < 2
    :first_tier => id > 0
    :one(picked) => id == picked
  })?.1
}

test "rules that disagree on a row are suspended by the fifth turn, and those that share none never" (
  programs: [Program; 2],
) {
  shared_rows = [0, 1, 2].filter(id => programs.all(program => wish_of(program, id) is not none))
  var world = three_rows()
  for turn in 0..5 { world.run(["Ann", "Bo"][turn % 2], programs[turn % 2]) }
  if shared_rows.any(id => wish_of(programs[0], id) != wish_of(programs[1], id)) {
    expect world.suspended() == "Ann Bo"
  } else if shared_rows.is_empty() {
    for turn in 5..12 { world.run(["Ann", "Bo"][turn % 2], programs[turn % 2]) }
    expect world.suspended() == ""
  }
}

test "an exception that its rule takes back doesn't excuse a later redo" {
  var world = three_rows()
  programs: [Program] = [[(:all, 2), (:axes, 1)], [(:first_tier, 1), (:axes, 2), (:axes, 1)]]
  for turn in 0..5 { world.run(["Ann", "Bo"][turn % 2], programs[turn % 2]) }
  expect world.suspended() == "Ann Bo"
}

test "renames fight too, though each rule puts the old title back in one place" {
  var world = World { texts: Map.of_pairs([("P", `[[A]] {{T|0}} {{U|0}}`)]) }
  for _ in 0..3 {
    for change in [set("[[A]]"), rename_link("A", "B"), set("[[A]]")] { world.play("Ann", change) }
    for change in [rename_link("B", "A"), set_value("U", "1", "[[B]]")] { world.play("Bo", change) }
  }

  expect world.suspended() == "Ann Bo"
}

test "a default that only goes over its own exception again is no redo" {
  var world = three_rows()
  for round in 0..10 {
    world.run("Ann", [(:axes, 1), (:one(0), 2)])

    // Bo moves a row out of Ann's reach and back, or has a change taken back by a person.
    if each(true, false) {
      for kind in ["bow", "axe"] {
        world.play("Bo", set_value("T", "kind", kind).only_where([("id", "1")]))
      }
    } else {
      before = copy world.texts["P"]
      world.play("Bo", set_where("id", "1", "{10 + round}"))
      world.texts["P"] = before
    }
  }

  expect world.suspended() == ""
}
