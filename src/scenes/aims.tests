// A value is aimed with `where`, `expect` and `add`.
import server/scenarios { Peers }
import ../fake_wiki { FakeWiki }
import ../helpers { set_damage, with_fields }
import ../main {
  add, aim, answer_to, applied, axe, check_aim, expect_5, expected_5_but, list, list_with,
  no_such_parameter, pick, unnecessary, with_queue, work_on,
}

with scenarios, Peers = FakeWiki {}

const no_match = `"refused","reason":"no call of the template on this page matches"`

// ## where

test "where picks the calls that have all its values" {
  named = `{{Item| name = Axe <!-- x -->|damage=5}}`
  unnamed = `{{Item|Axe|damage=5}}`
  kit = `{{Item|name=Kit|damage=1|part={{Item|name=Axe|damage=5}}}}`
  (page, members, saved) = each(
    (copy list, axe, list_with("12", "3")),
    ("{named} {unnamed}", axe, "{named.replace("5", "12")} {unnamed}"),
    ("{named} {unnamed}", `"where":{"1":"Axe"}`, "{named} {unnamed.replace("5", "12")}"),
    (copy kit, axe, kit.replace("5", "12")),
  )
  check_aim(page, members, applied, saved)
}

test "a request whose where finds nothing to set says why" {
  (page, members, answer) = each(
    (list, `"where":{"name":"axe"}`, no_match),
    (list, `"where":{"name":"Axe","id":"2"}`, no_match),
    (
      `{{Item|name=Axe}} {{Item|name=Pick|damage=3}}`,
      axe,
      `"refused","reason":"no matching call has that parameter"`,
    ),
    ("#REDIRECT [[Weapons]]", axe, `"refused","reason":"the page is a redirect to Weapons"`),
    (
      ` {{Item|name=Axe|damage=5}}`,
      axe,
      `"refused","reason":"only text that may be quoted code needs this change"`,
    ),
  )
  check_aim(page, members, answer)
}

// ## expect

test "a request changes nothing unless each value that it would replace is the expected one" {
  (page, answer) = each(
    (list, expected_5_but("3")),
    (`{{Item|damage=5|x={{Item|damage=6}}|damage=7}}`, expected_5_but("6")),
    (`{{Item|damage=6|damage=5}}`, expected_5_but("6")),
    (`{{Item|damage=12}}`, copy unnecessary),
    (`{{Item}}`, copy no_such_parameter),
  )
  check_aim(page, expect_5, answer)
}

test "a value that's already right is no obstacle" {
  page = `{{Item|damage=12}} {{Item|damage= 5 }}`
  check_aim(page, expect_5, applied, `{{Item|damage=12}} {{Item|damage= 12 }}`)
}

test "a request may expect what a superseded one wrote" {
  with_queue(() => {
    Peers.write("List", list)
    first = each(axe, `"where":{"id":"1"}`)
    lines = [
      with_fields(set_damage("1", "List", "7"), "{first},{expect_5}"),
      with_fields(set_damage("2", "List", "9"), axe + `,"expect":"7"`),
      with_fields(set_damage("3", "List", "9"), pick + `,"expect":"3"`),
    ]
    expect work_on(lines) == "1:unnecessary 2:applied 3:applied"
    expect Peers.text("List") == list_with("9", "9") and Peers.save_times.size == 1

    expect work_on([aim("1", `"expect":"9"`), aim("2", `"expect":"1"`)]) == ":applied :unnecessary"
    expect Peers.text("List") == list_with("2", "2")
  })
}

test "a person's newer figure stands, even if it comes just before the save" {
  with_queue(() => {
    Peers.write("List", list)
    Peers.interruptions = [list_with("14", "3")]
    expect answer_to(aim("12", "{axe},{expect_5}")) == expected_5_but("14")
    expect Peers.text("List") == list_with("14", "3") and Peers.bot_edits("List") == 0
  })
}

// ## add

test "add supplies a missing parameter" {
  (page, members, saved) = each(
    (
      `{{Item|name=Axe}} {{Item|name=Pick|damage=3}}`,
      add,
      `{{Item|name=Axe|damage=12}} {{Item|name=Pick|damage=12}}`,
    ),
    (
      "\{\{Item\n | name = Axe\n }}",
      `"add":true,"expect":""`,
      "\{\{Item\n | name = Axe\n|damage=12\n }}",
    ),
  )
  check_aim(page, members, applied, saved)
}

test "for expect, a value that would be added is empty" {
  check_aim(`{{Item|name=Axe}}`, `"add":true,"expect":"5"`, expected_5_but(""))
}

test "add creates no call" { check_aim(`<pre>{{Item}}</pre>`, add, no_match) }
