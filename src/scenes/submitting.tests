// Bots submit requests, with no worker running.
import tasks
import server/scenarios { CommandResult, Peers, becomes_true, run_command, start_command }
import ../fake_wiki { FakeWiki }
import ../helpers { move, outcomes, rename, set_damage, set_in_item, with_fields }
import ../main { add, from_rule, report_of, reported, reports_of, submit_all, with_queue }

with scenarios, Peers = FakeWiki {}

const guide_axe = `"bot":"Links","rule":"mines","page":"Guide:Axe"`
const old_to_deep = `"action":"rename_link","from":"Old mine","to":"Deep mine"`

// Checks that the requests are taken, and that nothing comes of them until a worker runs.
fn check_waiting(lines: [Text]) {
  with_queue(() => {
    waiting = CommandResult { exit_code: 0, stdout: reports_of(lines, `"waiting"`) }
    expect run_command("submit q", input: lines.join("")) == waiting
    expect run_command("suspended q") == CommandResult { exit_code: 0 }
    expect run_command("report q") == waiting
  })
}

// ## What a request may say

test "a malformed line is refused, and the others wait" {
  with_queue(() => {
    lines = [rename("1", "iron_sword", "A", "B"), "\n", rename("2", "Axe", "A", "a")]
    result = run_command("submit q", input: lines.join(""))
    expect result.exit_code == 1
    expect result.stdout.lines() == [
      `{"id":"1","bot":"Links","rule":"main","page":"Iron sword","outcome":"waiting"}`,
      `{"line":3,"outcome":"refused","reason":"from and to are the same title"}`,
    ]
    expect reported() == "1:waiting"
  })
}

test "titles are made canonical, and each line that makes no sense gets its reason" {
  with_queue(() => {
    lines: [Text] = [
      `{"id":"1","bot":"Links","rule":"mines","page":"iron_sword","action":"rename_link","from":"Old mine","to":"Deep mine"}`,
      "",
      `{"id":"2","bot":"Links","rule":"mines","page":"Axe","action":"rename_link","from":"Old mine","to":"old_mine"}`,
      `{"id":"3","bot":"Links","rule":"mines","page":"Axe","action":"rename_link","from":"Axe","to":"Image:Axe.png"}`,
      `{"id":"4","bot":"Stats","rule":"tiers","page":"Axe","action":"set_value","template":"Item","parameter":"notes","value":"Checked. ~~~~"}`,
      `{"id":"5","bot":"Links","rule":"mines","page":"Axe","action":"delete_page"}`,
      `{"id":"1","bot":"Links","rule":"mines","page":"image: iron  sword.png","action":"move_category","from":"Tools","to":"Category:Weapons"}`,
    ]
    result = run_command("submit q", input: lines.join("\n") + "\n")
    expect result.exit_code == 1
    expect result.stdout.lines() == [
      `{"id":"1","bot":"Links","rule":"mines","page":"Iron sword","outcome":"waiting"}`,
      `{"line":3,"outcome":"refused","reason":"from and to are the same title"}`,
      `{"line":4,"outcome":"refused","reason":"a link to a file or a category has to stay one, and other links can't become one"}`,
      `{"line":5,"outcome":"refused","reason":"the wiki would rewrite a value that has ~~~ or subst: in it"}`,
      `{"line":6,"outcome":"refused","reason":"action must be rename_link, move_category or set_value"}`,
      `{"id":"1","bot":"Links","rule":"mines","page":"File:Iron sword.png","outcome":"waiting"}`,
    ]
  })
}

test "a title that's too long for the wiki is refused at once" {
  with_queue(() => {
    long = "L".repeat(each(256, 70_000))
    line = each(rename("1", long, "A", "B"), rename("1", "Axe", "A", long))
    result = run_command("submit q", input: line)
    expect result.exit_code == 1 and result.stdout.contains("isn't a valid title")
  })
}

test "a value may quote code" {
  with_queue(() => {
    notes = `"action":"set_value","template":"Item","parameter":"notes","value":"{{code|s = [[Old mine]]}}"`
    both = "\{\"id\":\"1\",{guide_axe},{old_to_deep}}\n\{\"id\":\"2\",{guide_axe},{notes}}\n"
    waiting =
      ["1", "2"].map(id => "\{\"id\":\"{id}\",{guide_axe},\"outcome\":\"waiting\"}\n").join("")
    accepted = run_command("submit q", input: both)
    expect accepted.exit_code == 0 and accepted.stdout == waiting
    expect run_command("report q").stdout == waiting and run_command("suspended q").stdout == ""
  })
}

test "a request can't say how much is left" {
  with_queue(() => {
    line = "\{\"id\":\"1\",{guide_axe},{old_to_deep}}\n"
    submit_all([line])
    refused = run_command("submit q", input: with_fields(line, `"left":"1"`))
    expect refused.exit_code == 1
    expect refused.stdout.lines()
      == [`{"line":1,"outcome":"refused","reason":"this action has no field left"}`]
    expect run_command("report q").stdout == report_of(line, `"waiting"`)
  })
}

test "only set_value takes where, expect and add, and each has to be well formed" {
  with_queue(() => {
    start = `"bot":"Stats","rule":"patch 1.7","page":"Weapons"`
    set = `"action":"set_value","template":"Item","parameter":"damage","value":"12"`
    link = `"action":"rename_link","from":"Old mine","to":"Deep mine"`
    category = `"action":"move_category","from":"Tools","to":"Weapons"`
    bad_where = "where must give text for one or more other parameters"

    // Each submit's lines, with the reason that each is refused for.
    submits: [[(Str, Str, Str?)]] = [
      [
        (set, `"where":{"name":"Axe","tier":"2"}`, none),
        (set, `"expect":"5"`, none),
        (set, `"add":true`, none),
        (set, `"where":{"1":"Pick"},"expect":"","add":true`, none),
        (set, `"add":false`, none),
      ],
      [
        (set, `"where":{}`, bad_where),
        (set, `"where":"Axe"`, bad_where),
        (set, `"where":{"tier":2}`, bad_where),
        (set, `"where":{"name":"Axe"," damage ":"5"}`, bad_where),
        (set, `"where":{"a|b":"Axe"}`, bad_where),
        (set, `"where":{"name":""}`, none),
      ],
      [
        (set, `"expect":5`, `\"expect\": must be a string`),
        (set, `"add":"yes"`, `\"add\": must be true or false`),
      ],
      [
        (link, `"where":{"name":"Axe"}`, "this action has no field where"),
        (link, `"expect":"Old mine"`, "this action has no field expect"),
        (category, `"add":true`, "this action has no field add"),
      ],
    ]

    var id = 0, waiting = ""
    for lines in submits {
      var input = "", output = ""
      for index, (action, members, refusal) in lines {
        id += 1
        input.add("\{\"id\":\"{id}\",{start},{action},{members}}\n")
        if refusal is some(reason) {
          output.add("\{\"line\":{index + 1},\"outcome\":\"refused\",\"reason\":\"{reason}\"}\n")
        } else {
          receipt = "\{\"id\":\"{id}\",{start},\"outcome\":\"waiting\"}\n"
          output.add(receipt)
          waiting.add(receipt)
        }
      }

      result = run_command("submit q", input: input)
      expect result.stdout == output
      expect result.exit_code == if output.contains("refused") { 1 } else { 0 }
    }

    expect run_command("report q").stdout == waiting
  })
}

test "values with tags wait, whether or not those are paired" {
  notes = [
    set_damage("1", "Axe", "<includeonly>x"),
    set_damage("2", "Axe", "5<noinclude>x</noinclude>"),
    with_fields(set_in_item("3", "Axe", "video", "<youtube>abc</youtube>"), add),
  ]
  check_waiting(notes.map(line => from_rule("notes", line)))
}

test "rival defaults and exceptions wait, and suspend nothing until they're judged" {
  check_waiting([
    from_rule("A", with_fields(set_damage("4", "Weapons", "5"), `"where":{"kind":"axe"}`)),
    from_rule("A", with_fields(set_damage("5", "Weapons", "9"), `"where":{"id":"1"}`)),
    from_rule("B", with_fields(set_damage("6", "Weapons", "6"), `"where":{"tier":"1"}`)),
    from_rule("B", with_fields(set_damage("7", "Weapons", "8"), `"where":{"id":"3"}`)),
  ])
}

// ## Keeping requests

test "a bot can keep its pipe open" {
  with_queue(() => {
    bot = start_command("submit q")
    bot.type_text(move("1", "Axe", "A", "B"))
    expect becomes_true(1s, () => outcomes(bot.stdout()) == "1:waiting")
    expect reported() == "1:waiting"
  })
}

test "bots can submit at once" {
  with_queue(() => {
    simulate(only: [], () => tasks.each_index(3, i => submit_all([set_damage("{i}", "Axe", "1")])))
    expect reported() == "0:waiting 1:waiting 2:waiting"
  })
}

test "whatever fails, a request that got a receipt is kept" {
  with_queue(() => {
    submit_all([set_damage("1", "Axe", "1")])
    result = simulate(() => run_command("submit q", input: set_damage("2", "Axe", "2")))
    submit_all([set_damage("3", "Axe", "3")])
    expect reported() == "1:waiting 2:waiting 3:waiting"
      or (reported() == "1:waiting 3:waiting" and result.stdout == "")
  })
}
