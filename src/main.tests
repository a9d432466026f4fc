// These tests run the real main on a simulated machine. So do those in scenes/, which has a file
// for each topic, and shares the helpers here.
import tasks
import server/scenarios { Peers, becomes_true, peer_address, run_command, start_command, wait }
import ./fake_wiki { FakeWiki }
import ./helpers { move, outcomes, rename, set_damage, set_in_item, with_fields }
import ./sheets
import ./verdicts { Outcome }

with scenarios, Peers = FakeWiki {}

// ## Running commands

pub fn with_queue(scene: fn()) {
  settings: [Str] = ["WIKI_URL={peer_address("wiki")}/api.php", "WIKI_TOKEN=placeholder-token"]
  scenarios.run(main, autostart: false, settings: settings, scene)
}

pub fn without_wiki(scene: fn()) { scenarios.run(main, autostart: false, scene) }

pub fn submit_all(lines: [Text]) {
  expect run_command("submit q", input: lines.join("")).exit_code == 0
}

pub fn reported() -> Text { outcomes(run_command("report q").stdout) }

// Submits the requests, runs the worker until it's idle, and returns the outcomes that it printed.
pub fn work_on(lines: [Text]) -> Text {
  submit_all(lines)
  result = run_command("run q --until-idle")
  expect result.exit_code == 0
  outcomes(result.stdout)
}

// The same for one request. Returns its report from the outcome on, which `report` has to repeat.
pub fn answer_to(line: Text) -> Text {
  submit_all([line])
  result = run_command("run q --until-idle")
  expect result.exit_code == 0 and run_command("report q").stdout.ends_with(result.stdout)
  result.stdout.cut_text(`"outcome":`).1?.trim_suffix("}\n") else panic("there's no report")
}

// Submits each request for its bot, and returns their outcomes in the same order.
pub fn outcomes_of(page: Str, asks: [(Text, sheets.Ask)]) -> List<Outcome> {
  printed =
    work_on(List.filled_by(asks.size, i => asks[i].1.line("{i.zero_pad(2)}", asks[i].0, page)))
  found = printed.words().filter_map(word => Outcome.from_name(word[3..]))
  expect found.size == asks.size
  found
}

// ## Answers

pub const applied = `"applied","revision":2`
pub const unnecessary = `"unnecessary","reason":"nothing outside quoted code needs this change"`
pub const doubtful = `"refused","reason":"only text that may be quoted code needs this change"`

pub const no_such_parameter =
  `"refused","reason":"no call of the template on this page has that parameter"`

// The report line for a request, given from its outcome on.
pub fn report_of(request: Str, ending: Str) -> Text {
  "{request.cut_text(`"action":`).0}\"outcome\":{ending}}\n"
}

pub fn reports_of(lines: [Text], ending: Str) -> Text {
  lines.map(line => report_of(line, ending)).join("")
}

// ## Setting up the wiki

pub type Mishap = nothing | conflict | lost_answer | lost_save | rate_limit | refusal | slow_answer

// Makes the next save go wrong. For a conflict, a person writes this text just before it.
pub fn arrange(mishap: Mishap, interruption: Str) {
  Peers.interruptions = if mishap is :conflict { [interruption] } else { [] }
  Peers.answers_to_lose = if mishap is :lost_answer { 1 } else { 0 }
  Peers.saves_to_ignore = if mishap is :lost_save { 1 } else { 0 }
  Peers.save_delay = if mishap is :slow_answer { 20s } else { 0s }
  Peers.save_errors = match mishap {
    :rate_limit => ["ratelimited"]
    :refusal => ["protectedpage"]
    else => []
  }
}

pub fn submit_for_pages(count: Size) {
  for page in 0..count { Peers.write("P{page}", "[[A]]") }
  submit_all(List.filled_by(count, page => rename("", "P{page}", "A", "B")))
}

// ## Pages and requests

pub const list = "\{\{Item|id=1|name=Axe|damage=5}}\n\{\{Item|id=2|name=Pick|damage=3}}"
pub const axe = `"where":{"name":"Axe"}`
pub const pick = `"where":{"name":"Pick"}`
pub const first_row = `"where":{"id":"1"}`
pub const expect_5 = `"expect":"5"`
pub const add = `"add":true`

pub type Kind = link | category | value

pub fn rename_mine() -> Text { rename("", "Axe", "Old mine", "Deep mine") }

// Returns a text, what it should become, and the request for that.
pub fn work_of(kind: Kind) -> (Text, Text, Text) {
  match kind {
    :link => ("[[Old mine]]", "[[Deep mine]]", rename_mine())
    :category => ("[[Category:A]]", "[[Category:B]]", move("", "Axe", "A", "B"))
    :value => (`{{Item|damage=5}}`, `{{Item|damage=7}}`, set_damage("", "Axe", "7"))
  }
}

pub fn aim(value: Str, members: Str, bot: Str = "Stats") -> Text {
  with_fields(set_damage("", "List", value, bot), members)
}

pub fn list_with(axe_damage: Str, pick_damage: Str) -> Text {
  "\{\{Item|id=1|name=Axe|damage={axe_damage}}}\n\{\{Item|id=2|name=Pick|damage={pick_damage}}}"
}

// Asks for a damage of 12 on a new page. `saved` is none if there mustn't be a save.
pub fn check_aim(page: Str, members: Str, answer: Str, saved: Str? = none) {
  with_queue(() => {
    Peers.write("List", page)
    expect answer_to(aim("12", members)) == answer
    expect Peers.text("List") == (saved else page)
    expect Peers.save_times.size == if saved is none { 0 } else { 1 }
  })
}

pub fn expected_5_but(found: Str) -> Text {
  `"refused","reason":"expected \"5\" but found \"` + found + `\""`
}

pub fn add_speed(members: Str) -> Text {
  with_fields(set_in_item("", "List", "speed", "2"), "{members},{add}")
}

pub fn from_rule(rule: Str, line: Str) -> Text {
  line.replace(`"rule":"main"`, "\"rule\":\"{rule}\"")
}

// ## Reading and editing a page

test "requests that need no edit are reported once" {
  with_queue(() => {
    Peers.write("Axe", "[[B]]")
    Peers.write("Module:Axe", "s = [[A]]")
    expect work_on([rename("1", "Axe", "A", "B"), set_damage("2", "Axe", "1")])
      == "1:unnecessary 2:refused"
    expect work_on([rename("3", "Bow", "A", "B"), rename("4", "Module:Axe", "A", "B")])
      == "3:refused 4:refused"
    expect reported() == "1:unnecessary 2:refused 3:refused 4:refused"
  })
}

test "the first run in README.md goes as it's shown" {
  with_queue(() => {
    Peers.write("Axe", `{{Item|damage=5}} From the [[Old mine]]. [[Category:Weapons]]`)
    lines: [Text] = [
      `{"id":"1","bot":"Links","rule":"mines","page":"Axe","action":"rename_link","from":"Old mine","to":"Deep mine"}`,
      `{"id":"2","bot":"Stats","rule":"patch 1.6","page":"Axe","action":"set_value","template":"Item","parameter":"damage","value":"12"}`,
      `{"id":"3","bot":"Sorter","rule":"tools","page":"Axe","action":"move_category","from":"Tools","to":"Weapons"}`,
    ]
    expect run_command("submit queue", input: lines.join("\n") + "\n").stdout
      == reports_of(lines, `"waiting"`)
    expect run_command("run queue --until-idle").stdout
      == reports_of(lines[..2], applied) + report_of(lines[2], unnecessary)
    expect Peers.text("Axe") == `{{Item|damage=12}} From the [[Deep mine]]. [[Category:Weapons]]`
  })
}

test "three bots' requests make one edit" {
  with_queue(() => {
    Peers.write(
      "Axe",
      `{{Item|damage=10|from=[[Old mine]]}} <code>[[Old mine]]</code> [[Category:Tools]]`,
    )
    submit_all([rename("1", "Axe", "Old mine", "Deep mine")])
    submit_all([set_damage("2", "axe", "12")])
    expect work_on([move("3", "Axe", "Tools", "Weapons"), move("4", "Axe", "Tools", "Weapons")])
      == "1:applied 2:applied 3:applied 4:unnecessary"

    expect Peers.bot_edits("Axe") == 1
    expect Peers.text("Axe")
      == `{{Item|damage=12|from=[[Deep mine]]}} <code>[[Old mine]]</code> [[Category:Weapons]]`
    expect run_command("report q").stdout.lines()[0]
      == `{"id":"1","bot":"Links","rule":"main","page":"Axe","outcome":"applied","revision":2}`
  })
}

test "after a person's edit, the changes are made again on their text" {
  with_queue(() => {
    Peers.write("Axe", "[[A]]")
    Peers.interruptions = ["[[A]] is sharp", "[[A]] is sharp, like [[A|this]]"]
    expect work_on([rename("1", "Axe", "A", "B")]) == "1:applied"
    expect Peers.text("Axe") == "[[B]] is sharp, like [[B|this]]" and Peers.save_times.size == 3
  })
}

test "a change that a person makes first is unnecessary" {
  with_queue(() => {
    Peers.write("Axe", "[[A]]")
    Peers.interruptions = [each("[[B]]", "[[B]] is sharp")]
    expect work_on([rename("1", "Axe", "A", "B")]) == "1:unnecessary"
      and Peers.bot_edits("Axe") == 0
  })
}

// ## Running the worker

test "a running worker takes new requests" {
  with_queue(() => {
    running = start_command("run q")
    wait(1m)
    submit_all([rename("1", "Bow", "A", "B")])
    expect becomes_true(15s, () => outcomes(running.stdout()) == "1:refused")
    running.signal(:term)
    expect running.wait_for_exit(1s) == 143
  })
}

test "a running worker keeps out a second one" {
  with_queue(() => {
    submit_all([rename("1", "Bow", "A", "B")])
    running = start_command("run q")
    expect becomes_true(15s, () => outcomes(running.stdout()) == "1:refused")
    expect run_command("run q").stderr.contains("another worker")
    running.signal(:term)
    expect running.wait_for_exit(1s) == 143
  })
}

test "in any order of tasks, bots that submit during a run get one true report each" {
  with_queue(() => {
    for page in 0..3 { Peers.write("P{page}", "[[A0]] [[A1]]") }
    running = start_command("run q --gather 0s --saves-per-minute 60")
    simulate(only: [], () => {
      tasks.each_index(
        2,
        bot => for page in 0..3 {
          submit_all([rename("{page}{bot}", "P{page}", "A{bot}", "B")])
          wait(700ms)
        },
      )
      wait(15s)
    })

    wait(1m)  // A simulation can make each write to the disk take seconds.
    expected = "00:applied 01:applied 10:applied 11:applied 20:applied 21:applied"
    expect outcomes(running.stdout()) == expected and reported() == expected
    for page in 0..3 { expect Peers.text("P{page}") == "[[B]] [[B]]" }
  })
}

test "a folder with no queue has no report" {
  with_queue(() => {
    result = run_command("report q")
    expect result.exit_code == 3 and result.stderr.contains("no such file")
  })
}
