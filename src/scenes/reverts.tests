// A change that a person has reverted is never made again.
import server/scenarios { Peers, run_command }
import ../fake_wiki { FakeWiki }
import ../helpers { move, rename, set_damage, set_in_item, with_fields }
import ../main {
  Kind, add, add_speed, aim, answer_to, axe, expect_5, expected_5_but, first_row, list, list_with,
  outcomes_of, pick, rename_mine, reported, submit_all, with_queue, work_of, work_on,
}
import ../revert_model { Model, Turn }
import ../sheets { Title }

with scenarios, Peers = FakeWiki {}

type Damage = low | medium | high
type Action = ask(Damage) | ask_and_lose_answer(Damage) | person_sets(Damage) | person_adds_prose
type Actions = List<Action> where it.size <= 10

// The flag loses the answer to that turn's save.
type Turns = List<(Turn, Bool)> where it.size <= 8

fn reverted_in(revision: Int) -> Text {
  "\"refused\",\"reason\":\"Pat reverted this change in revision {revision}\""
}

fn item(damage: Damage, prose: Str) -> Text { "\{\{Item|damage={damage.name}}}{prose}" }

fn play_turns(links: [Title; 3], turns: [(Turn, Bool)]) {
  with_queue(() => {
    var model = Model.new(links)
    Peers.write("Axe", model.text())
    for (turn, loses_answer) in turns {
      match turn {
        :bots(bots) => {
          Peers.answers_to_lose = if loses_answer { 1 } else { 0 }
          asks = model.asks_for(bots)
          edits = Peers.bot_edits("Axe")
          ended = outcomes_of("Axe", asks.map(ask => (copy "Ann", ask)))
          model.check_edit(asks, ended, Peers.text("Axe"))
          expect Peers.bot_edits("Axe") == edits + if ended.has(:applied) { 1 } else { 0 }
        }
        :person(person) => {
          model.edit_by_hand(person)
          Peers.write("Axe", model.text())
        }
      }
    }
  })
}

fn set_where(id: Str, parameter: Str, value: Str, name: Str, wanted: Str) -> Text {
  with_fields(set_in_item(id, "List", parameter, value), "\"where\":\{\"{name}\":\"{wanted}\"}")
}

// ## What a revert bars

test "a change that a person reverted is never made again" {
  with_queue(() => {
    Peers.write("Axe", `[[A]] {{Item|damage=1}}`)
    expect work_on([rename("1", "Axe", "A", "B"), set_damage("2", "Axe", "2")])
      == "1:applied 2:applied"
    for line in 0..4 { Peers.write("Axe", "[[B]] \{\{Item|damage=1}} {line}") }

    // Not for another bot, not after another value, and not after the page is moved.
    expect work_on([set_damage("3", "Axe", "2", bot: "Other"), rename("4", "Axe", "B", "C")])
      == "3:refused 4:applied"
    expect work_on([set_damage("5", "Axe", "5")]) == "5:applied"
    Peers.pages[0].title = "Hatchet"
    expect work_on([set_damage("6", "Hatchet", "2")]) == "6:refused"

    expect Peers.text("Hatchet") == `[[C]] {{Item|damage=5}} 3`
    expect run_command("report q").stdout.contains("Pat reverted this change in revision 3")
  })
}

test "a reverted edit isn't made again by a request that was unnecessary the first time" {
  with_queue(() => {
    original = `{{Item|damage=[[A]]}}`
    (link, value) = (rename("", "Axe", "A", "B"), set_damage("", "Axe", "[[B]]"))
    both = each([link, value], [value, link])
    Peers.write("Axe", original)
    expect work_on(both) == ":applied :unnecessary"
    Peers.write("Axe", original)
    expect work_on(both) == ":refused :refused" and Peers.text("Axe") == original
  })
}

test "a rename goes ahead if an earlier request took away the value that it would have restored" {
  with_queue(() => {
    original = `{{Item|drop=[[X]]}} [[X]]`
    Peers.write("Axe", original)
    expect work_on([set_in_item("1", "Axe", "drop", "[[Y]]")]) == "1:applied"
    Peers.write("Axe", original)
    expect work_on([set_in_item("2", "Axe", "drop", "none"), rename("3", "Axe", "X", "Y")])
      == "2:applied 3:applied"
    expect Peers.text("Axe") == `{{Item|drop=none}} [[Y]]` and Peers.bot_edits("Axe") == 2
  })
}

test "an invisible mark in a title hides no link, and dodges no revert" {
  with_queue(() => {
    Peers.write("Axe", "[[A]] [[Category:Tools\u{200e}]]")
    expect work_on([rename("1", "Axe", "A", "B"), move("2", "Axe", "Tools", "Weapons")])
      == "1:applied 2:applied"
    Peers.write("Axe", "[[A]] [[Category:Weapons]]")
    expect work_on([rename("3", "Axe", "A", "B\u{200e}")]) == "3:refused"
  })
}

// ## Reverts in the rows of a list

test "a revert holds for its row, however that's picked, and for no other" {
  with_queue(() => {
    Peers.write("List", list)
    expect work_on([aim("12", axe), aim("4", pick)]) == ":applied :applied"
    expect Peers.history("List")[1].summary.contains("damage in Template:Item where name=Pick")
    saw = "\n\{\{Item|id=3|name=Saw|damage=1}}"
    Peers.write("List", list_with("5", "4") + saw)

    for members in [axe, first_row, ""] {
      expect answer_to(aim("12", members)).contains("Pat reverted this change in revision 3")
    }

    for request in [aim("12", pick), aim("4", pick), aim("13", axe)] {
      expect work_on([request]) == ":applied"
    }

    expect Peers.text("List") == list_with("13", "4") + saw
  })
}

test "expect makes no difference to what counts as a revert" {
  with_queue(() => {
    Peers.write("List", list)
    expect work_on([aim("12", "{axe},{expect_5}")]) == ":applied"
    Peers.write("List", list_with("6", "3"))
    expect answer_to(aim("12", each(copy axe, axe + `,"expect":"6"`))).contains("Pat reverted")
    expect answer_to(aim("12", "{axe},{expect_5}")) == expected_5_but("6")
  })
}

test "a parameter that was added and taken out isn't added again in that row" {
  with_queue(() => {
    Peers.write("List", list)
    expect work_on([add_speed(axe)]) == ":applied"
    Peers.write("List", list)
    expect answer_to(add_speed(each(axe, first_row))).contains("Pat reverted this change")
    expect work_on([add_speed(pick)]) == ":applied"
    expect Peers.text("List") == list_with("5", "3|speed=2")
  })
}

test "a parameter that was set and taken out isn't added back" {
  with_queue(() => {
    Peers.write("List", list)
    expect work_on([aim("12", each(axe, ""))]) == ":applied"
    Peers.write("List", Peers.text("List").replace("Axe|damage=12", "Axe"))
    expect answer_to(aim("12", "{axe},{add}")).contains("Pat reverted this change in revision 3")

    // Nor is it in two steps.
    expect work_on([aim("13", "{axe},{add}")]) == ":applied"
    expect answer_to(aim("12", "")).contains("Pat reverted this change in revision 3")
  })
}

test "a reverted value stays out, though its row only matched partway through the edit" {
  with_queue(() => {
    original = `{{Item|id=1|status=live|damage=5}}`
    lines = [
      set_where("1", "status", "review", "id", "1"),
      set_where("2", "damage", "9", "status", "review"),
      set_where("3", "status", "live", "id", "1"),
    ]
    Peers.write("List", original)
    Peers.answers_to_lose = each(0, 1)
    expect work_on(lines) == "1:unnecessary 2:applied 3:unnecessary"
    Peers.write("List", original)
    for _ in 0..2 {
      expect work_on(lines) == "1:unnecessary 2:refused 3:unnecessary"
      expect run_command("report q").stdout.last_bytes(300).contains("Pat reverted this change")
    }

    expect Peers.text("List") == original
  })
}

test "a value that was reverted in a row on its way through a tier is barred there by id" {
  with_queue(() => {
    original = `{{Item|id=1|tier=1|damage=5}}`
    lines = [
      set_where("1", "tier", "2", "id", "1"),
      set_where("2", "damage", "9", "tier", "2"),
      set_where("3", "tier", "3", "id", "1"),
    ]
    Peers.write("List", original)
    expect work_on(lines) == "1:unnecessary 2:applied 3:applied"
    Peers.write("List", original)
    expect work_on(lines).contains("2:refused") and Peers.text("List").contains("damage=5")
    expect answer_to(aim("9", first_row)) == reverted_in(3)
    expect work_on([aim("8", first_row)]) == ":applied"
  })
}

test "whatever fails, an aimed value is written once, and stays out once it's taken out" {
  with_queue(() => {
    Peers.write("List", list)
    submit_all([with_fields(set_in_item("1", "List", "speed", "2"), "{axe},{add},\"expect\":\"\"")])
    _ = simulate(() => run_command("run q --until-idle --gather 0s --saves-per-minute 60"))
    _ = work_on([])
    expect reported() == "1:applied" and Peers.text("List") == list_with("5|speed=2", "3")

    Peers.write("List", list)
    expect work_on([add_speed(first_row)]) == ":refused" and Peers.bot_edits("List") == 1
  })
}

// ## Clearing up doubt

test "closing a tag lets a change be finished" {
  with_queue(() => {
    Peers.write("Axe", "[[Old mine]] Type <code>go. See [[Old mine]].")
    expect answer_to(rename_mine()) == `"applied","revision":2,"left":1`
    Peers.write("Axe", "[[Deep mine]] Type <code>go</code>. See [[Old mine]].")
    expect answer_to(rename_mine()) == `"applied","revision":4`
  })
}

test "taking out a stray space is no revert, unless the edit also brings something back" {
  (outdated, up_to_date, line) = work_of(each(Kind.all))
  (edited, answer) = each(
    ("{up_to_date}\n{outdated}", copy `"applied","revision":4`),
    ("Checked.\n{up_to_date}\n{outdated} Also checked.", `"applied","revision":4`),
    ("{outdated}\n{outdated}", reverted_in(3)),
    ("{up_to_date}\n{outdated} {outdated}", reverted_in(3)),
    ("{up_to_date}\n<code>{outdated}</code> {outdated}", reverted_in(3)),
    (copy outdated, reverted_in(3)),
  )
  with_queue(() => {
    Peers.write("Axe", "{outdated}\n {outdated}")
    expect answer_to(line) == `"applied","revision":2,"left":1`
    Peers.write("Axe", edited)
    expect answer_to(line) == answer
  })
}

// ## Noticing a revert

test "a revert is noticed even if the wiki merges our next save over it" {
  with_queue(() => {
    Peers.write("Axe", "[[A]]\n\n[[C]]")
    expect work_on([rename("1", "Axe", "A", "B")]) == "1:applied"
    Peers.interruptions = ["[[A]]\n\n[[C]]"]
    expect work_on([rename("2", "Axe", "C", "D")]) == "2:applied"
    expect work_on([rename("3", "Axe", "A", "B")]) == "3:refused"
    expect Peers.text("Axe") == "[[A]]\n\n[[D]]"
  })
}

test "a revert that comes while the history is being read is respected" {
  with_queue(() => {
    Peers.write("Axe", "[[A]] [[C]]")
    expect work_on([rename("1", "Axe", "A", "B")]) == "1:applied"
    Peers.before_history = "[[A]] [[C]]"
    expect work_on([rename("2", "Axe", "C", "D"), rename("3", "Axe", "A", "B")])
      == "2:applied 3:refused"
    expect Peers.text("Axe") == "[[A]] [[D]]" and Peers.save_times.size == 2
  })
}

test "a revert is respected after its revision is hidden" {
  with_queue(() => {
    Peers.write("Axe", "[[A]]")
    expect work_on([rename("1", "Axe", "A", "B")]) == "1:applied"
    for text in ["[[A]] is rubbish", "[[A]]"] { Peers.write("Axe", text) }
    Peers.pages[0].revisions[2].is_hidden = true
    expect work_on([rename("2", "Axe", "A", "B")]) == "2:refused" and Peers.text("Axe") == "[[A]]"
  })
}

test "whatever fails, a revert is respected" {
  with_queue(() => {
    Peers.write("Axe", "[[A]]")
    submit_all([rename("1", "Axe", "A", "B")])
    _ = simulate(() => run_command("run q --until-idle --gather 0s --saves-per-minute 60"))
    if Peers.bot_edits("Axe") == 0 { _ = work_on([]) }

    Peers.write("Axe", "[[A]]")
    _ = work_on([rename("2", "Axe", "A", "B")])
    expect reported() == "1:applied 2:refused" and Peers.text("Axe") == "[[A]]"
  })
}

// ## Against plain models

test "the queue agrees with a plain model of one value" (actions: Actions) {
  with_queue(() => {
    var damage = Damage.low, prose = "", made = Set<Damage>(), reverted = Set<Damage>()
    Peers.write("Axe", item(damage, prose))
    for action in actions {
      match action {
        :ask(wanted) | :ask_and_lose_answer(wanted) => {
          Peers.answers_to_lose = if action is :ask(_) { 0 } else { 1 }
          outcome = work_on([set_damage("", "Axe", wanted.name)])
          if wanted == damage {
            expect outcome == ":unnecessary"
          } else if reverted.has(wanted) {
            expect outcome == ":refused"
          } else {
            expect outcome == ":applied"
            damage = wanted
            made.add(wanted)
          }
        }
        :person_sets(chosen) => if chosen != damage {
          for earlier in made {
            if earlier != chosen { reverted.add(earlier) }
          }

          damage = chosen
          Peers.write("Axe", item(damage, prose))
        }
        :person_adds_prose => {
          prose.add(" More.")
          Peers.write("Axe", item(damage, prose))
        }
      }

      expect Peers.text("Axe") == item(damage, prose)
    }
  })
}

test "the queue agrees with a plain model of renames, moves and values" (
  links: [Title; 3],
  turns: Turns,
) {
  play_turns(links, turns)
}

test "an edit with several changes stays undone, whether or not its answer came" {
  first: revert_model.BotTurn = each(
    :swap(:a, :b),
    :ask([:rename(:a, :b), :rename(:b, :c), :move(:a, :b), :set_chance(:c)]),
    :ask([:move(:a, :b), :move(:b, :c), :set_damage(:c), :rename(:c, :b)]),
  )
  play_turns(
    [:a, :b, :a],
    [
      (:bots(first), each(false, true)),
      (:person(:roll_back(1)), false),
      (:person(:add_prose), false),
      (:bots(:ask_again), false),
    ],
  )
}
