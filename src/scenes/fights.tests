// Rules that keep reversing each other are suspended.
import server/scenarios { Peers, run_command }
import ../dispute_model { Bot, Fights, Wish }
import ../fake_wiki { FakeWiki }
import ../helpers { rename, set_damage }
import ../main {
  Mishap, aim, answer_to, arrange, axe, first_row, list, outcomes_of, submit_all, with_queue,
  work_on,
}
import ../sheets { Link, Sheet }

with scenarios, Peers = FakeWiki {}

const tiered_rows = """
  \{\{Item|id=1|kind=axe|tier=2|damage=1}}
  \{\{Item|id=2|kind=axe|tier=1|damage=1}}
  \{\{Item|id=3|kind=bow|tier=1|damage=1}}
  """

type Wishes = List<(Bot, Wish)> where 1 <= it.size <= 6
type Passing = Mishap where it is not :refusal
type Round = edit_with(Wishes, Passing, Name) | resume(Bot)
type Rounds = List<Round> where it.size <= 10

// What a round's requests call the page. It's moved first, if that's what it takes.
table Name | title: Str  | stored: Str {
  exact    | "Guide:Axe" | "Guide:Axe"
  small    | "Guide:axe" | "Guide:Axe"
  shouted  | "GUIDE:Axe" | "Guide:Axe"
  moved    | "Hatchet"   | "Hatchet"
}

// No mishap may count a redo twice, or lose one.
fn play_rounds(rounds: [Round]) {
  with_queue(() => {
    links = [Link { title: :a }, Link { title: :c }, Link { title: :c }]
    var model = Fights.new(Sheet { links, category: :a, chance: :a })
    Peers.write("Guide:Axe", model.sheet.text())
    submit_all([])
    for number, round in rounds {
      match round {
        :edit_with(wishes, mishap, name) => {
          Peers.pages[0].title = name.stored
          arrange(mishap, model.sheet.text() + " More.".repeat(number + 1))
          ended =
            outcomes_of(name.title, wishes.map(((bot, wish)) => (copy bot.name, copy wish.ask)))
          for index, (bot, wish) in wishes {
            expect model.play(bot, wish) == (ended[index] is not :refused)
          }

          expect Peers.text(name.title).replace(" More.", "") == model.sheet.text()
        }
        :resume(bot) => {
          expect run_command("resume q {bot.name} main").exit_code
            == if model.resume(bot) { 0 } else { 1 }
        }
      }

      listed = run_command("suspended q").stdout
      expect listed.lines().size == model.suspended.size
      for bot, rival in model.suspended {
        expect listed.contains(
          "\"bot\":\"{bot.name}\",\"rule\":\"main\",\"rival_bot\":\"{rival.name}\""
        )
      }
    }
  })
}

fn axes_and_exception() -> List<Text> {
  [aim("5", `"where":{"kind":"axe"}`, bot: "A"), aim("9", first_row, bot: "A")]
}

// ## Fights over a page

test "rules that keep reversing each other are suspended until they're resumed" {
  with_queue(() => {
    Peers.write("Axe", `[[A]] {{Item|damage=0}}`)
    (one, two) = (set_damage("", "Axe", "1", bot: "Ann"), set_damage("", "Axe", "2", bot: "Bo"))
    for request in [one, two, one, two] { expect work_on([request]) == ":applied" }

    submit_all([one])
    expect run_command("run q --until-idle").stderr.contains("kept reversing each other")
    expect work_on([two, one, rename("3", "Axe", "A", "B")]) == "3:applied :refused :refused"

    expect run_command("resume q Bo main").exit_code == 0
    expect run_command("resume q Bo main").exit_code == 1
    expect run_command("suspended q").stdout
      == `{"bot":"Ann","rule":"main","rival_bot":"Bo","rival_rule":"main"}` + "\n"
    expect work_on([two, one]) == ":applied :refused"
    expect Peers.text("Axe") == `[[B]] {{Item|damage=2}}`
  })
}

test "rules that cancel out within each edit are noticed, and cost no save" {
  with_queue(() => {
    Peers.write("Axe", "[[A]]")
    both = [rename("1", "Axe", "A", "B", bot: "Ann"), rename("2", "Axe", "B", "A", bot: "Bo")]
    expect work_on(both[..] + both) == "1:unnecessary 1:unnecessary 2:unnecessary 2:unnecessary"
    expect Peers.save_times.is_empty()
    expect work_on(both) == "1:applied 2:refused"
    expect run_command("suspended q").stdout.lines().size == 2
  })
}

test "rules that fight over a page are suspended, though each spells it differently" {
  with_queue(() => {
    Peers.write("Guide:Axe", "[[X]]")
    both = [
      rename("", "Guide:axe", "X", "Y", bot: "P"),
      rename("", "Guide:Axe", "Y", "X", bot: "Q"),
    ]
    for turn in 0..5 { expect work_on([both[turn % 2]]) == ":applied" }
    for turn in 5..7 {
      expect answer_to(both[turn % 2]).contains("this rule is suspended")
    }

    expect run_command("suspended q").stdout.lines().size == 2 and Peers.save_times.size == 5
  })
}

// ## Fights over a row

test "rules that fight over a row are suspended, though each picks it differently" {
  with_queue(() => {
    Peers.write("List", list)
    both = [aim("12", axe, bot: "P"), aim("5", first_row, bot: "Q")]
    for turn in 0..5 { expect work_on([both[turn % 2]]) == ":applied" }
    expect answer_to(both[1]).contains("this rule is suspended")
  })
}

test "rules that set different rows don't fight" {
  with_queue(() => {
    Peers.write("List", list)
    both = [aim("12", axe, bot: "P"), aim("5", `"where":{"id":"2"}`, bot: "Q")]
    for turn in 0..8 {
      expect work_on([both[turn % 2]]) == if turn < 2 { ":applied" } else { ":unnecessary" }
    }

    expect run_command("suspended q").stdout == ""
  })
}

test "rules that each set a default and an exception are suspended at the fifth save" {
  with_queue(() => {
    Peers.write("List", tiered_rows)
    rival = [aim("6", `"where":{"tier":"1"}`, bot: "B"), aim("8", `"where":{"id":"3"}`, bot: "B")]
    for turn in 0..5 {
      Peers.answers_to_lose = turn % 2
      _ = work_on(if turn % 2 == 0 { axes_and_exception() } else { rival })
      expect run_command("suspended q").stdout.lines().size == if turn < 4 { 0 } else { 2 }
    }

    expect work_on(rival) == ":refused :refused" and Peers.bot_edits("List") == 5
  })
}

test "a rule's exception to its own default is no fight" {
  with_queue(() => {
    Peers.write("List", tiered_rows)
    for _ in 0..12 { expect not work_on(axes_and_exception()).contains("refused") }
    expect run_command("suspended q").stdout == ""
    expect Peers.text("List").lines().map(row => copy row.last_bytes(4)) == ["=9}}", "=5}}", "=1}}"]
  })
}

// ## Against a plain model

test "suspensions agree with a plain model, whatever happens to the saves" (rounds: Rounds) {
  play_rounds(rounds)
}

test "the third redo suspends both rules, though every save goes wrong at first" {
  mishap = each(Mishap.all.filter(any_one => any_one is not :refusal))
  ann: Round = :edit_with([(:ann, :a_to_b)], mishap, :exact)
  bo: Round = :edit_with([(:bo, :b_to_a)], mishap, :exact)
  play_rounds([ann, bo, ann, bo, ann, bo, :resume(:bo), bo, ann, :resume(:ann), ann])
}

test "the third redo suspends both rules, whatever each calls the page, with or without saves" {
  (one, other) = (each(Name.all), each(Name.all))
  ann: Round = :edit_with([(:ann, :a_to_b)], :nothing, one)
  bo: Round = :edit_with([(:bo, :b_to_a)], :nothing, other)
  both: Wishes = [(:ann, :a_to_b), (:bo, :b_to_a)]
  canceled = [one, other, one].map(name => Round.edit_with(both, :nothing, name))
  if each(true, false) { play_rounds([ann, bo, ann, bo, ann, bo]) } else { play_rounds(canceled) }
}
