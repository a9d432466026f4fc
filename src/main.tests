// These tests run the real main on a simulated machine.
import tasks
import server/scenarios {
  becomes_true, check_all_or_nothing, run_command, start_command, write_file,
}
import ./helpers { move, outcomes, rename, set_damage }

with scenarios

fn with_queue(scene: fn()) { scenarios.run(main, autostart: false, scene) }

fn submit_all(lines: [Text]) {
  expect run_command("submit q", input: lines.join("")).exit_code == 0
}

fn reported() -> Text { outcomes(run_command("report q").stdout) }

// ## Submitting

test "a malformed line is refused, and the others wait" {
  with_queue(() => {
    lines = [rename("1", "iron_sword", "A", "B"), "\n", rename("2", "Axe", "A", "a")]
    result = run_command("submit q", input: lines.join(""))
    expect result.exit_code == 1
    expect result.stdout.lines() == [
      `{"id":"1","bot":"Links","rule":"main","page":"Iron sword","outcome":"waiting"}`,
      `{"line":3,"outcome":"refused","reason":"from and to are the same title"}`,
    ]
    expect reported() == "1:waiting"
  })
}

test "a bot can keep its pipe open" {
  with_queue(() => {
    bot = start_command("submit q")
    bot.type_text(move("1", "Axe", "A", "B"))
    expect becomes_true(1s, () => outcomes(bot.stdout()) == "1:waiting")
    expect reported() == "1:waiting"
  })
}

test "bots can submit at once" {
  with_queue(() => {
    simulate(only: [], () => tasks.each_index(3, i => submit_all([set_damage("{i}", "Axe", "1")])))
    expect reported() == "0:waiting 1:waiting 2:waiting"
  })
}

test "whatever fails, a request that got a receipt is kept" {
  with_queue(() => {
    submit_all([set_damage("1", "Axe", "1")])
    result = simulate(() => run_command("submit q", input: set_damage("2", "Axe", "2")))
    submit_all([set_damage("3", "Axe", "3")])
    expect reported() == "1:waiting 2:waiting 3:waiting"
      or (reported() == "1:waiting 3:waiting" and result.stdout == "")
  })
}

test "a folder with no queue has no report" {
  with_queue(() => {
    result = run_command("report q")
    expect result.exit_code == 3 and result.stderr.contains("no such file")
  })
}
