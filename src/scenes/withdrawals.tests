// An operator withdraws a rule's requests.
import tasks
import server/scenarios {
  CommandResult, Peers, becomes_true, check_all_or_nothing, check_concurrent, read_file,
  run_command, set_peer, start_command, wait,
}
import ../fake_wiki { FakeWiki }
import ../helpers { move, outcomes, rename, set_damage, with_fields }
import ../main {
  Mishap, arrange, expect_5, from_rule, pick, rename_mine, report_of, reported, reports_of,
  submit_all, with_queue, without_wiki, work_on,
}

with scenarios, Peers = FakeWiki {}

const withdraw_patch = `withdraw q Stats "patch 1.7"`
const withdrawn = `"refused","reason":"an operator withdrew this request"`
const old_axe = `{{Item|damage=5}} [[Old mine]]`
const fixed_axe = `{{Item|damage=6}} [[Deep mine]]`

// The wrong figure, from the rule that gets withdrawn.
fn patch(id: Str, page: Str = "Axe") -> Text { from_rule("patch 1.7", set_damage(id, page, "99")) }

// The last of these is refused if the first is made.
fn submit_patch_and_others() {
  Peers.write("Axe", old_axe)
  submit_all([
    patch("1"),
    from_rule("mines", rename("2", "Axe", "Old mine", "Deep mine")),
    from_rule("fix", with_fields(set_damage("3", "Axe", "6"), expect_5)),
  ])
}

// After `submit_patch_and_others`, checks that all went as if the patch had either never been sent
// or never been withdrawn. Returns true for the first.
fn check_patch_or_fix() -> Bool {
  is_withdrawn = run_command("report q").stdout.contains(report_of(patch("1"), withdrawn))
  expect Peers.bot_edits("Axe") == 1
  if is_withdrawn {
    expect reported() == "1:refused 2:applied 3:applied" and Peers.text("Axe") == fixed_axe
  } else {
    expect reported() == "1:applied 2:applied 3:refused"
    expect Peers.text("Axe") == `{{Item|damage=99}} [[Deep mine]]`
  }

  is_withdrawn
}

// ## The command

test "withdraw takes one rule's requests on all pages, in the order that they came" {
  with_queue(() => {
    lines = [
      patch("1"),
      from_rule("mines", rename("2", "Axe", "Old mine", "Deep mine")),
      with_fields(patch("3", "Weapons"), pick),
      from_rule("Patch 1.7", set_damage("4", "Axe", "6")),
      from_rule("patch 1.7", move("5", "Axe", "Tools", "Weapons")).replace("Categories", "Stats"),
      from_rule("patch 1.7", set_damage("6", "Axe", "7", bot: "Sorter")),
    ]
    expect run_command("submit q", input: lines.join(""))
      == CommandResult { exit_code: 0, stdout: reports_of(lines, `"waiting"`) }

    ended = reports_of([lines[0], lines[2], lines[4]], withdrawn)
    expect run_command(withdraw_patch) == CommandResult { exit_code: 0, stdout: ended }
    expect run_command(withdraw_patch)
      == CommandResult { exit_code: 1, stderr: "wikiqueue: no requests to withdraw\n" }

    expect run_command("submit q", input: patch("7"))
      == CommandResult { exit_code: 0, stdout: report_of(patch("7"), `"waiting"`) }

    waiting = reports_of([lines[1], lines[3], lines[5], patch("7")], `"waiting"`)
    expect run_command("report q") == CommandResult { exit_code: 0, stdout: ended + waiting }
  })
}

test "the pages that are left are listed in the same order" {
  with_queue(() => {
    others = ["Bow", "Cart", "Drill"].map(page => rename("", page, "A", "B"))
    submit_all([patch("1")] + others)
    ended = run_command(withdraw_patch).stdout
    expect run_command("report q").stdout == ended + reports_of(others, `"waiting"`)
  })
}

test "withdraw needs a queue, but no wiki settings" {
  without_wiki(() => {
    expect run_command(withdraw_patch).exit_code == 3
    submit_all([patch("1")])
    expect run_command(withdraw_patch).exit_code == 0
  })
}

test "withdraw needs a rule's name as well as its bot" {
  with_queue(() => {
    submit_all([patch("1")])
    incomplete = run_command("withdraw q Stats")
    expect incomplete.exit_code == 2 and incomplete.stdout == "" and reported() == "1:waiting"
  })
}

test "withdraw writes nothing if it has nothing to do" {
  without_wiki(() => {
    submit_all([patch("1")])
    before = read_file("q/wikiqueue.journal")
    expect run_command("withdraw q Stats patch").exit_code == 1
    expect read_file("q/wikiqueue.journal") == before
  })
}

test "the other requests are judged without the withdrawn one, which can be sent again" {
  with_queue(() => {
    submit_patch_and_others()
    expect outcomes(run_command(withdraw_patch).stdout) == "1:refused"
    expect work_on([]) == "2:applied 3:applied"
    expect Peers.text("Axe") == fixed_axe and Peers.save_times.size == 1
    expect work_on([patch("1")]) == "1:applied"
    expect Peers.text("Axe") == `{{Item|damage=99}} [[Deep mine]]`
  })
}

test "withdrawing neither suspends a rule nor resumes it" {
  with_queue(() => {
    Peers.write("Axe", old_axe)
    both = [patch(""), set_damage("", "Axe", "6", bot: "Bo")]
    for turn in 0..5 {
      submit_all([patch("")])
      expect run_command(withdraw_patch).exit_code == 0 and run_command("suspended q").stdout == ""
      expect work_on([both[turn % 2]]) == ":applied"
    }

    submit_all([patch("")])
    expect run_command(withdraw_patch).stdout == report_of(patch(""), withdrawn)
    expect run_command("suspended q").stdout.lines().size == 2
  })
}

// ## While a worker runs

test "a running worker prints the withdrawn requests, and has nothing left to wait for" {
  with_queue(() => {
    lines = List.filled_by(1000, page => patch("{page}", "P{page}"))
    submit_all(lines)
    running = start_command("run q --gather 10m --until-idle")
    wait(5s)
    expect run_command(withdraw_patch).stdout == reports_of(lines, withdrawn)
    expect running.wait_for_exit(2s) == 0 and running.stdout() == reports_of(lines, withdrawn)
    expect Peers.save_times.is_empty()
  })
}

test "a request that comes after a withdrawal gets the whole time for gathering" {
  with_queue(() => {
    Peers.write("Axe", old_axe)
    submit_all([patch("1")])
    running = start_command("run q --gather 10m")
    wait(9m)
    expect run_command(withdraw_patch).exit_code == 0
    submit_all([patch("2")])
    wait(9m)
    expect outcomes(running.stdout()) == "1:refused"
    wait(2m)
    expect outcomes(running.stdout()) == "1:refused 2:applied"
  })
}

test "a request whose save was sent isn't withdrawn, though a later one for its page is" {
  with_queue(() => {
    Peers.write("Axe", old_axe)
    arrange(each(Mishap.slow_answer, :lost_save), "")
    submit_all([patch("1")])
    running = start_command("run q --until-idle")
    expect becomes_true(1m, () => Peers.save_times.size == 1)
    if each(false, true) { running.signal(:kill) }

    too_late = run_command(withdraw_patch)
    expect too_late.exit_code == 1 and too_late.stdout == ""
    expect too_late.stderr.contains("too late for 1 of this rule's requests")

    submit_all([patch("2")])
    partly = run_command(withdraw_patch)
    expect partly.exit_code == 0 and partly.stdout == report_of(patch("2"), withdrawn)
    expect partly.stderr.contains("too late for 1 of this rule's requests")

    expect running.wait_for_exit(10m) is not none
    _ = work_on([])
    expect reported() == "1:applied 2:refused" and Peers.bot_edits("Axe") == 1
  })
}

test "a request can be withdrawn once its save has failed" {
  with_queue(() => {
    submit_patch_and_others()
    mishap = each(Mishap.conflict, :rate_limit, :lost_save)
    arrange(mishap, old_axe.replace("5", "5 "))
    running = start_command("run q --until-idle")
    expect becomes_true(1m, () => Peers.save_times.size == 1)
    wait(if mishap is :lost_save { 315s } else { 5s })
    expect run_command(withdraw_patch)
      == CommandResult { exit_code: 0, stdout: report_of(patch("1"), withdrawn) }
    expect running.wait_for_exit(5m) == 0 and reported() == "1:refused 2:applied 3:applied"
  })
}

test "a withdrawal is heeded up to the moment of the save, however far the worker has got" {
  with_queue(() => {
    submit_patch_and_others()
    set_peer("wiki", :slow(1300ms))
    running = start_command("run q --until-idle --gather 0s --saves-per-minute 60")
    delay = 50ms + 300ms * each(0..20)  // Even the first leaves the worker time to start.
    wait(delay)
    result = run_command(withdraw_patch)
    expect running.wait_for_exit(1m) == 0 and running.stdout().contains(result.stdout)

    is_in_time = delay < 3 * 1300ms  // Three calls come before the save.
    expect check_patch_or_fix() == is_in_time and result.exit_code == if is_in_time { 0 } else { 1 }
  })
}

test "a verdict that's reached just after a withdrawal goes to no other request" {
  with_queue(() => {
    Peers.write("Axe", `{{Item|damage=99}} [[Old mine]]`)
    page = each("Axe", "Missing")
    submit_all([patch("1", page)])
    set_peer("wiki", :slow(5s))
    running = start_command("run q --until-idle --gather 0s")
    wait(2s)
    submit_all([rename("2", page, "Old mine", "Deep mine")])
    expect run_command(withdraw_patch).stdout == report_of(patch("1", page), withdrawn)
    wait(4s)
    expect reported() == "1:refused 2:waiting"
    expect running.wait_for_exit(1m) == 0
    expect reported() == if page == "Axe" { "1:refused 2:applied" } else { "1:refused 2:refused" }
  })
}

test "the others aren't refused with an edit whose request is withdrawn before that's settled" {
  with_queue(() => {
    submit_patch_and_others()
    Peers.save_errors = ["permissiondenied"]
    set_peer("wiki", :slow(4s))
    running = start_command("run q --until-idle")
    expect becomes_true(1m, () => Peers.save_times.size == 1)
    wait(1s)  // The worker is asking for the account's rights.
    expect run_command(withdraw_patch).exit_code == 0
    expect running.wait_for_exit(2m) == 0 and check_patch_or_fix()
  })
}

// ## At the same time, and through failures

test "withdraw can run alongside itself and a submit" {
  with_queue(() => {
    submit_all([patch("1"), rename_mine()])
    (first, second) = each(
      (withdraw_patch, withdraw_patch),
      (withdraw_patch, "submit q"),
      ("submit q", withdraw_patch),
    )
    input = patch("2")
    check_concurrent(first, second, reads: ["report q"], first_input: input, second_input: input)
  })
}

test "whatever fails, a rule's requests are all withdrawn or none are" {
  with_queue(() => {
    submit_all([patch("1"), rename_mine(), patch("2", "Bow")])
    check_all_or_nothing(withdraw_patch, reads: ["report q"])
  })
}

test "whatever fails, a request is either withdrawn or saved, and stays so" {
  set_time_limit(120s)
  with_queue(() => {
    submit_patch_and_others()
    printed = simulate(() => tasks.map_index(2, i => {
      command = ["run q --until-idle --gather 0s --saves-per-minute 6000", withdraw_patch][i]
      run_command(command).stdout
    }))

    _ = work_on([])
    expect check_patch_or_fix() or printed[1] == ""
  })
}

test "in any order of tasks, a worker whose requests are withdrawn reports each once, and exits" {
  with_queue(() => {
    Peers.write("P0", old_axe)
    Peers.write("P1", `{{Item|damage=99}}`)
    submit_all(List.filled_by(3, page => patch("{page}", "P{page}")))
    results = simulate(only: [], () => tasks.map_index(2, i => {
      run_command(["run q --until-idle --gather 1s --saves-per-minute 60", withdraw_patch][i])
    }))

    expect results[0].exit_code == 0
    ended = run_command("report q").stdout.lines()
    expect ended.size == 3 and not reported().contains("waiting")
    expect ended.filter(line => line.contains(withdrawn)) == results[1].stdout.lines()
    expect Peers.bot_edits("P0") == ended.count(line => line.contains("applied"))
  })
}
