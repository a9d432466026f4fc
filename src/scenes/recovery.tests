// A save gets no answer, or the worker is stopped or fails partway.
import server/scenarios { Peers, becomes_true, run_command, start_command, wait }
import ../fake_wiki { FakeWiki }
import ../helpers { move, outcomes, rename, set_damage }
import ../main { reported, submit_all, with_queue, work_on }

with scenarios, Peers = FakeWiki {}

test "a save whose answer is lost is found in the history" {
  with_queue(() => {
    Peers.write("Axe", "[[A]]")
    Peers.answers_to_lose = 1
    submit_all([rename("1", "Axe", "A", "B")])
    running = start_command("run q --until-idle")
    expect becomes_true(1m, () => Peers.bot_edits("Axe") == 1)
    running.signal(:kill)
    for line in 0..5 { Peers.write("Axe", "[[B]] {line}") }

    expect work_on([]) == "1:applied" and Peers.save_times.size == 1
    expect run_command("report q").stdout.contains(`"revision":2`)
  })
}

test "a save that never arrived is made again, once it can't still be on its way" {
  with_queue(() => {
    Peers.write("Axe", "[[A]]")
    Peers.saves_to_ignore = 1
    expect work_on([rename("1", "Axe", "A", "B")]) == "1:applied" and Peers.bot_edits("Axe") == 1
    expect 5m <= Peers.save_times[1] - Peers.save_times[0] <= 7m
  })
}

test "a save that arrives minutes late is applied once, and can be reverted" {
  with_queue(() => {
    Peers.write("Axe", "[[A]]")
    Peers.saves_to_ignore = 1
    submit_all([rename("1", "Axe", "A", "B")])
    running = start_command("run q --until-idle")
    expect becomes_true(1m, () => Peers.save_times.size == 1)
    wait(299s)
    Peers.act_on_ignored_save()

    // The revert quotes the edit's summary, mark and all.
    Peers.write("Axe", "[[A]]")
    Peers.pages[0].revisions[2].summary = "Undo: {Peers.history("Axe")[1].summary}"
    expect running.wait_for_exit(2m) == 0
    expect running.stdout().contains(`"outcome":"applied","revision":2`)
    expect work_on([rename("2", "Axe", "A", "B")]) == "2:refused" and Peers.save_times.size == 1
  })
}

test "a page with an unconfirmed save gets no other, even under a new title, while other pages do" {
  with_queue(() => {
    Peers.write("Axe", "[[A]] [[C]]")
    Peers.write("Bow", "[[A]]")
    Peers.saves_to_ignore = 1
    submit_all([rename("1", "Axe", "A", "B")])
    running = start_command("run q --until-idle")
    wait(30s)
    Peers.pages[0].title = "Hatchet"
    submit_all([rename("2", "Hatchet", "C", "D"), rename("3", "Bow", "A", "B")])
    wait(4m)
    expect reported() == "1:waiting 2:waiting 3:applied"
    expect running.wait_for_exit(15m) == 0 and reported() == "1:refused 2:applied 3:applied"
  })
}

test "a shutdown waits for the save that's under way" {
  with_queue(() => {
    Peers.write("Axe", "[[A]]")
    submit_all([rename("1", "Axe", "A", "B")])
    Peers.save_delay = 20s
    running = start_command("run q")
    expect becomes_true(1m, () => Peers.bot_edits("Axe") == 1)
    running.signal(:term)
    expect running.wait_for_exit(1m) == 143 and outcomes(running.stdout()) == "1:applied"
  })
}

test "whatever fails, each request is applied once, and reported so" {
  with_queue(() => {
    Peers.write("Axe", `[[A]] {{Item|damage=1}}`)
    Peers.interruptions = [`[[A]] {{Item|damage=1}} by Pat`]
    submit_all([
      rename("1", "Axe", "A", "B"),
      set_damage("2", "Axe", "2"),
      move("3", "Bow", "C", "D"),
    ])
    _ = simulate(() => run_command("run q --until-idle --gather 0s --saves-per-minute 60"))
    _ = work_on([])

    expect reported() == "1:applied 2:applied 3:refused"
    expect Peers.text("Axe") == `[[B]] {{Item|damage=2}} by Pat` and Peers.bot_edits("Axe") == 1
  })
}
