// The worker keeps to the number of saves that the wiki allows.
import server/scenarios { Peers, run_command, set_peer_deadline, start_command, wait }
import ../fake_wiki { FakeWiki }
import ../helpers { rename }
import ../main { Mishap, arrange, reported, submit_all, submit_for_pages, with_queue }

with scenarios, Peers = FakeWiki {}

// A stretch of the worker's life begins with a mishap, and lasts for some tenths of an interval.
data Stretch { mishap: Mishap, tenths: Tenths, ending: Ending }

type Tenths = Int where 0 <= it <= 40
type Ending = carries_on | killed | stopped
type Stretches = List<Stretch> where it.size <= 8
type Pace = Int where 1 <= it <= 70

// Checks every save that the wiki got, however it ended.
fn check_pace(saves_per_minute: Int) {
  times = Peers.save_times
  for i in 1..times.size { expect (times[i] - times[i - 1]) * saves_per_minute >= 1m }
}

test "saves keep to the wiki's pace, even across restarts" {
  with_queue(() => {
    for page in 0..9 { Peers.write("P{page}", "[[A]]") }
    for run in 0..3 {
      submit_all(List.filled_by(3, i => rename("", "P{run * 3 + i}", "A", "B")))
      expect run_command("run q --until-idle --gather 0s --saves-per-minute 2").exit_code == 0
    }

    times = Peers.save_times
    expect times.size == 9
    for i in 1..9 { expect 30s <= times[i] - times[i - 1] <= 35s }
  })
}

test "a pace of no saves is a wrong option" {
  with_queue(() => {
    result = run_command("run q --saves-per-minute 0 --until-idle")
    expect result.exit_code == 2 and result.stdout == ""
  })
}

test "the pace holds through conflicts, failed saves, lost answers and restarts" (
  saves_per_minute: Pace,
  stretches: Stretches,
) {
  with_queue(() => {
    submit_for_pages(12)
    command = "run q --gather 0s --saves-per-minute {saves_per_minute}"
    var running = start_command(command)
    for number, stretch in stretches {
      arrange(stretch.mishap, "[[A]] {number}")
      wait(6s * stretch.tenths / saves_per_minute)
      if stretch.ending is :carries_on { continue }
      running.signal(if stretch.ending is :killed { :kill } else { :term })
      expect running.wait_for_exit(1m) == if stretch.ending is :killed { 137 } else { 143 }
      running = start_command(command)
    }

    // Keeping the pace mustn't mean that nothing gets done.
    wait(30m)
    check_pace(saves_per_minute)
    expect Peers.save_times.size >= 12 and not reported().contains("waiting")
  })
}

// The fake notes when it acts on a save, and the pace is of sending. So here it's never late.
test "whatever fails, the pace holds" {
  set_time_limit(120s)
  with_queue(() => {
    set_peer_deadline("wiki", 0s)
    submit_for_pages(2)
    arrange(:conflict, "[[A]] by Pat")
    _ = simulate(() => run_command("run q --until-idle --gather 0s --saves-per-minute 7"))
    expect run_command("run q --until-idle --gather 0s --saves-per-minute 7").exit_code == 0
    check_pace(7)
    expect reported() == ":applied :applied"
  })
}

test "while a page waits for its turn, more requests join it, and other pages are answered" {
  with_queue(() => {
    Peers.write("Axe", "[[A]] [[C]]")
    submit_all([rename("1", "Axe", "A", "B")])
    running = start_command("run q --until-idle --saves-per-minute 1")
    wait(20s)
    submit_all([rename("2", "Axe", "C", "D"), rename("3", "Bow", "A", "B")])
    wait(20s)
    expect reported() == "1:waiting 2:waiting 3:refused"
    expect running.wait_for_exit(1m) == 0
    expect Peers.text("Axe") == "[[B]] [[D]]" and Peers.bot_edits("Axe") == 1
  })
}
