// How far apart saves have to be.
import tasks

pub type Rate = Int where it >= 1

// This rounds up, or one save too many could fit in a minute.
pub fn interval(saves_per_minute: Rate) -> Duration {
  claim result.micros() * saves_per_minute >= 60_000_000
  claim (result.micros() - 1) * saves_per_minute < 60_000_000

  1m.micros().ceil_div(saves_per_minute) * 1us
}

// With saves that far apart, no minute has more of them than the wiki allows, wherever it starts.
pub proof fn no_minute_has_too_many(times: [MonotonicTime], saves_per_minute: Rate, first: Size) {
  require every i in 1..times.size { times[i] - times[i - 1] >= interval(saves_per_minute) }
  require first + saves_per_minute < times.size
  claim times[first + saves_per_minute] - times[first] >= 1m

  gaps_add_up(times, interval(saves_per_minute), first, saves_per_minute)
}

proof fn gaps_add_up(times: [MonotonicTime], gap: Duration, first: Size, count: Int) {
  require every i in 1..times.size { times[i] - times[i - 1] >= gap }
  require 0 <= count and first + count < times.size
  claim (times[first + count] - times[first]).micros() >= count * gap.micros()

  if count > 0 { gaps_add_up(times, gap, first, count - 1) }
}

// Waits until `gap` has passed since `start`. Returns false if this task is canceled first.
pub fn wait_out(start: MonotonicTime, gap: Duration) -> Bool {
  claim if result {
    any Clock.monotonic returned now { now - start >= gap }
  }

  loop {
    passed = Clock.monotonic() - start
    if passed >= gap { return true }
    if tasks.sleep(gap - passed) is not :woke { return false }
  }
}
