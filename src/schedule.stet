// Decides which page to work on next. A page that has requests is in one of two lines, or else one
// task has its job, so no two tasks work on it at once.

// Pages are checked first, and only those that need an edit wait for a turn to save.
pub type Line = checking | saving

// `unconfirmed_since` is when a save that got no answer was first looked for in vain.
pub data Job { page: Text, failures: Size = 0, unconfirmed_since: MonotonicTime? = none }

// `number` keeps jobs that are due together in the order that they were added.
data Entry { due: MonotonicTime, number: Int, job: Job }

fn is_earlier(a: Entry, b: Entry) -> Bool { (a.due, a.number) < (b.due, b.number) }

pub type Schedule {
  pages: Set<Text> = Set(),
  lines: [Heap<Entry>; 2] = [Heap(), Heap()],
  entries_added: Int = 0,
  paused_until: MonotonicTime = MonotonicTime.distant_past(),
}

pub fn Schedule.new() -> Schedule { Schedule {} }

// Notes that a page has requests. If it has a job already, they join that one.
pub fn Schedule.add(edit self, page: Str, due: MonotonicTime) {
  if @pages.add(page) { @put_back(Job { page }, :checking, due) }
}

pub fn Schedule.put_back(edit self, take job: Job, line: Line, due: MonotonicTime) {
  @entries_added += 1
  @lines[Int(line)].push(Entry { due, number: @entries_added, job }, is_earlier)
}

pub fn Schedule.finish(edit self, job: Job) { @pages.swap_remove(job.page) }

// Ends the jobs that are in line for the other pages. One that a task has is left to that task.
pub fn Schedule.retain(edit self, has_requests: fn(Str) -> Bool) {
  for edit line in @lines {
    for entry in line.unordered() {
      if not has_requests(entry.job.page) { @pages.swap_remove(entry.job.page) }
    }

    line.retain(entry => has_requests(entry.job.page), is_earlier)
  }
}

// Holds up every job, for a wiki that has asked for some rest.
pub fn Schedule.pause(edit self, until: MonotonicTime) { @paused_until = max(@paused_until, until) }

pub fn Schedule.next_due(self, line: Line) -> MonotonicTime {
  first = @lines[Int(line)].peek() else return MonotonicTime.distant_future()
  max(first.due, @paused_until)
}

// The caller has to put the job back or finish it.
pub fn Schedule.take_due(edit self, line: Line, now: MonotonicTime) -> Job? {
  if now < @next_due(line) { return none }
  (try @lines[Int(line)].pop(is_earlier)).job
}

// A page that keeps failing is tried less and less often, so that it can't hold up the others.
table retry_delay(failures: Size) -> Duration {
  0     => 10s
  1..=2 => 30s
  3..=5 => 2m
  else  => 10m
}

pub fn Schedule.retry(edit self, job: Job, now: MonotonicTime) {
  @put_back(Job { ..job, failures: job.failures + 1 }, :checking, now + retry_delay(job.failures))
}

// A save that got no answer may still be on its way. MediaWiki abandons a request well within this.
const longest_save = 5m
const time_between_looks = 30s

pub fn Schedule.look_again(edit self, job: Job, now: MonotonicTime) {
  unconfirmed_since = job.unconfirmed_since else now
  @put_back(Job { ..job, unconfirmed_since }, :checking, now + time_between_looks)
}

pub fn Job.may_give_up(self, now: MonotonicTime) -> Bool {
  @unconfirmed_since is some(since) and now - since >= longest_save
}
