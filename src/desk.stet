// What the worker's tasks share. Its ledger only changes by reading the journal, so it's the same
// as the one that a restart would build.
import tasks
import ./disputes { Disputes }
import ./journal { Journal }
import ./ledger { Event, Ledger, Save }
import ./requests { Request, Rule }
import ./schedule { Job, Line, Schedule }
import ./watches { Watch }

pub shared port Desk = State {
  position,
  apply,
  start_reporting,
  take_reports,
  is_idle,
  waiting_for,
  unconfirmed_save,
  has_unconfirmed_save,
  watch,
  disputes_for,
  next_due,
  take_due,
  pass_on,
  finish,
  retry,
  look_again,
  pause,
}

const changed = tasks.Notify.new()

// A page's requests as a job read them, which is none if they've all been withdrawn. Its batch has
// to give this count of withdrawals, so the ledger can tell if there's been another since.
pub data Waiting { requests: List<Request>, withdrawals: Int }

// `gather` is how long a page's first request waits for others to join it.
pub type State {
  gather: Duration,
  ledger: Ledger = Ledger.new(),
  journal_position: Size = 0,
  schedule: Schedule = Schedule.new(),
  is_reporting: Bool = false,
  unprinted: Text = "",
}

pub fn State.new(gather: Duration) -> State { State { gather } }

fn State.position(self) -> Size { @journal_position }

// Returns the rules that the event suspends, each with its rival. Two tasks may read the same
// event, and the second is ignored.
fn State.apply(edit self, take event: Event, end: Size, now: MonotonicTime) -> Map<Rule, Rule>
    fails ledger.Inconsistent {
  if end <= @journal_position { return Map() }
  @journal_position = end
  if not @is_reporting {
    _ = @ledger.apply(event)
    return Map()
  }

  if event is :submitted(requests) {
    for request in requests { @schedule.add(request.page, now + @gather) }
  }

  is_withdrawal = event is :withdrawn(_)
  suspended_before = copy @ledger.disputes.suspended
  for report in @ledger.apply(event) { @unprinted.add("{report.line()}\n") }
  if is_withdrawal { @schedule.retain(page => @ledger.waiting.has(page)) }
  changed.wake_all()
  @ledger.disputes.suspended.filter((rule, _) => not suspended_before.has(rule))
}

// The events so far were an earlier run's, so what matters of them is what's still waiting.
fn State.start_reporting(edit self, now: MonotonicTime) {
  @is_reporting = true
  for page, _ in @ledger.waiting { @schedule.add(page, now + @gather) }
}

fn State.take_reports(edit self) -> Text? {
  if @unprinted.is_empty() { none } else { replace(edit @unprinted, "") }
}

fn State.is_idle(self) -> Bool { @ledger.waiting.is_empty() }

fn State.waiting_for(self, page: Str) -> Waiting {
  claim result.requests == @ledger.line_for(page)
  claim result.withdrawals == @ledger.withdrawals_from(page)

  Waiting {
    requests: (@ledger.waiting.get(page) else []).map(queued => copy queued.request),
    withdrawals: @ledger.withdrawals_from(page),
  }
}

fn State.unconfirmed_save(self, page: Str) -> Save? { @ledger.unconfirmed.get(page) }

fn State.has_unconfirmed_save(self, page_id: Int) -> Bool {
  @ledger.unconfirmed.any((_, save) => save.page_id == page_id)
}

fn State.watch(self, page_id: Int) -> Watch {
  claim if @ledger.watches.get(page_id) is some(watch) { identical(result, watch) }

  @ledger.watches.get(page_id) else Watch.new()
}

fn State.disputes_for(self, title: Str, page_id: Int) -> Disputes {
  claim identical(result.suspended, @ledger.disputes.suspended)

  @ledger.disputes.for_page(title, page_id)
}

fn State.next_due(self, line: Line) -> MonotonicTime { @schedule.next_due(line) }

fn State.take_due(edit self, line: Line, now: MonotonicTime) -> Job? {
  @schedule.take_due(line, now)
}

fn State.pause(edit self, until: MonotonicTime) { @schedule.pause(until) }

// Puts a job at the back of the line for saving.
fn State.pass_on(edit self, job: Job, now: MonotonicTime) {
  @schedule.put_back(job, :saving, now)
  changed.wake_all()
}

// More requests may have come during the job.
fn State.finish(edit self, job: Job, now: MonotonicTime) {
  @schedule.finish(job)
  if @ledger.waiting.has(job.page) { @schedule.add(job.page, now + @gather) }
  changed.wake_all()
}

fn State.retry(edit self, job: Job, now: MonotonicTime) {
  @schedule.retry(job, now)
  changed.wake_all()
}

fn State.look_again(edit self, job: Job, now: MonotonicTime) {
  @schedule.look_again(job, now)
  changed.wake_all()
}

// Reads what this process and others have added to the journal.
pub fn catch_up(journal: Journal) {
  ledger.read_events(journal, Desk.position(), (event, end) => {
    for rule, rival in Desk.apply(event, end, Clock.monotonic()) {
      Log.line(
        "suspended {rule.describe()}, since it and {rival.describe()} kept reversing each other"
      )
    }
  })
}

pub fn commit(journal: Journal, event: Event) {
  _ = ledger.record(journal, event)
  catch_up(journal)
}

// Waits for a job, and returns none if this task is canceled.
pub fn next_job(line: Line) -> Job? {
  while not tasks.is_canceled() {
    now = Clock.monotonic()
    if Desk.take_due(line, now) is some(job) { return job }
    due = Desk.next_due(line)
    _ = changed.wait_until(min(due - now, 1h), () => Desk.next_due(line) < due)
  }

  none
}

// Waits for lines to print, and returns none if this task is canceled.
pub fn next_reports() -> Text? {
  if changed.wait_for_item(() => Desk.take_reports()) is :ok(lines) { lines } else { none }
}
