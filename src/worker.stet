// The worker's tasks. One takes in new requests, a few check pages, and one prints the reports.
import io
import tasks
import ./desk { Desk }
import ./journal { Journal }
import ./ledger { Batch }
import ./plans
import ./schedule { Job }
import ./verdicts { Verdict }
import ./wiki { Page, Trouble, Wiki }

pub data Options { gather: Duration, until_idle: Bool }

const checkers = 3
const poll_interval = 1s

// After a failed call, so that a wiki that's down isn't asked about every page in a rush.
const shortest_pause = 2s

// Works until it's canceled, or with `until_idle` until no request is waiting.
pub fn run(journal: Journal, wiki: Wiki, options: Options) {
  with Desk = desk.State.new(options.gather) {
    desk.catch_up(journal)
    Desk.start_reporting(Clock.monotonic())
    _ = tasks.map_index(checkers + 2, index => {
      match index {
        0 => take_in(journal, options.until_idle)
        1 => while desk.next_reports() is some(lines) { print(lines) }
        else => while desk.next_job(:checking) is some(job) { check(journal, wiki, job) }
      }
    })

    if Desk.take_reports() is some(lines) { print(lines) }
  }
}

fn take_in(journal: Journal, until_idle: Bool) {
  while not (until_idle and Desk.is_idle()) {
    if tasks.sleep(poll_interval) is not :woke { return }
    desk.catch_up(journal)
  }

  tasks.cancel_siblings()
}

fn print(lines: Str) { tasks.uncanceled(forever, () => io.write_stdout(lines)) }

// Settles the requests that need no edit, so that they don't wait for a turn to save.
fn check(journal: Journal, wiki: Wiki, job: Job) {
  {
    requests = Desk.waiting_for(job.page)
    verdicts: List<Verdict> = match wiki.read(job.page) {
      :found(page) => plans.verdicts_before_any_change(page.text, requests)
      :missing => List.filled(requests.size, :no_such_page)
      :not_wikitext => List.filled(requests.size, :not_wikitext)
      :forbidden(code) => List.filled(requests.size, :wiki_refused(code))
    }

    if not verdicts.is_empty() {
      desk.commit(journal, :settled(Batch { page: job.page, verdicts }))
    }

    if verdicts.size < requests.size {
      Desk.pass_on(job, Clock.monotonic())
    } else {
      Desk.finish(job, Clock.monotonic())
    }
  } catch Trouble(trouble) {
    recover(job, trouble)
  }
}

fn recover(job: Job, trouble: Trouble) {
  if tasks.is_canceled() { return }
  if trouble is :locked_out(_) { fail trouble }

  Log.line("{job.page}: will try again, since {trouble}")
  now = Clock.monotonic()
  Desk.pause(
    now + if trouble is :busy(_, pause) { max(pause, shortest_pause) } else { shortest_pause }
  )
  Desk.retry(job, now)
}
