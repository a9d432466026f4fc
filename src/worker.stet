// The worker's tasks. One takes in new requests, a few check pages, one saves at the wiki's pace,
// and one prints the reports.
import io
import tasks
import ./desk { Desk }
import ./jobs { Next }
import ./journal { Journal }
import ./pace
import ./schedule { Job }
import ./wiki { Trouble, Wiki }

pub data Options { time_between_saves: Duration, gather: Duration, until_idle: Bool }

const checkers = 3
const poll_interval = 1s

// After a failed call, so that a wiki that's down isn't asked about every page in a rush.
const shortest_pause = 2s

// Works until it's canceled, or with `until_idle` until no request is waiting.
pub fn run(journal: Journal, wiki: Wiki, options: Options) {
  // One task makes all the saves, at the pace that it was given.
  claim if succeeds { save_pages.calls.size <= 1 }
  claim before save_pages(_, _, gap) { gap == options.time_between_saves }
  claim never uses jobs.edit_page except [save_pages]

  with Desk = desk.State.new(options.gather) {
    desk.catch_up(journal)
    Desk.start_reporting(Clock.monotonic())
    _ = tasks.map_index(checkers + 3, index => {
      match index {
        0 => take_in(journal, options.until_idle)
        1 => while desk.next_reports() is some(lines) { print(lines) }
        2 => save_pages(journal, wiki, options.time_between_saves)
        else => check_pages(journal, wiki)
      } catch io.Error { reason: :canceled, .. } {
        // A withdrawal can leave the queue idle, and so end the run, in the middle of a job.
      }
    })

    if Desk.take_reports() is some(lines) { print(lines) }
  }
}

fn take_in(journal: Journal, until_idle: Bool) {
  while not (until_idle and Desk.is_idle()) {
    if tasks.sleep(poll_interval) is not :woke { return }
    desk.catch_up(journal)
  }

  tasks.cancel_siblings()
}

fn print(lines: Str) { tasks.uncanceled(forever, () => io.write_stdout(lines)) }

fn check_pages(journal: Journal, wiki: Wiki) {
  while desk.next_job(:checking) is some(job) {
    move_on(job, check(journal, wiki, job)) catch Trouble(trouble) { recover(job, trouble) }
  }
}

fn check(journal: Journal, wiki: Wiki, job: Job) -> Next {
  save = Desk.unconfirmed_save(job.page) else return jobs.check(journal, wiki, job.page)
  jobs.confirm(journal, wiki, save, job.may_give_up(Clock.monotonic()))
}

// The clock was read at or before this time, and that was after each save so far had ended.
spec fn is_after_every_save(time: MonotonicTime) -> Bool {
  (any Clock.monotonic returned started { started <= time })
    and (after Wiki.save returned _ {
      any Clock.monotonic returned ended { ended <= time }
    })
    and (after Wiki.save failed {
      any Clock.monotonic returned ended { ended <= time }
    })
}

// The first save waits too, since an earlier run may have just made one.
fn save_pages(journal: Journal, wiki: Wiki, time_between_saves: Duration) {
  // A save waits until a full interval has passed since this began, and since every earlier save
  // ended, whether that was by a revision, a conflict, an error or no answer.
  claim before Wiki.save {
    any Clock.monotonic returned now {
      any time: MonotonicTime {
        now - time >= time_between_saves and is_after_every_save(time)
      }
    }
  }

  var last_save = Clock.monotonic()
  while pace.wait_out(last_save, time_between_saves) {
    invariant is_after_every_save(last_save)

    job = desk.next_job(:saving) else return
    next = jobs.edit_page(
      journal,
      wiki,
      job.page,
      () => last_save = Clock.monotonic(),
    ) catch Trouble(trouble) {
      recover(job, trouble)
      continue
    }

    move_on(job, next)
  }
}

fn move_on(job: Job, next: Next) {
  match next {
    :done => Desk.finish(job, Clock.monotonic())
    :needs_save => Desk.pass_on(job, Clock.monotonic())
    :unconfirmed => Desk.look_again(job, Clock.monotonic())
    :try_later => Desk.retry(job, Clock.monotonic())
  }
}

fn recover(job: Job, trouble: Trouble) {
  if tasks.is_canceled() { return }
  if trouble is :locked_out(_) { fail trouble }

  Log.line("{job.page}: will try again, since {trouble}")
  now = Clock.monotonic()
  Desk.pause(
    now + if trouble is :busy(_, pause) { max(pause, shortest_pause) } else { shortest_pause }
  )
  Desk.retry(job, now)
}
