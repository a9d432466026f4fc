// wikiqueue: combines many bots' requested changes into one edit for each wiki page.
import cli
import io
import sockets
import tasks
import ./jobs
import ./journal { Journal }
import ./ledger
import ./pace { Rate }
import ./reports
import ./requests { Request, Rule }
import ./wiki
import ./worker

// So the claims on edit_page cover every save.
claim never uses wiki.Wiki.save except [jobs.edit_page]
claim never uses jobs.edit_page except [worker.run]

// Only the resume command records that a rule is resumed, and only the rule that it was given.
claim never uses Journal.append except [ledger.record]

claim before ledger.record(_, event) {
  if event is :resumed(rule) {
    any cli.read<Command> returned command {
      command is :resume(_, bot, name) and bot == rule.bot and name == rule.name
    }
  }
}

// The same goes for the withdraw command, and a rule's withdrawal.
claim before ledger.record(_, event) {
  if event is :withdrawn(rule) {
    any cli.read<Command> returned command {
      command is :withdraw(_, bot, name) and bot == rule.bot and name == rule.name
    }
  }
}

// Combines bots' requested changes into one edit for each wiki page.
type Command =
  | submit(folder: cli.File)  // queue the requests on standard input
  | run(folder: cli.File, Run)  // edit the wiki at WIKI_URL, with the token in WIKI_TOKEN
  | report(folder: cli.File)  // print what became of each request
  | suspended(folder: cli.File)  // list the rules that are suspended
  | resume(folder: cli.File, bot: Text, rule: Text)  // end a rule's suspension
  | withdraw(folder: cli.File, bot: Text, rule: Text)  // refuse a rule's waiting requests

data Run {
  saves_per_minute: Rate = 4,  // the most that the wiki allows
  gather: Delay = 10s,         // how long a request waits for others on its page
  until_idle: Bool,            // exit once no request is waiting
}

type Delay = Duration where it >= 0s

Command is cli.Cli
Run is cli.Cli { gather as "--gather DURATION" }

// Queues requests as they arrive, so a bot can keep the pipe open. Returns 1 if any was malformed.
fn submit(folder: Path) -> u8 {
  journal = Journal.create(folder)
  var input = io.stdin(), batch = List<Request>(), receipts = "", line_number = 0, exit_code: u8 = 0
  while input.read_line() is some(line) {
    line_number += 1
    if not line.trim().is_empty() {
      {
        request = requests.parse(line)
        receipts.add("{reports.waiting_line(request)}\n")
        batch.push(request)
      } catch e {
        receipts.add("{reports.malformed_line(line_number, e.reason)}\n")
        exit_code = 1
      }
    }

    // The lines that have already come share one write to the disk.
    if input.buffered().has('\n') { continue }
    if not batch.is_empty() {
      _ = ledger.record(journal, :submitted(replace(edit batch, [])))
    }

    io.write_stdout(replace(edit receipts, ""))
  }

  exit_code
}

// This is long enough for a save that's under way to end and be recorded.
const grace = 1m

fn run(folder: Path, flags: Run) -> u8 {
  // The worker gets the pace that was asked for, and only starts once it has locked out any other.
  claim before worker.run(_, _, options) {
    options.time_between_saves == pace.interval(flags.saves_per_minute) and io.lock returned _
  }

  site = wiki.from_settings() catch e { return io.report(2, "wikiqueue: {e}") }
  journal = Journal.create(folder)

  // The system releases the lock however this process ends, so it's never left stale.
  _lock = io.lock("{folder}/", 0s) catch io.Error { reason: :busy, .. } {
    return io.report(3, "wikiqueue: another worker is using {folder.display()}")
  }

  Run { saves_per_minute, gather, until_idle } = flags
  options = worker.Options {
    time_between_saves: pace.interval(saves_per_minute),
    gather,
    until_idle,
  }

  (_, received) = sockets.until_signal([:int, :term, :hup], grace, () => {
    worker.run(journal, site, options) catch e {
      // A signal also makes file calls fail, which isn't worth reporting.
      if not tasks.is_canceled() { fail e }
    }
  })

  if received is some(signal) { Signals.exit_with_signal(signal) }
  0
}

fn report(folder: Path) -> u8 {
  io.with_stdout(add => {
    // If one of these lines is lost, with_stdout fails at the end.
    state = ledger.load(Journal.in_folder(folder), ended => add("{ended.line()}\n") catch _ {})
    for _, waiting in state.waiting {
      for queued in waiting { add("{reports.waiting_line(queued.request)}\n") }
    }
  })

  0
}

fn list_suspended(folder: Path) -> u8 {
  state = ledger.load(Journal.in_folder(folder), _ => {})
  io.with_stdout(
    add => for rule, rival in state.disputes.suspended {
      add("{reports.suspension_line(rule, rival)}\n")
    }
  )

  0
}

fn resume(folder: Path, rule: Rule) -> u8 {
  journal = Journal.in_folder(folder)
  if not ledger.load(journal, _ => {}).disputes.suspended.has(rule) {
    return io.report(1, "wikiqueue: {rule.describe()} isn't suspended")
  }

  _ = ledger.record(journal, :resumed(rule))
  0
}

fn withdraw(folder: Path, rule: Rule) -> u8 {
  ledger.Withdrawal { reports: ended, in_saves } = ledger.withdraw(Journal.in_folder(folder), rule)
  io.with_stdout(add => for withdrawn in ended { add("{withdrawn.line()}\n") })
  if in_saves > 0 {
    Log.line(
      "wikiqueue: too late for {in_saves} of this rule's requests, whose saves may have been sent. Run this again in case a save fails"
    )
  }

  if ended.is_empty() { io.report(1, "wikiqueue: no requests to withdraw") } else { 0 }
}

fn main() -> u8 {
  command = cli.read<Command>("wikiqueue") catch e { return cli.report(e) }
  match command {
    :submit(folder) => submit(folder.path())
    :run(folder, flags) => run(folder.path(), flags)
    :report(folder) => report(folder.path())
    :suspended(folder) => list_suspended(folder.path())
    :resume(folder, bot, name) => resume(folder.path(), Rule { bot, name })
    :withdraw(folder, bot, name) => withdraw(folder.path(), Rule { bot, name })
  } catch e {
    io.report(3, "wikiqueue: {e}")
  }
}
