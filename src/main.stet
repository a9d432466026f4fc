// wikiqueue: combines many bots' requested changes into one edit for each wiki page.
import cli
import io
import ./journal { Journal }
import ./ledger
import ./reports
import ./requests { Request }

// Combines bots' requested changes into one edit for each wiki page.
type Command =
  | submit(folder: cli.File)  // queue the requests on standard input
  | report(folder: cli.File)  // print what became of each request

Command is cli.Cli

// Queues requests as they arrive, so a bot can keep the pipe open. Returns 1 if any was malformed.
fn submit(folder: Path) -> u8 {
  journal = Journal.create(folder)
  var input = io.stdin(), batch = List<Request>(), receipts = "", line_number = 0, exit_code: u8 = 0
  while input.read_line() is some(line) {
    line_number += 1
    if not line.trim().is_empty() {
      {
        request = requests.parse(line)
        receipts.add("{reports.waiting_line(request)}\n")
        batch.push(request)
      } catch e {
        receipts.add("{reports.malformed_line(line_number, e.reason)}\n")
        exit_code = 1
      }
    }

    // The lines that have already come share one write to the disk.
    if input.buffered().has('\n') { continue }
    if not batch.is_empty() {
      _ = ledger.record(journal, :submitted(replace(edit batch, [])))
    }

    io.write_stdout(replace(edit receipts, ""))
  }

  exit_code
}

fn report(folder: Path) -> u8 {
  state = ledger.load(Journal.in_folder(folder))
  for _, waiting in state.waiting {
    for request in waiting { Console.print(reports.waiting_line(request)) }
  }

  0
}

fn main() -> u8 {
  command = cli.read<Command>("wikiqueue") catch e { return cli.report(e) }
  match command {
    :submit(folder) => submit(folder.path())
    :report(folder) => report(folder.path())
  } catch e {
    io.report(3, "wikiqueue: {e}")
  }
}
