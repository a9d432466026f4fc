// The queue's only saved data: a file that every command adds records to, and that's never
// rewritten. Each line is a checksum, a space and one record.
import crc
import io

pub type Journal { path: Path }

// Carrying on without a record could lose a request, or forget a revert.
pub data Damaged { at: Size }

pub Damaged is Shown {
  fn text(self) -> LogLine { "the journal is damaged at byte {@at}" }
}

pub fn Journal.in_folder(folder: Path) -> Journal { Journal { path: "{folder}/wikiqueue.journal" } }

// Makes the folder and an empty journal, unless they exist.
pub fn Journal.create(folder: Path) -> Journal {
  journal = Journal.in_folder(folder)
  io.make_folders(folder)
  _ = io.open_to_write(journal.path)
  journal
}

// Adds a record, and returns the position after it once it's safe from a power cut. Other commands
// and tasks wait for their turns.
pub fn Journal.append(self, record: Str) -> Size {
  require not record.has('\n')

  var turn = io.open_appender(@path)
  turn.cut_to(end_of_records(turn.file))
  turn.add("{checksum(record.bytes)} {record}\n")
  turn.sync()
  turn.size
}

// Calls `handle` with each record from a position on, and with the position after that record. The
// lock is only held to find the end, so a long read holds up no writer.
pub fn Journal.read<E>(self, from: Size, handle: fn([u8], Size) fails E | Damaged | io.Error) {
  file = io.open(@path)
  file.lock(shared: true)
  end = end_of_records(file)
  file.unlock()
  if end < from { fail Damaged { at: end } }
  if end == from { return }

  // A writer that was killed may not have synced its record, and a power cut mustn't take back
  // what we've acted on.
  io.sync(@path)

  var line = List<u8>(), position = from
  file.read_with(at: from, max_bytes: end - from, piece => {
    var rest = piece
    while rest.find('\n') is some(last) {
      line.extend(rest[..=last])
      rest = rest[last + 1..]
      record = record_in(line) else fail Damaged { at: position }
      position += line.size
      handle(record, position)
      line.clear()
    }

    line.extend(rest)
  })
}

fn checksum(record: [u8]) -> Text { crc.crc32c(0, record).hex(8) }

fn record_in(line: [u8]) -> [u8]? {
  (sum, rest) = (try line.strip_suffix("\n")).cut(' ')
  record = try rest
  if sum == checksum(record).bytes { record } else { none }
}

// Returns the end of the last whole record. A crash can leave part of one more, perhaps mixed with
// junk. It can't leave two, since each is synced before the next is added.
fn end_of_records(file: io.File) -> Size {
  var end = file.size(), has_torn_record = false
  while end > 0 {
    line = line_ending_at(file, end)
    if record_in(line) is not none { break }
    end -= line.size
    if line.get(8) == ' ' and line[..8].parse_digits(16) is not none {
      if has_torn_record { fail Damaged { at: end } }
      has_torn_record = true
    }
  }

  end
}

fn line_ending_at(file: io.File, end: Size) -> List<u8> {
  require end > 0

  var window = 4096
  loop {
    size = min(window, end)
    bytes = file.read_exact(end - size, size) else fail file.error(:changed)
    if bytes[..size - 1].find_last('\n') is some(before) { return copy bytes[before + 1..] }
    if size == end { return bytes }
    window *= 4
  }
}
