import system { FakeDisk }

with Fs, Disk, FileInfo, FileControl = FakeDisk.new()

const file_name = "queue/wikiqueue.journal"

fn journal_with(records: [Str]) -> Journal {
  journal = Journal.create("queue")
  for record in records { _ = journal.append(record) }
  journal
}

fn Journal.records(self, from: Size = 0) -> Text {
  var records = List<Text>()
  @read(from, (record, _) => records.push(record.utf8_lossy()))
  records.join(",")
}

test "records are read back in order, from any record on" {
  long = "x".repeat(200_000)
  journal = journal_with(["a b"])
  position = journal.append(long)
  _ = journal.append("c")
  expect journal.records() == "a b,{long},c" and journal.records(position) == "c"
}

test "what a crash left is skipped, and then written over" {
  journal = journal_with(["a"])
  whole = io.read(file_name)
  io.save(file_name, concat([whole, each("1234", "12345678 b\n", "12345678 \0\n\0\0\n\0")]))
  expect journal.records() == "a"
  _ = journal.append("c")
  expect journal.records() == "a,c"
}

test "damage before the last record isn't skipped" {
  journal = journal_with(["first", "second", "third"])
  io.save(file_name, io.read(file_name).replace("second", "secund"))
  expect journal.records() fails Damaged { at: 15 }
}

test "a journal whose line endings were converted isn't cut away" {
  journal = journal_with(["a", "b"])
  io.save(file_name, io.read(file_name).replace("\n", "\r\n"))
  expect journal.append("c") fails Damaged { .. }
}

test "a journal that has shrunk is damaged" {
  expect journal_with(["a"]).records(100) fails Damaged { .. }
}
