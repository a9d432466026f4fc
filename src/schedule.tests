fn Schedule.pages_due(edit self, line: Line, now: MonotonicTime) -> Text {
  var pages = ""
  while @take_due(line, now) is some(job) { pages.add(job.page) }
  pages
}

test "pages take their turns in order, once each" {
  now = Clock.monotonic()
  var schedule = Schedule.new()
  for page in ["c", "a", "c", "d", "b"] { schedule.add(page, now + 5s) }
  expect schedule.pages_due(:checking, now) == "" and schedule.pages_due(:saving, now + 5s) == ""
  expect schedule.pages_due(:checking, now + 5s) == "cadb"
}

test "a page gets no second job until its first is finished" {
  now = Clock.monotonic()
  var schedule = Schedule.new()
  schedule.add("a", now)
  job = schedule.take_due(:checking, now) else panic("it's due")
  schedule.add("a", now)
  expect schedule.pages_due(:checking, now) == ""
  schedule.finish(job)
  schedule.add("a", now)
  expect schedule.pages_due(:checking, now) == "a"
}

test "a page with no requests leaves its line, unless a task has its job" {
  now = Clock.monotonic()
  var schedule = Schedule.new()
  for page in ["a", "b", "c", "d"] { schedule.add(page, now) }
  _held = schedule.take_due(:checking, now)
  schedule.put_back(schedule.take_due(:checking, now) else panic("it's due"), :saving, now)
  schedule.retain(page => page == "d")
  for page in ["a", "b", "c", "d"] { schedule.add(page, now + 5s) }
  expect schedule.pages_due(:checking, now) == "d" and schedule.pages_due(:saving, now) == ""
  expect schedule.pages_due(:checking, now + 5s) == "bc"
}

test "a pause holds up everything, and a shorter one doesn't end it" {
  now = Clock.monotonic()
  var schedule = Schedule.new()
  schedule.add("a", now)
  schedule.pause(now + 1m)
  schedule.pause(now + 1s)
  expect schedule.next_due(:checking) == now + 1m
}

test "a page that keeps failing waits longer" {
  now = Clock.monotonic()
  var schedule = Schedule.new()
  schedule.retry(Job { page: "a", failures: 9 }, now)
  schedule.retry(Job { page: "b" }, now)
  expect schedule.pages_due(:checking, now + 9m) == "b"
}
