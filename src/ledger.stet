// All that the queue knows, which is what the events in its journal add up to.
import json { Json }
import ./changes { Change }
import ./disputes { Disputes, PageKey, Step }
import ./journal { Damaged, Journal }
import ./reports { Report }
import ./requests { Request, Rule }
import ./reverts { Revert }
import ./verdicts { Verdict }
import ./watches { Watch }

pub type Event =
  | submitted(List<Request>)
  // These requests ended with no edit.
  | settled(Batch)
  // This comes before a save is sent. One of the next three says how it ended, unless it's stale.
  | saving(Save)
  | saved(page: Text, revision: Int)
  | not_saved(page: Text)
  // The save got no answer, and never showed up in the page's history.
  | given_up(page: Text)
  // The page's history has been searched up to this revision.
  | reviewed(page_id: Int, latest: Int, found: List<Revert>)
  | resumed(Rule)
  // This ends the rule's waiting requests, apart from those in a save that may have been sent.
  | withdrawn(Rule)

pub Event is Json { is_saved = true }

// The verdicts on a page's oldest requests, in order. `withdrawals` is the page's count from when
// those were read. The other fields come with a plan, and older journals lack some.
pub data Batch {
  page: Text,
  withdrawals: Int = 0,
  verdicts: List<Verdict>,
  steps: List<Step> = [],
  left: List<Size> = [],
  page_id: Int? = none,
  stand_ins: List<Change> = [],
}

fn Batch.page_key(self) -> PageKey {
  if @page_id is some(id) { :id(id) } else { :title(@page) }
}

// `mark` is in the edit's summary, so the edit can be found if the wiki's answer is lost.
pub data Save { batch: Batch, page_id: Int, base_revision: Int, mark: Text }

// An event that can't follow the ones before it.
pub data Inconsistent {}

// `number` counts up in the order that requests came, over all pages.
pub data Queued { number: Int, request: Request }

// `waiting` has each page's requests in the order that they came, and no page that has none.
// Requests that have ended are only in the journal.
pub type Ledger {
  pub readonly waiting: Map<Text, List<Queued>> = Map(),
  next_number: Int = 0,
  // How many withdrawals have taken requests from each page.
  withdrawals: Map<Text, Int> = Map(),
  pub readonly unconfirmed: Map<Text, Save> = Map(),
  // These go by page id, so they follow a page that's moved.
  pub readonly watches: Map<Int, Watch> = Map(),
  pub readonly disputes: Disputes = Disputes.new(),
}

pub fn Ledger.new() -> Ledger { Ledger {} }

pub fn Ledger.withdrawals_from(self, page: Str) -> Int { @withdrawals.get(page) else 0 }

// A withdrawal can get into the journal while the worker is judging a page's requests. Then the
// verdicts are for a line that's gone, so they count for nothing, and their save mustn't be sent.
fn Ledger.is_stale(self, batch: Batch) -> Bool {
  batch.withdrawals != @withdrawals_from(batch.page)
}

// Returns the reports of the requests that the event ends.
pub fn Ledger.apply(edit self, take event: Event) -> List<Report> {
  // No event makes the queue forget a revert.
  claim every page_id, watch in old @watches {
    @watches.get(page_id) is some(now) and every revert in watch.reverts { now.reverts.has(revert) }
  }

  // Nor does any make it stop watching a change, unless that's been found to be reverted.
  claim every page_id, watch in old @watches {
    @watches.get(page_id) is some(now) and every change: Change {
      if watch.knows(change) { now.knows(change) }
    }
  }

  // Every change that a save made is watched, even if the save was never found.
  claim if succeeds and (old event) is :saved(page, _) | :given_up(page) {
    (old @unconfirmed).get(page) is some(save)
      and @is_watching(save, (old self).line_for(save.batch.page))
  }

  // Every revert that a review found is recorded.
  claim if succeeds and (old event) is :reviewed(page_id, _, found) {
    @watches.get(page_id) is some(watch) and every revert in found { watch.reverts.has(revert) }
  }

  // No event ends a rule's suspension but an operator's resuming that rule.
  claim every rule, _ in (old @disputes).suspended {
    @disputes.suspended.has(rule) == not ((old event) is :resumed(resumed) and resumed == rule)
  }

  // A withdrawal takes just that rule's requests, and leaves suspensions and reverts as they were.
  claim if succeeds and (old event) is :withdrawn(rule) {
    (every page: Text { @has_withdrawn(old self, page, rule) })
      and identical(@unconfirmed, old @unconfirmed)
      and identical(@disputes, old @disputes)
      and identical(@watches, old @watches)
  }

  // A batch from before a withdrawal on its page ends no request, and starts no save.
  claim if ((old event) is :settled(batch) and (old self).is_stale(batch))
      or ((old event) is :saving(save) and (old self).is_stale(save.batch)) {
    succeeds and result.is_empty() and identical(self, old self)
  }

  match take event {
    :submitted(requests) => for request in take requests {
      @waiting.get_or_insert(request.page, []).push(Queued { number: @next_number, request })
      @next_number += 1
    }
    :settled(batch) => if not @is_stale(batch) { return @settle(batch, none) }
    :saving(save) => if not @is_stale(save.batch) { @unconfirmed[save.batch.page] = save }
    :saved(page, revision) => {
      save = @end_save(page)
      @watch_changes(save, revision)
      return @settle(save.batch, revision)
    }
    :not_saved(page) => _ = @end_save(page)
    :given_up(page) => @watch_changes(@end_save(page), none)
    :reviewed(page_id, latest, found) => {
      edit watch = @watches.get(page_id) else fail Inconsistent {}
      watch.note_review(latest, found)
    }
    :resumed(rule) => @disputes.resume(rule)
    :withdrawn(rule) => return @withdraw(rule)
  }

  []
}

fn Ledger.end_save(edit self, page: Str) -> Save {
  @unconfirmed.swap_remove(page) else fail Inconsistent {}
}

// `requests` are those that were waiting for the save's page.
spec fn Ledger.is_watching(self, save: Save, requests: [Request]) -> Bool {
  @watches.get(save.page_id) is some(watch)
    and (every change in save.batch.stand_ins { watch.knows(change) })
    and every i, verdict in save.batch.verdicts {
      if verdict is :applied {
        requests.get(i) is some(request) and watch.knows(request.change)
      }
    }
}

fn Ledger.watch_changes(edit self, save: Save, revision: Int?) {
  applied = @reports_for(save.batch, revision).filter(report => report.verdict is :applied)
  edit watch = @watches.get_or_insert(save.page_id, Watch.new())
  changes = applied.map(report => report.request.change) + save.batch.stand_ins
  watch.note_save(changes, save.base_revision, revision)
  watch.note_additions(save.batch.steps.map(step => step.move.change))
}

// Returns the requests that are waiting for a page.
pub spec fn Ledger.line_for(self, page: Str) -> [Request] {
  @queued_for(page).map(queued => queued.request)
}

spec fn Ledger.queued_for(self, page: Str) -> [Queued] { @waiting.get(page) else [] }

fn Ledger.settle(edit self, batch: Batch, revision: Int?) -> List<Report> {
  // A request stops waiting just when it's reported, with its own verdict.
  claim if succeeds { result.map(report => report.verdict) == batch.verdicts }
  claim if succeeds {
    (old self).line_for(batch.page) == result.map(report => report.request) + @line_for(batch.page)
  }

  claim every page: Text {
    if page != batch.page { @line_for(page) == (old self).line_for(page) }
  }

  // Each of the batch's steps counts toward a dispute, once.
  claim if succeeds {
    Disputes.record.calls.size == batch.steps.size
      and every step in batch.steps { Disputes.record(_, batch.page_key(), step) called }
  }

  reports = @reports_for(batch, revision)
  if batch.page_id is some(id) { @disputes.identify(batch.page, id) }
  for step in batch.steps { @disputes.record(batch.page_key(), step) }

  edit requests = @waiting.get(batch.page) else fail Inconsistent {}
  requests.remove_range(0, reports.size)
  if requests.is_empty() { @waiting.swap_remove(batch.page) }
  reports
}

fn Ledger.reports_for(self, batch: Batch, revision: Int?) -> List<Report> {
  requests = @waiting.get(batch.page) else fail Inconsistent {}
  if batch.verdicts.size > requests.size { fail Inconsistent {} }
  if not batch.left.is_empty() and batch.left.size != batch.verdicts.size { fail Inconsistent {} }
  List.filled_by(batch.verdicts.size, i => {
    verdict = batch.verdicts[i]
    Report {
      request: requests[i].request,
      verdict,
      revision: if verdict is :applied { revision } else { none },
      left: if verdict is :applied and not batch.left.is_empty() { batch.left[i] } else { 0 },
    }
  })
}

// Counts a page's oldest requests that are in a save whose fate isn't known. The wiki may have made
// their changes already, so only that fate can say how they end.
fn Ledger.in_save(self, page: Str) -> Size {
  if @unconfirmed.get(page) is some(save) { save.batch.verdicts.size } else { 0 }
}

fn Ledger.can_withdraw(self, rule: Rule) -> Bool {
  @waiting.any((page, line) => {
    line.find_last_where(queued => queued.request.rule == rule) is some(at) and at >= @in_save(page)
  })
}

fn Ledger.count_waiting(self, rule: Rule) -> Int {
  @waiting.map((_, line) => line.count(queued => queued.request.rule == rule)).sum()
}

// The page has kept the requests that are in a save, and then those of the other rules, in order.
// If it lost any, its count of withdrawals has gone up, which makes the earlier batches stale.
spec fn Ledger.has_withdrawn(self, before: Ledger, page: Str, rule: Rule) -> Bool {
  had = before.queued_for(page)
  sent = min(before.in_save(page), had.size)
  @queued_for(page) == had[..sent] + had[sent..].filter(queued => queued.request.rule != rule)
    and @withdrawals_from(page)
      == before.withdrawals_from(page) + if @queued_for(page).size < had.size { 1 } else { 0 }
}

// The rule's requests for a page that aren't in a save.
spec fn Ledger.unsent(self, page: Str, rule: Rule) -> [Queued] {
  line = @queued_for(page)
  line[min(@in_save(page), line.size)..].filter(queued => queued.request.rule == rule)
}

spec fn Ledger.agrees_on(self, other: Ledger, page: Str) -> Bool {
  @queued_for(page) == other.queued_for(page)
    and @withdrawals_from(page) == other.withdrawals_from(page)
}

fn Ledger.withdraw(edit self, rule: Rule) -> List<Report> {
  claim if succeeds {
    every page: Text { @has_withdrawn(old self, page, rule) }
  }

  // It reports each request that it takes, as withdrawn, and no other.
  claim if succeeds {
    every page: Text {
      every queued in (old self).unsent(page, rule) {
        any report in result { report.request == queued.request }
      }
    }
  }

  claim if succeeds {
    every report in result {
      report.verdict is :withdrawn and any page: Text {
        any queued in (old self).unsent(page, rule) { report.request == queued.request }
      }
    }
  }

  var taken = List<Queued>()
  pages = @waiting.keys()
  for at, page in pages {
    invariant every other: Text {
      if pages[..at].has(other) {
        @has_withdrawn(old self, other, rule)
      } else {
        @agrees_on(old self, other)
      }
    }

    invariant every queued: Queued {
      taken.has(queued) == any other in pages[..at] { (old self).unsent(other, rule).has(queued) }
    }

    taken.append(@withdraw_from(page, rule))
  }

  @waiting.retain((_, line) => not line.is_empty())
  taken.sort_by_int(queued => queued.number)

  // This spares the prover a long search.
  prove every queued in taken {
    any page in pages { (old self).unsent(page, rule).has(queued) }
  }

  taken.map(queued => {
    Report { request: queued.request, verdict: :withdrawn, revision: none, left: 0 }
  })
}

fn Ledger.withdraw_from(edit self, page: Str, rule: Rule) -> List<Queued> {
  claim if succeeds {
    @has_withdrawn(old self, page, rule) and result == (old self).unsent(page, rule)
  }

  claim every other: Text { other == page or @agrees_on(old self, other) }

  in_save = @in_save(page)
  edit line = @waiting.get(page) else panic("the page has requests")
  if in_save > line.size { fail Inconsistent {} }
  taken = line[in_save..].filter(queued => queued.request.rule == rule)
  if taken.is_empty() { return [] }

  line = line[..in_save] + line[in_save..].filter(queued => queued.request.rule != rule)
  @withdrawals[page] = @withdrawals_from(page) + 1
  taken
}

// Returns the position after the event, once it's stored.
pub fn record(journal: Journal, event: Event) -> Size { journal.append(json.encode(event)) }

// Calls `handle` with each event from a position on, and with the position after it.
pub fn read_events(journal: Journal, from: Size, handle: fn(take Event, Size) fails Inconsistent) {
  journal.read(from, (record, end) => {
    handle(json.decode_saved<Event>(record), end) catch _ { fail Damaged { at: end } }
  })
}

// Reads the whole journal, and passes on the report of each request that has ended.
pub fn load(journal: Journal, on_report: fn(Report)) -> Ledger {
  var ledger = Ledger.new()
  read_events(journal, 0, (event, _) => for report in ledger.apply(event) { on_report(report) })
  ledger
}

// `in_saves` counts the rule's requests that it was too late for.
pub data Withdrawal { reports: List<Report>, in_saves: Int }

// Withdraws a rule's requests. With none to withdraw, it leaves the journal alone.
pub fn withdraw(journal: Journal, rule: Rule) -> Withdrawal {
  var ledger = Ledger.new(), position: Size = 0, reports = List<Report>()
  read_events(journal, 0, (event, end) => {
    _ = ledger.apply(event)
    position = end
  })

  // Others may add events meanwhile, so what's withdrawn depends on where this one lands.
  if ledger.can_withdraw(rule) {
    own_end = record(journal, :withdrawn(rule))
    read_events(journal, position, (event, end) => {
      if end <= own_end { reports = ledger.apply(event) }
    })
  }

  Withdrawal { reports, in_saves: ledger.count_waiting(rule) }
}
