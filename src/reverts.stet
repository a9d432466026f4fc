// Finds the queue's changes that people have reverted. It compares texts, and doesn't trust edit
// summaries or tags, so a revert that's typed by hand counts too.
import ./changes { Change }
import ./clearings { Cleared }
import ./outline { Outline }
import ./places { Subject }
import ./row_edits
import ./shuffles
import ./spans { Span }
import ./wiki { Revision }

// If a person takes out a parameter that a change with no aim had set, that `only_bars_adding`. So
// it makes no difference to a queue that never adds.
pub data Revert { change: Change, revision: Int, user: Text?, only_bars_adding: Bool = false }

pub fn Revert.bars_outright(self, change: Change) -> Bool {
  not @only_bars_adding and @change.has_same_result(change)
}

// Says whether a change would write the reverted value in a call that the revert holds for. `start`
// is the page before the edit's earlier changes, which can't free a call.
pub fn Revert.is_repeated_by(
  self,
  change: Change,
  pending: Set<Span>,
  start: Outline,
  page: Outline,
) -> Bool {
  change.repeats(pending, @change, start, page)
    and (not @only_bars_adding or change.pending(page).any(place => place.is_gap()))
}

// What the queue remembers of a page that it has edited.
pub type Watch {
  pub readonly reverts: List<Revert> = [],
  // The history has been searched up to this revision.
  pub readonly reviewed: Int = 0,
  // The changes that aren't known to be reverted. Only revisions after the one given can revert
  // each.
  made: Map<Change, Int> = Map(),
  // The queue's own revisions since `reviewed`.
  own: Set<Int> = Set(),
  // The changes with `add` in its saves, including those whose values were superseded.
  additions: Set<Change> = Set(),
}
  // A revert is never forgotten.
  claim every method {
    every revert in (old self).reverts { @reverts.has(revert) }
  }

  // A change is watched, from the same revision on, until it's found to be reverted.
  claim every method {
    every change, since in (old self).made { @made.get(change) == since or @has_revert_of(change) }
  }

pub fn Watch.new() -> Watch { Watch {} }

spec fn Watch.has_revert_of(self, change: Change) -> Bool {
  any revert in @reverts { revert.change == change and not revert.only_bars_adding }
}

// The change is being watched for a revert, or else one has been found.
pub spec fn Watch.knows(self, change: Change) -> Bool {
  @made.has(change) or @has_revert_of(change)
}

// `base` has to have been reviewed. `revision` is none for a save that was never found. Its changes
// are watched all the same, in case it arrives after all.
pub fn Watch.note_save(edit self, changes: [Change], base: Int, revision: Int?) {
  // Each change is watched from this save on, unless it was already.
  claim every change in changes {
    @made.get(change) == ((old @made).get(change) else revision else base)
  }

  // The next search goes back to the save's base, and only passes over the save itself.
  claim @reviewed == base
  claim every id in @own { (old @own).has(id) or revision == id }

  @reviewed = base
  for at, change in changes {
    invariant every other: Change {
      @made.get(other)
        == if changes[..at].has(other) {
          some((old @made).get(other) else revision else base)
        } else {
          (old @made).get(other)
        }
    }

    _ = @made.get_or_insert(change, revision else base)
  }

  if revision is some(id) { @own.add(id) }
}

pub fn Watch.note_review(edit self, latest: Int, found: [Revert]) {
  claim every revert in found { @reverts.has(revert) }

  @reviewed = latest
  @own.clear()
  @reverts.extend(found)
  for revert in found {
    if not revert.only_bars_adding { @made.swap_remove(revert.change) }
  }
}

pub fn Watch.note_additions(edit self, changes: [Change]) {
  @additions.extend(changes.filter(change => change.adds()))
}

// Returns the reverts that bar an edit of these changes. Where another value is added, the one that
// was taken out could be set over it, so that's barred too.
pub fn Watch.reverts_for(self, changes: [Change]) -> List<Revert> {
  // It has every recorded revert, and none bars less than it was recorded to.
  claim result.size == @reverts.size and every i, revert in @reverts {
    result[i] == revert or result[i] == Revert { ..revert, only_bars_adding: false }
  }

  additions = @additions.keys() + changes.filter(change => change.adds())
  @reverts.map(revert => {
    taken_out = revert.change
    only_bars_adding = revert.only_bars_adding
      and not additions.any(other => other.to == taken_out.to and other.text != taken_out.text)
    Revert { ..revert, only_bars_adding }
  })
}

pub fn Watch.needs_review(self, latest: Int) -> Bool {
  // A search is only skipped if nothing is watched, or if there's been no edit since the last one.
  claim result or @made.is_empty() or latest == @reviewed

  not @made.is_empty() and (latest != @reviewed or not @own.is_empty())
}

// Returns the parameters that the queue has set in just some calls. It may have left several values
// in each, which a rollback can put back in other rows, as many of each as there were.
fn Watch.aimed_at(self) -> Set<Subject> {
  var subjects = Set<Subject>()
  for change, _ in @made {
    if change.aim is not none { subjects.add(change.to) }
  }

  for revert in @reverts {
    if revert.change.aim is not none { subjects.add(revert.change.to) }
  }

  subjects
}

// Returns the changes that one revision reverts. `before` is none if the earlier text is unknown.
fn Watch.reverted_by(
  self,
  revision: Int,
  before: Outline?,
  after: Outline,
  cleared: Set<Span>,
) -> List<Change> {
  // A change is reverted by a later edit that brings back what it would replace.
  claim every change, since in @made {
    if since < revision and brings_back(change, before, after, cleared) { result.has(change) }
  }

  // That also reverts each change whose result it takes away.
  claim if before is some(page) {
    every trigger, trigger_since in @made {
      if trigger_since < revision and brings_back(trigger, before, after, cleared) {
        every change, since in @made {
          if since < revision and change.results(after).size < change.results(page).size {
            result.has(change)
          }
        }
      }
    }
  }

  // Nothing is reverted by an edit that came first, or that leaves no change to be made again.
  claim every change in result { @made.get(change) is some(since) and since < revision }
  claim result.is_empty()
    or (any change, _ in @made { change.applies_to(after) })
    or (any revert in @reverts { revert.change.applies_to(after) })

  earlier = @made.filter_map((change, since) => if since < revision { copy change } else { none })

  // This spares the prover a long search.
  prove every change, since in @made {
    if since < revision { earlier.has(change) }
  }

  // A change that's already reverted can still show that this edit is a rollback.
  all = earlier + @reverts.map(revert => revert.change)
  shuffled = if before is some(page) {
    shuffles.shuffled_titles(all, page, after, cleared)
  } else {
    Set()
  }

  if shuffled.is_empty() and not all.any(change => brings_back(change, before, after, cleared)) {
    return []
  }

  // Rolling back A to B to C brings back no B, so the second rename shows only by what's gone.
  earlier.filter(
    change => brings_back(change, before, after, cleared)
      or shuffled.has(change.from)
      or (before is some(page) and change.results(after).size < change.results(page).size)
  )
}

// Returns the changes that one revision undoes, where doubt keeps that from showing by itself.
fn Watch.undone_amid_doubt(
  self,
  revision: Int,
  before: Outline,
  after: Outline,
  cleared: Cleared,
) -> List<Change> {
  if after.doubt.places == 0 and cleared.places.is_empty() { return [] }
  earlier = @made.filter_map((change, since) => if since < revision { copy change } else { none })
  unclear =
    earlier.filter(change => not cleared.places.is_empty() or change.left_in_doubt(after) > 0)

  // Clearing up a place won't be a revert, so undoing a change there has to be.
  in_doubt = undone(
    unclear.filter(change => needing(change, after) > needing(change, before)),
    earlier,
    change => having(change, after) < having(change, before),
  )

  // Undoing a change and deleting a doubtful place can look just like the reverse.
  disguised = undone(
    unclear.filter(change => brings_back(change, before, after, Set())),
    earlier,
    change => change.results(after).size < change.results(before).size
      or (having(change, after) < having(change, before)
        and change.results(before).any(place => cleared.rewrote(place.span))),
  )

  shuffled = shuffles.shuffled_in_doubt(earlier, before, after)
  in_doubt + disguised + earlier.filter(change => shuffled.has(change.from))
}

// A change that's needed in more places is undone if it has also lost a result, or a rename that
// it's joined to has. Then so is each one that lost any, as in a rollback.
fn undone(needed: [Change], made: [Change], has_lost: fn(Change) -> Bool) -> List<Change> {
  if needed.is_empty() { return [] }
  lost = made.filter(has_lost)
  titles = shuffles.joined_titles(lost, made)
  found = needed.filter(change => has_lost(change) or titles.has(change.to))
  if found.is_empty() { [] } else { found + lost }
}

// These two count the places that have a change's result, and those that need it, sure or not.
fn having(change: Change, page: Outline) -> Int { change.results(page, :sure_or_not).size }
fn needing(change: Change, page: Outline) -> Int { change.pending(page, :sure_or_not).size }

// Says whether an edit adds anything that the change would replace, apart from the places that it
// only `cleared` of doubt.
fn brings_back(change: Change, before: Outline?, after: Outline, cleared: Set<Span>) -> Bool {
  // It does if some spelling of the old title, or some other value, is there more often than
  // before.
  claim if to_replace(change, after, cleared) returns now
      and to_replace(change, before, Set()) returns had {
    result == any text in now { now.count_of(text) > had.count_of(text) }
  }

  // So it does whenever the edit leaves the change to be made in another place, and it wasn't
  // needed before. It never does if only the cleared places need it.
  claim if is_needed_beyond(change, after, cleared)
      and not (before is some(page) and change.applies_to(page)) {
    result
  }

  claim if result {
    change.applies_to(after) and is_needed_beyond(change, after, cleared)
  }

  has_more_of_any(to_replace(change, after, cleared), to_replace(change, before, Set()))
}

spec fn is_needed_beyond(change: Change, page: Outline, except: Set<Span>) -> Bool {
  any place in change.pending(page) { not except.has(place.span) }
}

fn to_replace(change: Change, page: Outline?, except: Set<Span>) -> List<Text> {
  claim result.is_empty()
    == not (page is some(known)
      and any place in change.pending(known) { not except.has(place.span) })

  known = page else return []
  change.pending(known)
    .filter(place => not except.has(place.span))
    .map(place => copy place.span.of(known.text))
}

fn has_more_of_any(now: [Text], before: [Text]) -> Bool {
  claim result == any text in now { now.count_of(text) > before.count_of(text) }

  var unmatched = Map<Text, Int>()
  for at, text in before {
    invariant every other: Text {
      (unmatched.get(other) else 0) == before[..at].count_of(other)
    }

    unmatched.increment(text)
  }

  for at, text in now {
    invariant every other: Text {
      (unmatched.get(other) else 0) == before.count_of(other) - now[..at].count_of(other)
        and (unmatched.get(other) else 0) >= 0
    }

    edit count = unmatched.get(text) else return true
    if count == 0 { return true }
    count -= 1
  }

  false
}

data Version { id: Int, user: Text?, page: Outline? }

// A search of a page's history, from its latest revision back to the last one that was reviewed.
pub type Review {
  watch: read Watch,
  pub readonly latest: Int? = none,
  newer: Version? = none,
  unseen: Set<Int>,
  found: Map<Change, Revert> = Map(),
  taken_out: Map<Change, Revert> = Map(),
}
  claim every change, revert in @found { revert.change == change and not revert.only_bars_adding }

pub fn Review.new(watch: Watch) -> Review {
  Review { watch, unseen: watch.own.union(Set.of([watch.reviewed])) }
}

pub fn Review.add_older(edit self, take revision: Revision) {
  // Each edit is compared with the revision before it, unless it's the queue's own or is hidden.
  claim @newer is some(this)
    and this.id == (old revision).id
    and identical(this.page, (old revision).text.map(text => Outline.of(text)))
  claim if (old @newer) is some(newer)
      and newer.page is some(after)
      and not @watch.own.has(newer.id)
      and @newer is some(older) {
    every change, since in @watch.made {
      if since < newer.id
          and brings_back(change, older.page, after, Cleared.by_edit(older.page, after).places) {
        @found.has(change)
      }
    }
  }

  // A revert counts even if a later edit took it back.
  claim every change, _ in old @found { @found.has(change) }

  Revision { id, user, text, .. } = take revision
  older = Version { id, user, page: text.map(visible => Outline.of(visible)) }
  if @latest is none { @latest = id }
  @unseen.swap_remove(id)
  if @newer.take() is some(newer) and (older.page is none or not @watch.own.has(newer.id)) {
    @compare(older.page, newer)
  }

  @newer = older
}

// If revisions have been deleted, any change that's needed again is taken to have been reverted.
pub fn Review.finish(take self, current_text: Str) -> List<Revert> {
  claim every change, _ in (old self).found {
    any revert in result { revert.change == change and not revert.only_bars_adding }
  }

  if not @unseen.is_empty() and @latest is some(id) {
    current = Outline.of(current_text)
    for change, _ in @watch.made {
      invariant every known, _ in (old self).found { @found.has(known) }

      if brings_back(change, none, current, Set()) {
        _ = @found.get_or_insert(change, Revert { change, revision: id, user: none })
      } else if row_edits.takes_out(change, none, current) {
        _ = @taken_out.get_or_insert(change, removal_of(change, id, none))
      }
    }
  }

  @found.values() + @taken_out.filter((change, _) => not @found.has(change)).values()
}

fn Review.compare(edit self, before: Outline?, newer: Version) {
  claim every change, _ in old @found { @found.has(change) }
  claim if newer.page is some(after) {
    every change, since in @watch.made {
      if since < newer.id
          and brings_back(change, before, after, Cleared.by_edit(before, after).places) {
        @found.has(change)
      }
    }
  }

  after = newer.page else return
  cleared = Cleared.by_edit(before, after)
  var reverted = @watch.reverted_by(newer.id, before, after, cleared.places)
  if before is some(page) {
    reverted.append(@watch.undone_amid_doubt(newer.id, page, after, cleared))
  }

  for change in reverted {
    @found[change] = Revert { change, revision: newer.id, user: newer.user }
  }

  @compare_rows(before, after, cleared, newer)
}

fn Review.compare_rows(
  edit self,
  before: Outline?,
  after: Outline,
  cleared: Cleared,
  newer: Version,
) {
  claim every change, _ in old @found { @found.has(change) }

  // A parameter that's taken out bars at least adding each value that was set before.
  claim every change, since in @watch.made {
    if since < newer.id and row_edits.takes_out(change, before, after) {
      @found.has(change) or @taken_out.has(change)
    }
  }

  aimed_at = @watch.aimed_at()
  for change, since in @watch.made {
    if since >= newer.id { continue }
    if aimed_at.has(change.to)
        and before is some(page)
        and row_edits.replaces(change, page, after, cleared.places) {
      @found[change] = Revert { change, revision: newer.id, user: newer.user }
    } else if row_edits.takes_out(change, before, after) {
      @taken_out[change] = removal_of(change, newer.id, newer.user)
    }
  }
}

fn removal_of(change: Change, revision: Int, user: Text?) -> Revert {
  Revert { change, revision, user, only_bars_adding: change.aim is none }
}
