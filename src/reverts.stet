// Finds the queue's changes that people have reverted. It compares texts, and doesn't trust edit
// summaries or tags, so a revert that's typed by hand counts too.
import ./changes { Change }
import ./clearings { Cleared }
import ./outline { Outline }
import ./places { Certainty, Subject }
import ./row_edits
import ./shuffles
import ./spans { Span }
import ./wiki { Revision }

// If a person takes out a parameter that a change with no aim had set, that `only_bars_adding`. So
// it makes no difference to a queue that never adds.
pub data Revert { change: Change, revision: Int, user: Text?, only_bars_adding: Bool = false }

pub fn Revert.bars_outright(self, change: Change) -> Bool {
  not @only_bars_adding and @change.has_same_result(change)
}

// Says whether a change would write the reverted value in a call that the revert holds for. `start`
// is the page before the edit's earlier changes, which can't free a call.
pub fn Revert.is_repeated_by(
  self,
  change: Change,
  pending: Set<Span>,
  start: Outline,
  page: Outline,
) -> Bool {
  change.repeats(pending, @change, start, page)
    and (not @only_bars_adding or change.pending(page).any(place => place.is_gap()))
}

// What the queue remembers of a page that it has edited.
pub type Watch {
  pub readonly reverts: List<Revert> = [],
  // The history has been searched up to this revision.
  pub readonly reviewed: Int = 0,
  // The changes that aren't known to be reverted. Only revisions after the one given can revert
  // each.
  made: Map<Change, Int> = Map(),
  // The queue's own revisions since `reviewed`.
  own: Set<Int> = Set(),
  // The changes with `add` in its saves, including those whose values were superseded.
  additions: Set<Change> = Set(),
}
  // A revert is never forgotten.
  claim every method {
    every revert in (old self).reverts { @reverts.has(revert) }
  }

  // A change is watched, from the same revision on, until it's found to be reverted.
  claim every method {
    every change, since in (old self).made { @made.get(change) == since or @has_revert_of(change) }
  }

pub fn Watch.new() -> Watch { Watch {} }

spec fn Watch.has_revert_of(self, change: Change) -> Bool {
  any revert in @reverts { revert.change == change and not revert.only_bars_adding }
}

// The change is being watched for a revert, or else one has been found.
pub spec fn Watch.knows(self, change: Change) -> Bool {
  @made.has(change) or @has_revert_of(change)
}

// `base` has to have been reviewed. `revision` is none for a save that was never found. Its changes
// are watched all the same, in case it arrives after all.
pub fn Watch.note_save(edit self, changes: [Change], base: Int, revision: Int?) {
  // Each change is watched from this save on, unless it was already.
  claim every change in changes {
    @made.get(change) == ((old @made).get(change) else revision else base)
  }

  // The next search goes back to the save's base, and only passes over the save itself.
  claim @reviewed == base
  claim every id in @own { (old @own).has(id) or revision == id }

  @reviewed = base
  for at, change in changes {
    invariant every other: Change {
      @made.get(other)
        == if changes[..at].has(other) {
          some((old @made).get(other) else revision else base)
        } else {
          (old @made).get(other)
        }
    }

    _ = @made.get_or_insert(change, revision else base)
  }

  if revision is some(id) { @own.add(id) }
}

pub fn Watch.note_review(edit self, latest: Int, found: [Revert]) {
  claim every revert in found { @reverts.has(revert) }

  @reviewed = latest
  @own.clear()
  @reverts.extend(found)
  for revert in found {
    if not revert.only_bars_adding { @made.swap_remove(revert.change) }
  }
}

pub fn Watch.note_additions(edit self, changes: [Change]) {
  @additions.extend(changes.filter(change => change.adds()))
}

// Returns the reverts that bar an edit of these changes. Where another value is added, the one that
// was taken out could be set over it, so that's barred too.
pub fn Watch.reverts_for(self, changes: [Change]) -> List<Revert> {
  // It has every recorded revert, and none bars less than it was recorded to.
  claim result.size == @reverts.size and every i, revert in @reverts {
    result[i] == revert or result[i] == Revert { ..revert, only_bars_adding: false }
  }

  additions = @additions.keys() + changes.filter(change => change.adds())
  @reverts.map(revert => {
    taken_out = revert.change
    only_bars_adding = revert.only_bars_adding
      and not additions.any(other => other.to == taken_out.to and other.text != taken_out.text)
    Revert { ..revert, only_bars_adding }
  })
}

pub fn Watch.needs_review(self, latest: Int) -> Bool {
  // A search is only skipped if nothing is watched, or if there's been no edit since the last one.
  claim result or @made.is_empty() or latest == @reviewed

  not @made.is_empty() and (latest != @reviewed or not @own.is_empty())
}

// Returns the parameters that the queue has set in just some calls. It may have left several values
// in each, which a rollback can put back in other rows, as many of each as there were.
fn Watch.aimed_at(self) -> Set<Subject> {
  var subjects = Set<Subject>()
  for change, _ in @made {
    if change.aim is not none { subjects.add(change.to) }
  }

  for revert in @reverts {
    if revert.change.aim is not none { subjects.add(revert.change.to) }
  }

  subjects
}

// Returns the changes that a revision comes late enough to revert.
pub fn Watch.made_before(self, revision: Int) -> List<Change> {
  claim every change: Change {
    result.has(change) == (@made.get(change) is some(since) and since < revision)
  }

  @made.filter_map((change, since) => if since < revision { copy change } else { none })
}

// An edit by a person. `before` is none if the earlier text is unknown.
pub type Edit { before: read Outline?, after: read Outline, cleared: Cleared }

pub fn Edit.of(before: Outline?, after: Outline) -> Edit {
  Edit { before, after, cleared: Cleared.by_edit(before, after) }
}

// An edit that only takes a change's parameter out of a call may bar less than one that reverts it.
pub type Finding = reverted | taken_out

// Says what the edit did to each change in `made` that it undid at all. Those are the watched ones
// that came before it. Reverts are recorded in this order, and a refusal names the first that fits.
pub fn Edit.findings(self, made: [Change], watch: Watch) -> Map<Change, Finding> {
  // A change is reverted by an edit that brings back what it would replace.
  claim every change in made {
    if @brings_back(change) { result.get(change) == :reverted }
  }

  // A parameter that's taken out never goes unnoticed.
  claim every change in made {
    if row_edits.takes_out(change, @before, @after) { result.has(change) }
  }

  reverted = @reverted(made, watch)
  var found = Map<Change, Finding>()
  for at, change in reverted {
    invariant every done in reverted[..at] { found.get(done) == :reverted }

    found[change] = :reverted
  }

  for change in made {
    invariant every done in reverted { found.get(done) == :reverted }

    if not found.has(change) and row_edits.takes_out(change, @before, @after) {
      found[change] = :taken_out
    }
  }

  found
}

// ## The signs of a revert

// Any one sign is enough, and a change is listed for each that it shows.
fn Edit.reverted(self, made: [Change], watch: Watch) -> List<Change> {
  claim every change in made {
    if @brings_back(change) { result.has(change) }
  }

  unclear = @unclear(made)
  @plainly_undone(made, watch.reverts)
    + @undone_in(:with_doubtful, unclear, made)
    + @undone_in(:with_cleared, unclear, made)
    + @shuffled_in_doubt(unclear, made)
    + @replaced_in_rows(made, watch.aimed_at())
}

// One of these is needed again in a sure place, or its titles are shuffled. Rolling back A to B to
// C brings back no B, so the others show only by the results that are gone.
fn Edit.plainly_undone(self, made: [Change], earlier: [Revert]) -> List<Change> {
  claim every change in made {
    if @brings_back(change) { result.has(change) }
  }

  // That also reverts each change whose result it takes away.
  claim if @before is some(page) and any trigger in made { @brings_back(trigger) } {
    every change in made {
      if change.results(@after).size < change.results(page).size { result.has(change) }
    }
  }

  // It finds no other change, and none at all if the edit leaves none to be made again.
  claim every change in result { made.has(change) }
  claim result.is_empty()
    or (any change in made { change.applies_to(@after) })
    or (any revert in earlier { revert.change.applies_to(@after) })

  // A change that's already reverted can still show that this edit is a rollback.
  all = made + earlier.map(revert => revert.change)
  shuffled = @shuffled_titles(all, :sure_links)
  if shuffled.is_empty() and not all.any(change => @needs_again(change, :sure)) { return [] }
  made.filter(
    change => @needs_again(change, :sure)
      or shuffled.has(change.from)
      or @takes_result(change, :sure)
  )
}

// Returns the changes whose revert doubt may hide.
fn Edit.unclear(self, made: [Change]) -> List<Change> {
  if not @cleared.is_empty() { return made }
  if @after.doubt.places == 0 {
    []
  } else {
    made.filter(change => change.left_in_doubt(@after) > 0)
  }
}

// Where there's doubt, being needed again isn't enough. The change also has to lose a result, or a
// rename that it's joined to does. Then each one that lost any is undone too, as in a rollback.
fn Edit.undone_in(self, view: View, unclear: [Change], made: [Change]) -> List<Change> {
  needed = unclear.filter(change => @needs_again(change, view))
  if needed.is_empty() { return [] }
  lost = made.filter(change => @takes_result(change, view))
  titles = shuffles.joined_titles(lost, made)
  undone = needed.filter(change => @takes_result(change, view) or titles.has(change.to))
  if undone.is_empty() { [] } else { undone + lost }
}

fn Edit.shuffled_in_doubt(self, unclear: [Change], made: [Change]) -> List<Change> {
  if unclear.is_empty() { return [] }
  shuffled = @shuffled_titles(made, :all_links)
  made.filter(change => shuffled.has(change.from))
}

// Values can trade rows and leave every count as it was, once the queue has set them row by row.
fn Edit.replaced_in_rows(self, made: [Change], aimed_at: Set<Subject>) -> List<Change> {
  before = @before else return []
  made.filter(
    change => aimed_at.has(change.to) and row_edits.replaces(change, before, @after, @cleared)
  )
}

fn Edit.shuffled_titles(self, made: [Change], among: shuffles.Among) -> Set<Subject> {
  before = @before else return Set()
  shuffles.shuffled_titles(made, among, before, @after, @cleared)
}

// ## What an edit does to one change

// The places that a comparison goes by.
type View =
  // The sure ones, apart from those that the edit only cleared of doubt.
  | sure
  // Clearing up a doubtful place won't be a revert, so undoing a change there has to be.
  | with_doubtful
  // Undoing a change and deleting a doubtful place can look just like clearing that up.
  | with_cleared

fn Edit.needs_again(self, change: Change, view: View) -> Bool {
  match view {
    :sure => @brings_back(change)
    :with_doubtful => @before is some(page)
      and change.pending(@after, :sure_or_not).size > change.pending(page, :sure_or_not).size
    :with_cleared => has_more_of_any(to_replace(change, @after), to_replace(change, @before))
  }
}

fn Edit.takes_result(self, change: Change, view: View) -> Bool {
  before = @before else return false
  match view {
    :sure => has_fewer_results(change, :sure, before, @after)
    :with_doubtful => has_fewer_results(change, :sure_or_not, before, @after)
    :with_cleared => has_fewer_results(change, :sure, before, @after)
      or (has_fewer_results(change, :sure_or_not, before, @after)
        and change.results(before).any(place => @cleared.rewrote(place)))
  }
}

fn has_fewer_results(
  change: Change,
  certainty: Certainty,
  before: Outline,
  after: Outline,
) -> Bool {
  change.results(after, certainty).size < change.results(before, certainty).size
}

// Says whether the edit adds anything that the change would replace, apart from the places that it
// only cleared of doubt.
pub fn Edit.brings_back(self, change: Change) -> Bool {
  // It does if some spelling of the old title, or some other value, is there more often than
  // before.
  claim if @uncleared_to_replace(change) returns now and to_replace(change, @before) returns had {
    result == any text in now { now.count_of(text) > had.count_of(text) }
  }

  // So it does whenever the edit leaves the change to be made in another place, and it wasn't
  // needed before. It never does if only the cleared places need it.
  claim if @leaves_uncleared(change) and not (@before is some(page) and change.applies_to(page)) {
    result
  }

  claim if result { change.applies_to(@after) and @leaves_uncleared(change) }

  has_more_of_any(@uncleared_to_replace(change), to_replace(change, @before))
}

spec fn Edit.leaves_uncleared(self, change: Change) -> Bool {
  any place in change.pending(@after) { not @cleared.has(place) }
}

fn Edit.uncleared_to_replace(self, change: Change) -> List<Text> {
  claim result.is_empty() == not @leaves_uncleared(change)

  change.pending(@after)
    .filter(place => not @cleared.has(place))
    .map(place => copy place.span.of(@after.text))
}

fn to_replace(change: Change, page: Outline?) -> List<Text> {
  claim result.is_empty() == not (page is some(known) and change.applies_to(known))

  known = page else return []
  change.pending(known).map(place => copy place.span.of(known.text))
}

fn has_more_of_any(now: [Text], before: [Text]) -> Bool {
  claim result == any text in now { now.count_of(text) > before.count_of(text) }

  var unmatched = Map<Text, Int>()
  for at, text in before {
    invariant every other: Text {
      (unmatched.get(other) else 0) == before[..at].count_of(other)
    }

    unmatched.increment(text)
  }

  for at, text in now {
    invariant every other: Text {
      (unmatched.get(other) else 0) == before.count_of(other) - now[..at].count_of(other)
        and (unmatched.get(other) else 0) >= 0
    }

    edit count = unmatched.get(text) else return true
    if count == 0 { return true }
    count -= 1
  }

  false
}

data Version { id: Int, user: Text?, page: Outline? }

// A search of a page's history, from its latest revision back to the last one that was reviewed.
pub type Review {
  watch: read Watch,
  pub readonly latest: Int? = none,
  newer: Version? = none,
  unseen: Set<Int>,
  found: Map<Change, Revert> = Map(),
  taken_out: Map<Change, Revert> = Map(),
}
  claim every change, revert in @found { revert.change == change and not revert.only_bars_adding }

pub fn Review.new(watch: Watch) -> Review {
  Review { watch, unseen: watch.own.union(Set.of([watch.reviewed])) }
}

pub fn Review.add_older(edit self, take revision: Revision) {
  // Each edit is compared with the revision before it, unless it's the queue's own or is hidden.
  claim @newer is some(this)
    and this.id == (old revision).id
    and identical(this.page, (old revision).text.map(text => Outline.of(text)))
  claim if (old @newer) is some(newer)
      and newer.page is some(after)
      and not @watch.own.has(newer.id)
      and @newer is some(older) {
    every change, since in @watch.made {
      if since < newer.id and Edit.of(older.page, after).brings_back(change) { @found.has(change) }
    }
  }

  // A revert counts even if a later edit took it back.
  claim every change, _ in old @found { @found.has(change) }

  Revision { id, user, text, .. } = take revision
  older = Version { id, user, page: text.map(visible => Outline.of(visible)) }
  if @latest is none { @latest = id }
  @unseen.swap_remove(id)
  if @newer.take() is some(newer) and (older.page is none or not @watch.own.has(newer.id)) {
    @compare(older.page, newer)
  }

  @newer = older
}

// If revisions have been deleted, any change that's needed again is taken to have been reverted.
pub fn Review.finish(take self, current_text: Str) -> List<Revert> {
  claim every change, _ in (old self).found {
    any revert in result { revert.change == change and not revert.only_bars_adding }
  }

  if not @unseen.is_empty() and @latest is some(id) {
    current = Outline.of(current_text)
    for change, finding in Edit.of(none, current).findings(@watch.made.keys(), @watch) {
      invariant every known, _ in (old self).found { @found.has(known) }

      if not @has_noted(change, finding) { @note(change, finding, id, none) }
    }
  }

  @found.values() + @taken_out.filter((change, _) => not @found.has(change)).values()
}

fn Review.compare(edit self, before: Outline?, newer: Version) {
  claim every change, _ in old @found { @found.has(change) }
  claim if newer.page is some(after) {
    every change, since in @watch.made {
      if since < newer.id and Edit.of(before, after).brings_back(change) { @found.has(change) }
    }
  }

  // A parameter that's taken out bars at least adding each value that was set before.
  claim if newer.page is some(after) {
    every change, since in @watch.made {
      if since < newer.id and row_edits.takes_out(change, before, after) {
        @found.has(change) or @taken_out.has(change)
      }
    }
  }

  after = newer.page else return
  findings = Edit.of(before, after).findings(@watch.made_before(newer.id), @watch)
  for change, finding in findings {
    invariant every known, _ in old @found { @found.has(known) }
    invariant every done, its_finding in findings {
      _rest.has(done) or @has_noted(done, its_finding)
    }

    @note(change, finding, newer.id, newer.user)
  }
}

// The search goes back in time, so this replaces a later revision with an earlier one.
fn Review.note(edit self, change: Change, finding: Finding, revision: Int, user: Text?) {
  revert = Revert { change, revision, user }
  match finding {
    :reverted => @found[change] = revert
    :taken_out => @taken_out[change] = Revert { ..revert, only_bars_adding: change.aim is none }
  }
}

fn Review.has_noted(self, change: Change, finding: Finding) -> Bool {
  if finding is :reverted { @found.has(change) } else { @taken_out.has(change) }
}
