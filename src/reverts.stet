// Says which of the queue's changes an edit reverts. It compares texts, and doesn't trust edit
// summaries or tags, so a revert that's typed by hand counts too.
import ./changes { Change }
import ./clearings { Cleared }
import ./outline { Outline }
import ./places { Certainty, Place, Subject }
import ./row_edits
import ./shuffles

// If a person takes out a parameter that a change with no aim had set, that `only_bars_adding`. So
// it makes no difference to a queue that never adds. bars.stet says what a revert bars.
pub data Revert { change: Change, revision: Int, user: Text?, only_bars_adding: Bool = false }

// An edit by a person. `before` is none if the earlier text is unknown.
pub type Edit { before: read Outline?, after: read Outline, cleared: Cleared }

pub fn Edit.of(before: Outline?, after: Outline) -> Edit {
  Edit { before, after, cleared: Cleared.by_edit(before, after) }
}

// An edit that only takes a change's parameter out of a call may bar less than one that reverts it.
pub type Finding = reverted | taken_out

// Says which of the changes that were `made` before the edit it reverts or takes out. `earlier` are
// the page's recorded reverts, and `aimed_at` the parameters that the queue has set in just some
// calls. The order of the result is kept, and a refusal names the first revert that bars it.
pub fn Edit.findings(
  self,
  made: [Change],
  earlier: [Revert],
  aimed_at: Set<Subject>,
) -> Map<Change, Finding> {
  // A change is reverted by an edit that brings back what it would replace.
  claim every change in made {
    if @brings_back(change) { result.get(change) == :reverted }
  }

  // A parameter that's taken out never goes unnoticed.
  claim every change in made {
    if row_edits.takes_out(change, @before, @after) { result.has(change) }
  }

  reverted = @reverted(made, earlier, aimed_at)
  var found = Map<Change, Finding>()
  for at, change in reverted {
    invariant every done in reverted[..at] { found.get(done) == :reverted }

    found[change] = :reverted
  }

  for change in made {
    if not found.has(change) and row_edits.takes_out(change, @before, @after) {
      found[change] = :taken_out
    }
  }

  found
}

// ## The signs of a revert

// Any one sign is enough, and a change is listed for each that it shows.
fn Edit.reverted(self, made: [Change], earlier: [Revert], aimed_at: Set<Subject>) -> List<Change> {
  claim every change in made {
    if @brings_back(change) { result.has(change) }
  }

  unclear = @unclear(made)
  @plainly_undone(made, earlier)
    + @undone_in(:with_doubtful, unclear, made)
    + @undone_in(:with_cleared, unclear, made)
    + @shuffled_in_doubt(unclear, made)
    + @replaced_in_rows(made, aimed_at)
}

// Finds the changes that a sure place needs again, and the renames whose titles are shuffled. If
// there are any, each change that loses a result counts too, since rolling back A to B to C brings
// back no B.
fn Edit.plainly_undone(self, made: [Change], earlier: [Revert]) -> List<Change> {
  claim every change in made {
    if @brings_back(change) { result.has(change) }
  }

  // That also reverts each change whose result it takes away.
  claim if @before is some(page) and any trigger in made { @brings_back(trigger) } {
    every change in made {
      if change.count_results(@after) < change.count_results(page) { result.has(change) }
    }
  }

  // It finds no other change, and none at all if the edit leaves none to be made again.
  claim every change in result { made.has(change) }
  claim result.is_empty()
    or (any change in made { change.applies_to(@after) })
    or (any revert in earlier { revert.change.applies_to(@after) })

  // A change that's already reverted can still show that this edit is a rollback.
  all = made + earlier.map(revert => revert.change)
  shuffled = @shuffled_titles(all, :sure_links)
  if shuffled.is_empty() and not all.any(change => @needs_again(change, :sure)) { return [] }
  made.filter(
    change => @needs_again(change, :sure)
      or shuffled.has(change.from)
      or @takes_result(change, :sure)
  )
}

// Returns the changes whose revert doubt may hide.
fn Edit.unclear(self, made: [Change]) -> List<Change> {
  if not @cleared.is_empty() { return made }
  if @after.doubt.places == 0 {
    []
  } else {
    made.filter(change => change.left_in_doubt(@after) > 0)
  }
}

// Where there's doubt, being needed again isn't enough. The change also has to lose a result, or a
// rename that it's joined to does. Then each one that lost any is undone too, as in a rollback.
fn Edit.undone_in(self, view: View, unclear: [Change], made: [Change]) -> List<Change> {
  needed = unclear.filter(change => @needs_again(change, view))
  if needed.is_empty() { return [] }
  lost = made.filter(change => @takes_result(change, view))
  titles = shuffles.joined_titles(lost, made)
  undone = needed.filter(change => @takes_result(change, view) or titles.has(change.to))
  if undone.is_empty() { [] } else { undone + lost }
}

fn Edit.shuffled_in_doubt(self, unclear: [Change], made: [Change]) -> List<Change> {
  if unclear.is_empty() { return [] }
  shuffled = @shuffled_titles(made, :all_links)
  made.filter(change => shuffled.has(change.from))
}

// Values can trade rows and leave every count as it was, once the queue has set them row by row.
fn Edit.replaced_in_rows(self, made: [Change], aimed_at: Set<Subject>) -> List<Change> {
  before = @before else return []
  made.filter(
    change => aimed_at.has(change.to) and row_edits.replaces(change, before, @after, @cleared)
  )
}

fn Edit.shuffled_titles(self, made: [Change], among: shuffles.Among) -> Set<Subject> {
  before = @before else return Set()
  shuffles.shuffled_titles(made, among, before, @after, @cleared)
}

// ## What an edit does to one change

// The places that a comparison goes by.
type View =
  // The sure ones, apart from those that the edit only cleared of doubt.
  | sure
  // Clearing up a doubtful place won't be a revert, so undoing a change there has to be.
  | with_doubtful
  // Undoing a change and deleting a doubtful place can look just like clearing that up.
  | with_cleared

fn Edit.needs_again(self, change: Change, view: View) -> Bool {
  match view {
    :sure => @brings_back(change)
    :with_doubtful => @before is some(page)
      and change.pending(@after, :sure_or_not).size > change.pending(page, :sure_or_not).size
    :with_cleared =>
      has_more_of_any(texts_of(change.pending(@after), @after), @texts_before(change))
  }
}

fn Edit.takes_result(self, change: Change, view: View) -> Bool {
  before = @before else return false
  match view {
    :sure => has_fewer_results(change, :sure, before, @after)
    :with_doubtful => has_fewer_results(change, :sure_or_not, before, @after)
    :with_cleared => has_fewer_results(change, :sure, before, @after)
      or (has_fewer_results(change, :sure_or_not, before, @after)
        and change.results(before).any(place => @cleared.rewrote(place)))
  }
}

fn has_fewer_results(
  change: Change,
  certainty: Certainty,
  before: Outline,
  after: Outline,
) -> Bool {
  change.count_results(after, certainty) < change.count_results(before, certainty)
}

// Says whether the edit adds anything that the change would replace, apart from the places that it
// only cleared of doubt.
pub fn Edit.brings_back(self, change: Change) -> Bool {
  // It does if some spelling of the old title, or some other value, is there more often than
  // before.
  claim if @texts_after(change) returns now and @texts_before(change) returns had {
    result == any text in now { now.count_of(text) > had.count_of(text) }
  }

  // So it does whenever the edit leaves the change to be made in another place, and it wasn't
  // needed before. It never does if only the cleared places need it.
  claim if @leaves_uncleared(change) and not (@before is some(page) and change.applies_to(page)) {
    result
  }

  claim if result { change.applies_to(@after) and @leaves_uncleared(change) }

  has_more_of_any(@texts_after(change), @texts_before(change))
}

spec fn Edit.leaves_uncleared(self, change: Change) -> Bool {
  any place in change.pending(@after) { not @cleared.has(place) }
}

// These two return what the change would replace, leaving out the places that were cleared.
fn Edit.texts_after(self, change: Change) -> List<Text> {
  claim result.is_empty() == not @leaves_uncleared(change)

  texts_of(change.pending(@after).filter(place => not @cleared.has(place)), @after)
}

fn Edit.texts_before(self, change: Change) -> List<Text> {
  claim result.is_empty() == not (@before is some(page) and change.applies_to(page))

  page = @before else return []
  texts_of(change.pending(page), page)
}

fn texts_of(all: [Place], page: Outline) -> List<Text> {
  all.map(place => copy place.span.of(page.text))
}

fn has_more_of_any(now: [Text], before: [Text]) -> Bool {
  claim result == any text in now { now.count_of(text) > before.count_of(text) }

  var unmatched = Map<Text, Int>()
  for at, text in before {
    invariant every other: Text {
      (unmatched.get(other) else 0) == before[..at].count_of(other)
    }

    unmatched.increment(text)
  }

  for at, text in now {
    invariant every other: Text {
      (unmatched.get(other) else 0) == before.count_of(other) - now[..at].count_of(other)
        and (unmatched.get(other) else 0) >= 0
    }

    edit count = unmatched.get(text) else return true
    if count == 0 { return true }
    count -= 1
  }

  false
}
