// Finds the queue's changes that people have reverted. It compares texts, and doesn't trust edit
// summaries or tags, so a revert that's typed by hand counts too.
import ./changes { Change }
import ./outline { Outline }
import ./shuffles
import ./wiki { Revision }

pub data Revert { change: Change, revision: Int, user: Text? }

// What the queue remembers of a page that it has edited.
pub type Watch {
  pub readonly reverts: List<Revert> = [],
  // The history has been searched up to this revision.
  pub readonly reviewed: Int = 0,
  // The changes that aren't known to be reverted. Only revisions after the one given can revert
  // each.
  made: Map<Change, Int> = Map(),
  // The queue's own revisions since `reviewed`.
  own: Set<Int> = Set(),
}
  // A revert is never forgotten.
  claim every method {
    every revert in (old self).reverts { @reverts.has(revert) }
  }

pub fn Watch.new() -> Watch { Watch {} }

// `base` has to have been reviewed. `revision` is none for a save that was never found. Its changes
// are watched all the same, in case it arrives after all.
pub fn Watch.note_save(edit self, changes: [Change], base: Int, revision: Int?) {
  @reviewed = base
  for change in changes { _ = @made.get_or_insert(change, revision else base) }
  if revision is some(id) { @own.add(id) }
}

pub fn Watch.note_review(edit self, latest: Int, found: [Revert]) {
  claim every revert in found { @reverts.has(revert) }

  @reviewed = latest
  @own.clear()
  @reverts.extend(found)
  for revert in found { @made.swap_remove(revert.change) }
}

pub fn Watch.needs_review(self, latest: Int) -> Bool {
  not @made.is_empty() and (latest != @reviewed or not @own.is_empty())
}

// Returns the changes that one revision reverts. `before` is none if the earlier text is unknown.
fn Watch.reverted_by(self, revision: Int, before: Outline?, after: Outline) -> List<Change> {
  earlier = @made.filter_map((change, since) => if since < revision { copy change } else { none })

  // A change that's already reverted can still show that this edit is a rollback.
  all = earlier + @reverts.map(revert => revert.change)
  shuffled = if before is some(page) { shuffles.shuffled_titles(all, page, after) } else { Set() }
  if shuffled.is_empty() and not all.any(change => brings_back(change, before, after)) { return [] }

  // Rolling back A to B to C brings back no B, so the second rename shows only by what's gone.
  earlier.filter(
    change => brings_back(change, before, after)
      or shuffled.has(change.from)
      or (before is some(page) and change.fulfilled(after) < change.fulfilled(page))
  )
}

// Says whether an edit adds anything that the change would replace.
fn brings_back(change: Change, before: Outline?, after: Outline) -> Bool {
  var added = Map<Text, Int>()
  for span in change.pending(after) { added.increment(span.of(after.text)) }
  if before is some(page) {
    for span in change.pending(page) { added.get_or_insert(span.of(page.text), 0) -= 1 }
  }

  added.any((_, count) => count > 0)
}

data Version { id: Int, user: Text?, page: Outline? }

// A search of a page's history, from its latest revision back to the last one that was reviewed.
pub type Review {
  watch: read Watch,
  pub readonly latest: Int? = none,
  newer: Version? = none,
  unseen: Set<Int>,
  found: Map<Change, Revert> = Map(),
}

pub fn Review.new(watch: Watch) -> Review {
  Review { watch, unseen: watch.own.union(Set.of([watch.reviewed])) }
}

pub fn Review.add_older(edit self, take revision: Revision) {
  Revision { id, user, text, .. } = take revision
  older = Version { id, user, page: text.map(visible => Outline.of(visible)) }
  if @latest is none { @latest = id }
  @unseen.swap_remove(id)
  if @newer.take() is some(newer) and (older.page is none or not @watch.own.has(newer.id)) {
    @compare(older.page, newer)
  }

  @newer = older
}

// If revisions have been deleted, any change that's needed again is taken to have been reverted.
pub fn Review.finish(take self, current_text: Str) -> List<Revert> {
  if not @unseen.is_empty() and @latest is some(id) {
    current = Outline.of(current_text)
    for change, _ in @watch.made {
      if brings_back(change, none, current) {
        _ = @found.get_or_insert(change, Revert { change, revision: id, user: none })
      }
    }
  }

  @found.values()
}

fn Review.compare(edit self, before: Outline?, newer: Version) {
  after = newer.page else return
  for change in @watch.reverted_by(newer.id, before, after) {
    @found[change] = Revert { change, revision: newer.id, user: newer.user }
  }
}
