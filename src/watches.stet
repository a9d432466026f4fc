// What the queue remembers of a page that it has edited.
import ./changes { Change }
import ./places { Subject }
import ./reverts { Revert }

pub type Watch {
  pub readonly reverts: List<Revert> = [],
  // The history has been searched up to this revision.
  pub readonly reviewed: Int = 0,
  // The changes that aren't known to be reverted. Only revisions after the one given can revert
  // each.
  pub readonly made: Map<Change, Int> = Map(),
  // The queue's own revisions since `reviewed`.
  pub readonly own: Set<Int> = Set(),
  // The changes with `add` in its saves, including those whose values were superseded.
  additions: Set<Change> = Set(),
}
  // A revert is never forgotten.
  claim every method {
    every revert in (old self).reverts { @reverts.has(revert) }
  }

  // A change is watched, from the same revision on, until it's found to be reverted.
  claim every method {
    every change, since in (old self).made { @made.get(change) == since or @has_revert_of(change) }
  }

pub fn Watch.new() -> Watch { Watch {} }

spec fn Watch.has_revert_of(self, change: Change) -> Bool {
  any revert in @reverts { revert.change == change and not revert.only_bars_adding }
}

// The change is being watched for a revert, or else one has been found.
pub spec fn Watch.knows(self, change: Change) -> Bool {
  @made.has(change) or @has_revert_of(change)
}

// `base` has to have been reviewed. `revision` is none for a save that was never found. Its changes
// are watched all the same, in case it arrives after all.
pub fn Watch.note_save(edit self, changes: [Change], base: Int, revision: Int?) {
  // Each change is watched from this save on, unless it was already.
  claim every change in changes {
    @made.get(change) == ((old @made).get(change) else revision else base)
  }

  // The next search goes back to the save's base, and only passes over the save itself.
  claim @reviewed == base
  claim every id in @own { (old @own).has(id) or revision == id }

  @reviewed = base
  for at, change in changes {
    invariant every other: Change {
      @made.get(other)
        == if changes[..at].has(other) {
          some((old @made).get(other) else revision else base)
        } else {
          (old @made).get(other)
        }
    }

    _ = @made.get_or_insert(change, revision else base)
  }

  if revision is some(id) { @own.add(id) }
}

pub fn Watch.note_review(edit self, latest: Int, found: [Revert]) {
  claim every revert in found { @reverts.has(revert) }

  @reviewed = latest
  @own.clear()
  @reverts.extend(found)
  for revert in found {
    if not revert.only_bars_adding { @made.swap_remove(revert.change) }
  }
}

pub fn Watch.note_additions(edit self, changes: [Change]) {
  @additions.extend(changes.filter(change => change.adds()))
}

// Returns the reverts that bar an edit of these changes. Where another value is added, the one that
// was taken out could be set over it, so that's barred too.
pub fn Watch.reverts_for(self, changes: [Change]) -> List<Revert> {
  // It has every recorded revert, and none bars less than it was recorded to.
  claim result.size == @reverts.size and every i, revert in @reverts {
    result[i] == revert or result[i] == Revert { ..revert, only_bars_adding: false }
  }

  additions = @additions.keys() + changes.filter(change => change.adds())
  @reverts.map(revert => {
    taken_out = revert.change
    only_bars_adding = revert.only_bars_adding
      and not additions.any(other => other.to == taken_out.to and other.text != taken_out.text)
    Revert { ..revert, only_bars_adding }
  })
}

pub fn Watch.needs_review(self, latest: Int) -> Bool {
  // A search is only skipped if nothing is watched, or if there's been no edit since the last one.
  claim result or @made.is_empty() or latest == @reviewed

  not @made.is_empty() and (latest != @reviewed or not @own.is_empty())
}

// Returns the parameters that the queue has set in just some calls. It may have left several values
// in each, which a rollback can put back in other rows, as many of each as there were.
pub fn Watch.aimed_at(self) -> Set<Subject> {
  var subjects = Set<Subject>()
  for change, _ in @made {
    if change.aim is not none { subjects.add(change.to) }
  }

  for revert in @reverts {
    if revert.change.aim is not none { subjects.add(revert.change.to) }
  }

  subjects
}

// Returns the changes that a revision comes late enough to revert.
pub fn Watch.made_before(self, revision: Int) -> List<Change> {
  claim every change: Change {
    result.has(change) == (@made.get(change) is some(since) and since < revision)
  }

  @made.filter_map((change, since) => if since < revision { copy change } else { none })
}
