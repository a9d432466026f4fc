// Searches a page's history for the edits that revert the queue's changes.
import ./changes { Change }
import ./outline { Outline }
import ./places { Subject }
import ./reverts { Edit, Finding, Revert }
import ./row_edits
import ./watches { Watch }
import ./wiki { Revision }

data Version { id: Int, user: Text?, page: Outline? }

// A search of a page's history, from its latest revision back to the last one that was reviewed.
pub type Review {
  watch: read Watch,
  aimed_at: Set<Subject>,
  pub readonly latest: Int? = none,
  newer: Version? = none,
  unseen: Set<Int>,
  found: Map<Change, Revert> = Map(),
  taken_out: Map<Change, Revert> = Map(),
}
  claim every change, revert in @found { revert.change == change and not revert.only_bars_adding }

pub fn Review.new(watch: Watch) -> Review {
  Review { watch, aimed_at: watch.aimed_at(), unseen: watch.own.union(Set.of([watch.reviewed])) }
}

pub fn Review.add_older(edit self, take revision: Revision) {
  // Each edit is compared with the revision before it, unless it's the queue's own or is hidden.
  claim @newer is some(this)
    and this.id == (old revision).id
    and identical(this.page, (old revision).text.map(text => Outline.of(text)))
  claim if (old @newer) is some(newer)
      and newer.page is some(after)
      and not @watch.own.has(newer.id)
      and @newer is some(older) {
    every change, since in @watch.made {
      if since < newer.id and Edit.of(older.page, after).brings_back(change) { @found.has(change) }
    }
  }

  // A revert counts even if a later edit took it back.
  claim every change, _ in old @found { @found.has(change) }

  Revision { id, user, text, .. } = take revision
  older = Version { id, user, page: text.map(visible => Outline.of(visible)) }
  if @latest is none { @latest = id }
  @unseen.swap_remove(id)
  if @newer.take() is some(newer) and (older.page is none or not @watch.own.has(newer.id)) {
    @compare(older.page, newer)
  }

  @newer = older
}

// If revisions have been deleted, any change that's needed again is taken to have been reverted.
pub fn Review.finish(take self, current_text: Str) -> List<Revert> {
  claim every change, _ in (old self).found {
    any revert in result { revert.change == change and not revert.only_bars_adding }
  }

  if not @unseen.is_empty() and @latest is some(id) {
    current = Outline.of(current_text)
    findings = Edit.of(none, current).findings(@watch.made.keys(), @watch.reverts, @aimed_at)
    for change, finding in findings {
      invariant every known, _ in (old self).found { @found.has(known) }

      if not @has_noted(change, finding) { @note(change, finding, id, none) }
    }
  }

  @found.values() + @taken_out.filter((change, _) => not @found.has(change)).values()
}

fn Review.compare(edit self, before: Outline?, newer: Version) {
  claim every change, _ in old @found { @found.has(change) }
  claim if newer.page is some(after) {
    every change, since in @watch.made {
      if since < newer.id and Edit.of(before, after).brings_back(change) { @found.has(change) }
    }
  }

  // A parameter that's taken out bars at least adding each value that was set before.
  claim if newer.page is some(after) {
    every change, since in @watch.made {
      if since < newer.id and row_edits.takes_out(change, before, after) {
        @found.has(change) or @taken_out.has(change)
      }
    }
  }

  after = newer.page else return
  made = @watch.made_before(newer.id)
  findings = Edit.of(before, after).findings(made, @watch.reverts, @aimed_at)
  for change, finding in findings {
    invariant every known, _ in old @found { @found.has(known) }
    invariant every done, its_finding in findings {
      _rest.has(done) or @has_noted(done, its_finding)
    }

    @note(change, finding, newer.id, newer.user)
  }
}

// The search goes back in time, so this replaces a later revision with an earlier one.
fn Review.note(edit self, change: Change, finding: Finding, revision: Int, user: Text?) {
  revert = Revert { change, revision, user }
  match finding {
    :reverted => @found[change] = revert
    :taken_out => @taken_out[change] = Revert { ..revert, only_bars_adding: change.aim is none }
  }
}

fn Review.has_noted(self, change: Change, finding: Finding) -> Bool {
  if finding is :reverted { @found.has(change) } else { @taken_out.has(change) }
}
