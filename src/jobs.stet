// The work on one page. Each job returns what should happen to the page next.
import codec
import tasks
import ./desk { Desk, Waiting }
import ./journal { Journal }
import ./ledger { Batch, Save }
import ./plans { Plan }
import ./reviews { Review }
import ./summaries
import ./verdicts { Verdict }
import ./watches { Watch }
import ./wiki { Page, Trouble, Wiki }

// A page is `unconfirmed` while it waits to learn the fate of a save that got no answer.
pub type Next = done | needs_save | unconfirmed | try_later

// Settles the requests that need no edit, so that they don't wait for a turn to save.
pub fn check(journal: Journal, wiki: Wiki, title: Str) -> Next {
  // With no edit, nothing is reported as applied.
  claim before desk.commit(_, event) {
    event is :settled(batch) and not batch.verdicts.has(:applied)
  }

  waiting = Desk.waiting_for(title)
  Waiting { requests, withdrawals } = waiting
  page = fetch(journal, wiki, title, waiting) else return :done
  verdicts =
    plans.verdicts_before_any_change(page.text, requests, Desk.disputes_for(title, page.id))
  if not verdicts.is_empty() {
    settle(journal, Batch { page: title, withdrawals, verdicts })
  }

  if verdicts.size < requests.size { :needs_save } else { :done }
}

// Makes one edit for all of a page's requests. It reads the page again, since a turn to save may
// be a long time coming. `on_save` is called after a save was tried, however that ended.
pub fn edit_page(journal: Journal, wiki: Wiki, title: Str, on_save: fn()) -> Next {
  // What's saved was made from the text of the very revision that the save names as its base.
  claim before Wiki.save(_, base, text, _, _) {
    last plans.combine(original, _, _, _, _) returned made
      and original == base.text
      and made.text == text
  }

  // That's this page, and the plan has all the requests that were waiting for it.
  claim before Wiki.save(_, base, _, _, _) {
    last Wiki.read(_, title) returned :found(page) and page == base
  }

  claim before plans.combine(_, requests, _, _, _) {
    last Desk.waiting_for(title) returned read_line and read_line.requests == requests
  }

  // The history up to that revision has been reviewed, and the plan knew that page's reverts.
  claim before Wiki.save(_, base, _, _, _) { review_history(page: base) returned true }
  claim before plans.combine(_, requests, known, _, _) {
    last review_history(_, _, reviewed) returned true
      and last Desk.watch(page_id) returned watch
      and page_id == reviewed.id
      and known == watch.reverts_for(requests.map(request => request.change))
  }

  // The plan also knew which rules are suspended, and the moves on the page that the wiki gave.
  claim before plans.combine(_, _, _, disputes, page_id) {
    last Wiki.read(_, title) returned :found(page)
      and page.id == page_id
      and last Desk.disputes_for(title, page_id) returned known
      and identical(known, disputes)
  }

  // A save is in the journal, with its plan's verdicts, before it's sent. It's only sent once.
  claim before Wiki.save(_, base, _, _, _) {
    last desk.commit(_, event) returned _
      and event is :saving(save)
      and save.page_id == base.id
      and save.base_revision == base.revision
      and save.batch.page == title
      and save.batch.page_id == base.id
      and last plans.combine returned made
      and save.batch.verdicts == made.verdicts
      and save.batch.steps == made.steps
      and save.batch.left == made.left
      and save.batch.stand_ins == made.stand_ins
  }

  claim Wiki.save.calls.size <= 1

  // It's only sent if the ledger took it, knowing how many withdrawals its requests had been
  // through.
  claim before Wiki.save {
    last desk.commit(_, event) returned _
      and event is :saving(save)
      and last Desk.unconfirmed_save(title) returned some(taken)
      and taken.mark == save.mark
      and last Desk.waiting_for(title) returned read_line
      and save.batch.withdrawals == read_line.withdrawals
  }

  // A request is only reported as applied by way of a revision that the wiki says it made.
  claim before desk.commit(_, event) {
    match event {
      :saved(_, id) => last Wiki.save returned :revision(id)
      :settled(batch) => not batch.verdicts.has(:applied)
      else => true
    }
  }

  token = wiki.edit_token()
  waiting = Desk.waiting_for(title)
  Waiting { requests, withdrawals } = waiting
  page = fetch(journal, wiki, title, waiting) else return :done

  // Two titles can lead to one page, as they do after a move.
  if Desk.has_unconfirmed_save(page.id) { return :try_later }
  if not review_history(journal, wiki, page) { return :try_later }

  disputes = Desk.disputes_for(title, page.id)
  barring = Desk.watch(page.id).reverts_for(requests.map(request => request.change))
  plan = plans.combine(page.text, requests, barring, disputes, page.id)
  batch = Batch {
    page: title,
    withdrawals,
    verdicts: plan.verdicts,
    steps: plan.steps,
    left: plan.left,
    page_id: page.id,
    stand_ins: plan.stand_ins,
  }

  if not plan.needs_save() {
    settle(journal, batch)
    return :done
  }

  mark = "queue edit {codec.hex(Random.bytes(6))}"
  summary = "{summaries.describe(requests, plan.verdicts)} ({mark})"

  // A shutdown waits for the answer, and for it to be recorded.
  tasks.uncanceled(forever, () => {
    desk.commit(journal, :saving(Save {
      batch,
      page_id: page.id,
      base_revision: page.revision,
      mark,
    }))

    // The ledger doesn't take the save if a withdrawal got into the journal first.
    if Desk.unconfirmed_save(title)?.mark != mark { return :needs_save }

    saved = wiki.save(page, plan.text, summary, token) catch trouble {
      on_save()
      if trouble is not :no_answer(_) { desk.commit(journal, :not_saved(title)) }
      :refused(code) = trouble else fail trouble
      wiki.check_refusal(code)
      settle(journal, Batch { ..batch, verdicts: plan.verdicts_without_save(:wiki_refused(code)) })
      return :done
    }

    on_save()
    desk.commit(journal, if saved is :revision(id) { :saved(title, id) } else { :not_saved(title) })
    if saved is :no_change {
      settle(journal, Batch { ..batch, verdicts: plan.verdicts_without_save(:nothing_to_change) })
    }

    if saved is :conflict { Next.needs_save } else { :done }
  })
}

// Records the reverts that have been made since the last review. Returns false if the history
// doesn't end at the revision that was read.
fn review_history(journal: Journal, wiki: Wiki, page: Page) -> Bool {
  // It only passes if there was nothing to search, or once all that the search found is recorded.
  claim if succeeds and result {
    Watch.needs_review(_, page.revision) returned false
      or (last Review.finish(_, page.text) returned found
        and last desk.commit(_, event) returned _
        and event is :reviewed(page_id, latest, recorded)
        and page_id == page.id
        and latest == page.revision
        and recorded == found)
  }

  // The search goes back to where the last one for this page ended.
  claim before Wiki.history(_, page_id, oldest, _) {
    page_id == page.id and last Desk.watch(page.id) returned watch and oldest == watch.reviewed
  }

  watch = Desk.watch(page.id)
  if not watch.needs_review(page.revision) { return true }

  var review = Review.new(watch)
  wiki.history(page.id, watch.reviewed, revision => review.add_older(revision))
  if review.latest != page.revision { return false }
  desk.commit(journal, :reviewed(page.id, page.revision, review.finish(page.text)))
  true
}

// Looks in the page's history for a save that got no answer. Sending it again wouldn't be safe: if
// both arrived, the second could undo a person's revert of the first.
pub fn confirm(journal: Journal, wiki: Wiki, save: Save, may_give_up: Bool) -> Next {
  // A save's fate is only settled after a whole search, and it's not given up before its time.
  claim before desk.commit(_, event) {
    Wiki.history(_, save.page_id, save.base_revision) returned _ and match event {
      :saved(title, _) => title == save.batch.page
      :given_up(title) => title == save.batch.page and may_give_up
      else => false
    }
  }

  var found: Int? = none
  wiki.history(save.page_id, save.base_revision, revision => {
    // The earliest one is ours, and a later one may quote it.
    if revision.summary is some(summary) and summary.contains(save.mark) { found = revision.id }
  })

  if found is none and not may_give_up { return :unconfirmed }
  title = save.batch.page
  desk.commit(journal, if found is some(id) { :saved(title, id) } else { :given_up(title) })
  :done
}

// Returns none if there are no requests, or if the page can't be edited, which refuses them.
fn fetch(journal: Journal, wiki: Wiki, title: Str, waiting: Waiting) -> Page? {
  Waiting { requests, withdrawals } = waiting
  if requests.is_empty() { return none }

  refusal: Verdict = match wiki.read(title) {
    :found(page) => return page
    :missing => :no_such_page
    :not_wikitext => :not_wikitext
    :forbidden(code) => {
      wiki.check_refusal(code)
      :wiki_refused(code)
    }
  }

  settle(journal, Batch { page: title, withdrawals, verdicts: List.filled(requests.size, refusal) })
  none
}

fn settle(journal: Journal, take batch: Batch) { desk.commit(journal, :settled(batch)) }
