// The work on one page. Each job returns what should happen to the page next.
import tasks
import ./desk { Desk }
import ./journal { Journal }
import ./ledger { Batch }
import ./plans { Plan }
import ./requests { Request }
import ./summaries
import ./verdicts { Verdict }
import ./wiki { Page, Trouble, Wiki }

pub type Next = done | needs_save

// Settles the requests that need no edit, so that they don't wait for a turn to save.
pub fn check(journal: Journal, wiki: Wiki, title: Str) -> Next {
  requests = Desk.waiting_for(title)
  page = fetch(journal, wiki, title, requests) else return :done
  verdicts = plans.verdicts_before_any_change(page.text, requests)
  if not verdicts.is_empty() { settle(journal, title, verdicts) }
  if verdicts.size < requests.size { :needs_save } else { :done }
}

// Makes one edit for all of a page's requests. It reads the page again, since a turn to save may
// be a long time coming. `on_save` is called after a save was tried, however that ended.
pub fn edit_page(journal: Journal, wiki: Wiki, title: Str, on_save: fn()) -> Next {
  token = wiki.edit_token()
  requests = Desk.waiting_for(title)
  page = fetch(journal, wiki, title, requests) else return :done
  plan = plans.combine(page.text, requests)
  if not plan.needs_save() {
    settle(journal, title, plan.verdicts)
    return :done
  }

  // A shutdown waits for the answer, and for it to be recorded.
  summary = summaries.describe(requests, plan.verdicts)
  tasks.uncanceled(forever, () => {
    saved = wiki.save(page, plan.text, summary, token) catch trouble {
      on_save()
      :refused(code) = trouble else fail trouble
      settle(journal, title, plan.verdicts_without_save(:wiki_refused(code)))
      return :done
    }

    on_save()
    match saved {
      :revision(revision) =>
        desk.commit(journal, :saved(Batch { page: title, verdicts: plan.verdicts }, revision))
      :no_change => settle(journal, title, plan.verdicts_without_save(:nothing_to_change))
      :conflict => return Next.needs_save
    }

    :done
  })
}

// If the page can't be edited, this refuses the requests and returns none.
fn fetch(journal: Journal, wiki: Wiki, title: Str, requests: [Request]) -> Page? {
  refusal: Verdict = match wiki.read(title) {
    :found(page) => return page
    :missing => :no_such_page
    :not_wikitext => :not_wikitext
    :forbidden(code) => :wiki_refused(code)
  }

  settle(journal, title, List.filled(requests.size, refusal))
  none
}

fn settle(journal: Journal, title: Str, verdicts: [Verdict]) {
  desk.commit(journal, :settled(Batch { page: title, verdicts }))
}
