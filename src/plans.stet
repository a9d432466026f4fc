// Combines the requests for a page into one edit.
import ./outline { Outline, Subject }
import ./requests { Request }
import ./reverts { Revert }
import ./verdicts { Verdict }

// There's a verdict for each request, which stands once `text` is the page's text. If none of them
// is `applied`, it already is.
pub data Plan { text: Text, verdicts: List<Verdict> }

pub fn Plan.needs_save(self) -> Bool { @verdicts.has(:applied) }

// Returns the verdicts for a save that made no revision. What would have been unnecessary may have
// been so only because of what was applied, so that ends in the same way.
pub fn Plan.verdicts_without_save(self, instead: Verdict) -> List<Verdict> {
  @verdicts.map(verdict => if verdict.outcome() is :refused { verdict } else { instead })
}

// Makes the changes in the order that they were requested.
pub fn combine(text: Str, requests: [Request], reverts: [Revert]) -> Plan {
  var page = Outline.of(text), verdicts = List<Verdict>()
  for request in requests { verdicts.push(attempt(request, reverts, edit page)) }

  // Starting again without the superseded changes keeps the spelling of what they'd have touched.
  superseded = superseded_steps(requests, verdicts)
  if not superseded.is_empty() {
    page = Outline.of(text)
    for index, request in requests {
      if verdicts[index] is not :applied { continue }
      verdicts[index] = if superseded.has(index) {
        :superseded
      } else {
        attempt(request, reverts, edit page)
      }
    }
  }

  // Renames can also go round in a longer circle.
  if page.text == text {
    verdicts = verdicts.map(verdict => if verdict is :applied { :superseded } else { verdict })
  }

  Plan { text: page.text, verdicts }
}

// Returns the verdicts of the requests that come before the first one that would change the page.
// Those needn't wait for a turn to save.
pub fn verdicts_before_any_change(text: Str, requests: [Request]) -> List<Verdict> {
  var page = Outline.of(text), verdicts = List<Verdict>()
  for request in requests {
    verdict = attempt(request, [], edit page)
    if verdict is :applied { break }
    verdicts.push(verdict)
  }

  verdicts
}

fn attempt(request: Request, reverts: [Revert], edit page: Outline) -> Verdict {
  match request.change.apply(page) {
    :changed(changed) => {
      if reverts.first_where(revert => revert.change.has_same_result(request.change))
          is some(revert) {
        return :reverted(revert.revision, revert.user)
      }

      page = changed
      :applied
    }
    :nothing_to_change => :nothing_to_change
    :no_such_parameter => :no_such_parameter
    :breaks_markup => :breaks_markup
  }
}

// Finds each applied change that makes no difference in the end, because the next one that touches
// the same things sets another value, or renames them back.
fn superseded_steps(requests: [Request], verdicts: [Verdict]) -> Set<Int> {
  var superseded = Set<Int>(), last_step = Map<Subject, Int>()
  for index, request in requests {
    if verdicts[index] is not :applied { continue }
    change = request.change
    if last_step.get(change.from) is some(earlier)
        and last_step.get(change.to) == earlier
        and requests[earlier].change.to == change.from {
      superseded.add(earlier)
    }

    last_step[change.from] = index
    last_step[change.to] = index
  }

  superseded
}
