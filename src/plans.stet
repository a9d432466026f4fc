// Combines the requests for a page into one edit.
import ./attempts { attempt, unless_doubtful }
import ./bars { adds_nothing_reverted }
import ./changes { Change }
import ./disputes { Disputes, Step }
import ./drafts { Draft, FirstDraft }
import ./outline { Outline }
import ./plan_specs { are_fair, are_picks_at_turns, are_true, is_true_of, replayed, same_turns }
import ./requests { Request }
import ./reverts { Revert }
import ./stand_ins
import ./verdicts { Verdict }

// There's a verdict for each request, which stands once `text` is the page's text. If none of them
// is `applied`, it already is. `steps` includes the changes that were superseded, so rules that
// cancel each other out are noticed too. `left` counts the doubtful places that needed each request
// at its turn. `stand_ins` have to be watched along with the applied changes. For the claims,
// `picks` has the calls that each one picked, and `made` says `applied` of each whose change went
// into the text.
pub data Plan {
  text: Text,
  verdicts: List<Verdict>,
  steps: List<Step>,
  left: List<Size>,
  stand_ins: List<Change>,
  picks: List<List<Size>>,
  made: List<Verdict>,
}

pub fn Plan.needs_save(self) -> Bool { @verdicts.has(:applied) }

// Returns the verdicts for a save that made no revision. What would have been unnecessary may have
// been so only because of what was applied, so that ends in the same way.
pub fn Plan.verdicts_without_save(self, instead: Verdict) -> List<Verdict> {
  claim every i, verdict in result { verdict is not :nothing_to_change or @left[i] == 0 }

  List.filled_by(@verdicts.size, i => {
    if @verdicts[i].outcome() is :refused {
      @verdicts[i]
    } else {
      unless_doubtful(instead, @left[i])
    }
  })
}

// Makes the changes in the order that they were requested.
pub fn combine(
  text: Str,
  requests: [Request],
  reverts: [Revert],
  take disputes: Disputes,
  page_id: Int,
) -> Plan {
  // Every request gets a verdict, and some are applied just when the text changes.
  claim result.verdicts.size == requests.size
  claim result.needs_save() == (result.text != text)

  // The text has the changes that were made, in the calls that they picked at their turns, and no
  // other difference.
  claim replayed(Outline.of(text), requests, result.picks, result.made) is some(page)
    and page.text == result.text
  claim result.picks.size == requests.size
    and are_picks_at_turns(result.picks, Outline.of(text), requests, result.verdicts)

  // Those are the applied ones. Only in an edit that picks calls may superseded ones be among them.
  claim result.made.size == requests.size and every i in 0..requests.size {
    result.made[i] == result.verdicts[i]
      or (result.verdicts[i] is :superseded
        and any request in requests { request.change.aim is not none })
  }

  // None of those is one that a person has reverted, or that a suspended rule asks for.
  claim are_fair(result.verdicts, requests, reverts, old disputes)
  claim are_fair(result.made, requests, reverts, old disputes)

  // Each verdict is true of the page at that request's turn.
  claim are_true(Outline.of(text), requests, result.verdicts, result.left, reverts)

  // Whichever requests it's made of, the edit adds nothing that a reverted change wrote.
  claim if replayed(Outline.of(text), requests, result.picks, result.made) is some(page) {
    adds_nothing_reverted(reverts, Outline.of(text), page)
  }

  original = Outline.of(text)
  FirstDraft { draft, steps, left } =
    drafts.take_turns(original, requests, reverts, disputes, page_id)
  spec at_turns = draft.verdicts
  final = draft.shortened(original, requests, reverts, left)
  made = made_in_text(final, text)
  verdicts = with_superseded(made, final.kept_for_calls(requests))
  proof same_turns(requests.size, original, requests, at_turns, verdicts)
  Plan {
    text: final.page.text,
    verdicts,
    steps,
    left,
    stand_ins: stand_ins.for_edit(final.turns, verdicts, original, final.page),
    picks: final.picks,
    made,
  }
}

// An edit that changes nothing is never sent, so then none of its changes is applied.
fn made_in_text(draft: Draft, original: Str) -> List<Verdict> {
  if draft.page.text != original { return draft.verdicts }
  draft.verdicts.map(verdict => if verdict is :applied { :superseded } else { verdict })
}

// Marks the changes that were only made for the calls that they shape. The last is never one, since
// nothing comes after to overwrite it.
fn with_superseded(made: [Verdict], kept: Set<Int>) -> List<Verdict> {
  claim result.has(:applied) == made.has(:applied)
  claim result.size == made.size and every i in 0..made.size {
    result[i] == made[i] or (kept.has(i) and made[i] is :applied and result[i] is :superseded)
  }

  last = made.find_last_where(verdict => verdict is :applied) else return made
  List.filled_by(made.size, i => {
    if i < last and kept.has(i) and made[i] is :applied { Verdict.superseded } else { made[i] }
  })
}

// Returns the verdicts of the requests that come before the first one that would change the page.
// Those needn't wait for a turn to save.
pub fn verdicts_before_any_change(
  text: Str,
  requests: [Request],
  disputes: Disputes,
) -> List<Verdict> {
  // None of them changes the page, so each is true of the page as it was read.
  claim result.size <= requests.size and every i, verdict in result {
    page = Outline.of(text)
    is_true_of(page, page, verdict, requests[i].change.left_in_doubt(page), requests[i], [])
  }

  page = Outline.of(text)
  var verdicts = List<Verdict>()
  for request in requests {
    (verdict, _) = attempt(request, page, page, [], disputes)
    if verdict is :applied { break }
    verdicts.push(verdict)
  }

  verdicts
}
