// Judges one request on one page.
import ./bars { adds_nothing_reverted, was_reverted }
import ./changes { Change }
import ./disputes { Disputes }
import ./outline { Outline }
import ./plan_specs { finds_expected, is_fair, is_true_of, made_in, writes_reverted }
import ./redirects
import ./requests { Request }
import ./reverts { Revert }
import ./verdicts { Verdict }

// Returns the request's verdict at its turn, and the new page if that's `applied`. `start` is the
// page before the edit's earlier changes.
pub fn attempt(
  request: Request,
  start: Outline,
  page: Outline,
  reverts: [Revert],
  disputes: Disputes,
) -> (Verdict, Outline?) {
  claim (result.0 is :applied) == (result.1 is not none)
  claim is_fair(result.0, request, reverts, disputes)
  claim (result.0 is :suspended(_)) == disputes.suspended.has(request.rule)
  claim is_true_of(start, page, result.0, request.change.left_in_doubt(page), request, reverts)
  claim if result.1 is some(after) {
    request.change.applies_to(page)
      and finds_expected(request, page)
      and adds_nothing_reverted(reverts, page, after)
  }

  // Nothing else stands in a change's way.
  claim if writes_reverted(request.change, start, page, reverts)
      or disputes.suspended.has(request.rule)
      or not finds_expected(request, page) {
    result.1 is none
  } else {
    identical(result.1, request.change.apply(page))
  }

  if disputes.suspended.get(request.rule) is some(rival) { return (:suspended(rival), none) }
  change = request.change
  if request.expected is some(expected) and change.first_unexpected(page, expected) is some(found) {
    return (:unexpected(expected, found), none)
  }

  (verdict, changed) = attempt_change(change, page)
  after = take changed else return (verdict, none)
  revert = bars.first_barring(change, reverts, start, page, after) else return (:applied, after)
  (:reverted(revert.revision, revert.user), none)
}

// The same for a change that was allowed at its turn, where it picked these calls. So it found what
// it expected, and got in before any suspension that the edit leads to.
pub fn attempt_again(
  change: Change,
  picked: [Size],
  page: Outline,
  reverts: [Revert],
) -> (Verdict, Outline?) {
  claim (result.0 is :applied) == (result.1 is not none)
  claim if result.0 is :applied {
    identical(result.1, made_in(change, picked, page)) and not was_reverted(change, reverts)
  }

  // A reverted change is only here if it had nothing to change at its turn.
  is_reverted = bars.first_with_same_result(change, reverts) is not none
  if change.aim is none {
    ending = attempt_change(change, page)
    return if is_reverted and ending.0 is :applied { (:nothing_to_change, none) } else { ending }
  }

  pending = change.pending_in(page, picked)
  if is_reverted or pending.is_empty() { return (:nothing_to_change, none) }
  (:applied, change.written_at(page, pending))
}

// The same for a change that nothing bars.
pub fn attempt_change(change: Change, page: Outline) -> (Verdict, Outline?) {
  claim identical(result.1, change.apply(page))
  claim (result.0 is :applied) == (result.1 is not none)

  // It's only passed over if no place needs it, or it would break the markup.
  claim (result.0 is :applied | :breaks_markup) == change.applies_to(page)

  if not change.is_needed(page) { return (why_idle(change, page), none) }
  after = change.apply(page) else return (:breaks_markup, none)
  (:applied, after)
}

// Returns the verdict for a change that no sure place needs. The work may still be there to do, in
// a doubtful place or on the page that a redirect leads to, so those reasons come before the
// others.
fn why_idle(change: Change, page: Outline) -> Verdict {
  if change.left_in_doubt(page) > 0 { return :only_doubtful }
  if change.count_results(page) > 0 { return :nothing_to_change }
  if redirects.target(page.text) is some(target) { return :redirect(target) }
  if not change.is_value() { return :nothing_to_change }
  if change.aim is none { return :no_such_parameter }
  if change.picks(page).is_empty() { return :no_matching_call }
  if change.count_results(page, :doubtful) == 0 {
    :no_matching_parameter
  } else {
    :nothing_to_change
  }
}

// Having nothing to change isn't the whole truth while doubtful places still need the change.
pub fn unless_doubtful(verdict: Verdict, left: Size) -> Verdict {
  if left > 0 and verdict is :nothing_to_change { :only_doubtful } else { verdict }
}
