// The terms in which the claims about an edit's plan are written. None of this runs.
import ./bars { adds_nothing_reverted, was_reverted }
import ./changes { Change }
import ./disputes { Disputes }
import ./outline { Outline }
import ./redirects
import ./requests { Request }
import ./reverts { Revert }
import ./verdicts { Verdict }

// On this page, in an edit of `start`, the change would write a result that a person has reverted.
pub spec fn writes_reverted(
  change: Change,
  start: Outline,
  page: Outline,
  reverts: [Revert],
) -> Bool {
  change.apply(page) is some(after) and bars.is_barred(change, reverts, start, page, after)
}

// A reverted change isn't applied, and a suspended rule is refused.
pub spec fn is_fair(
  verdict: Verdict,
  request: Request,
  reverts: [Revert],
  disputes: Disputes,
) -> Bool {
  (verdict is not :applied or not was_reverted(request.change, reverts))
    and (verdict is :suspended(_) or not disputes.suspended.has(request.rule))
}

pub spec fn are_fair(
  verdicts: [Verdict],
  requests: [Request],
  reverts: [Revert],
  disputes: Disputes,
) -> Bool {
  verdicts.size <= requests.size
    and every i in 0..verdicts.size { is_fair(verdicts[i], requests[i], reverts, disputes) }
}

// The page that's left by making just the applied changes, one after another, each in the calls
// that it picked. It's none if one of them would have changed nothing at its turn.
pub spec fn replayed(
  start: Outline,
  requests: [Request],
  picks: [List<Size>],
  verdicts: [Verdict],
) -> Outline? {
  claim if not verdicts.has(:applied) and picks.size == verdicts.size { identical(result, start) }

  last = verdicts.last() else return start
  picked = try picks.last()
  before = try replayed(start, requests, picks[..picks.size - 1], verdicts[..verdicts.size - 1])
  if last is not :applied { return before }
  made_in((try requests.get(verdicts.size - 1)).change, picked, before)
}

pub spec fn made_in(change: Change, picked: [Size], page: Outline) -> Outline? {
  if change.aim is none { return change.apply(page) }
  pending = change.pending_in(page, picked)
  if pending.is_empty() { none } else { change.written_at(page, pending) }
}

pub spec fn are_picks_at_turns(
  picks: [List<Size>],
  start: Outline,
  requests: [Request],
  verdicts: [Verdict],
) -> Bool {
  picks.size <= requests.size and every i in 0..picks.size {
    picks[i] == requests[i].change.picks(page_at_turn(i, start, requests, verdicts))
  }
}

pub spec fn is_held_back(verdict: Verdict) -> Bool {
  verdict is :reverted(_, _) | :suspended(_) | :unexpected(_, _)
}

// The page that a request finds at its turn. Each earlier change that isn't barred has been made,
// even if it's superseded in the end.
pub spec fn page_at_turn(
  turn: Int,
  start: Outline,
  requests: [Request],
  verdicts: [Verdict],
) -> Outline {
  if turn <= 0 or turn > requests.size or turn > verdicts.size { return start }
  before = page_at_turn(turn - 1, start, requests, verdicts)
  if is_held_back(verdicts[turn - 1]) { return before }
  requests[turn - 1].change.apply(before) else before
}

// The request has no `expect`, or that's the value in every place that it would rewrite.
pub spec fn finds_expected(request: Request, page: Outline) -> Bool {
  expected = request.expected else return true
  every place in request.change.pending(page) {
    page.text.bytes.slice(place.span.start, place.span.end) == expected.bytes
  }
}

// What a verdict says of the page that the request found. `left` doubtful places there need it.
pub spec fn is_true_of(
  start: Outline,
  page: Outline,
  verdict: Verdict,
  left: Int,
  request: Request,
  reverts: [Revert],
) -> Bool {
  change = request.change
  is_idle = not change.applies_to(page)
  is_misdirected = is_idle and left == 0 and change.count_results(page) == 0
  left == change.left_in_doubt(page) and match verdict {
    :suspended(_) => true
    :unexpected(expected, found) => not finds_expected(request, page)
      and request.expected == expected
      and change.first_unexpected(page, expected) == found
    _ if not finds_expected(request, page) => false
    :reverted(_, _) => writes_reverted(change, start, page, reverts)
    :only_doubtful => left > 0 and not writes_reverted(change, start, page, reverts)
    :redirect(target) => is_misdirected and redirects.target(page.text) == target
    else => not writes_reverted(change, start, page, reverts)
      and not (left > 0 and (is_idle or verdict is :nothing_to_change))
      and not (is_misdirected and redirects.target(page.text) is not none)
  }
}

pub spec fn are_true(
  start: Outline,
  requests: [Request],
  verdicts: [Verdict],
  left: [Size],
  reverts: [Revert],
) -> Bool {
  verdicts.size <= requests.size and left.size == verdicts.size and every i in 0..verdicts.size {
    is_true_of(
      start,
      page_at_turn(i, start, requests, verdicts),
      verdicts[i],
      left[i],
      requests[i],
      reverts,
    )
  }
}

// Leaving out superseded changes may only alter the verdict of a request that was allowed.
pub spec fn may_become(at_turn: Verdict, final: Verdict, left: Int) -> Bool {
  final == at_turn
    or (at_turn is :applied | :nothing_to_change and match final {
      :applied | :superseded | :no_such_parameter | :breaks_markup => true
      :nothing_to_change => left == 0
      :only_doubtful => left > 0
      else => false
    })
}

// The pages at the turns depend only on which of the earlier requests were barred.
pub proof fn same_turns(
  count: Int,
  start: Outline,
  requests: [Request],
  one: [Verdict],
  other: [Verdict],
) {
  require 0 <= count <= min(one.size, other.size)
  require every i in 0..count { is_held_back(one[i]) == is_held_back(other[i]) }
  claim every turn in 0..=count {
    identical(page_at_turn(turn, start, requests, one), page_at_turn(turn, start, requests, other))
  }

  if count > 0 { same_turns(count - 1, start, requests, one, other) }
}
