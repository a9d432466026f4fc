// Combines the requests for a page into one edit.
import ./bars { adds_nothing_reverted, was_reverted }
import ./changes { Change }
import ./disputes { Disputes, Step }
import ./footprints { Footprint, Scope }
import ./outline { Outline }
import ./redirects
import ./requests { Request }
import ./reverts { Revert }
import ./stand_ins { Turn }
import ./verdicts { Verdict }

// There's a verdict for each request, which stands once `text` is the page's text. If none of them
// is `applied`, it already is. `steps` includes the changes that were superseded, so rules that
// cancel each other out are noticed too. `left` counts the doubtful places that needed each request
// at its turn. `stand_ins` have to be watched along with the applied changes. For the claims,
// `picks` has the calls that each one picked, and `made` says `applied` of each whose change went
// into the text.
pub data Plan {
  text: Text,
  verdicts: List<Verdict>,
  steps: List<Step>,
  left: List<Size>,
  stand_ins: List<Change>,
  picks: List<List<Size>>,
  made: List<Verdict>,
}

pub fn Plan.needs_save(self) -> Bool { @verdicts.has(:applied) }

// Returns the verdicts for a save that made no revision. What would have been unnecessary may have
// been so only because of what was applied, so that ends in the same way.
pub fn Plan.verdicts_without_save(self, instead: Verdict) -> List<Verdict> {
  claim every i, verdict in result { verdict is not :nothing_to_change or @left[i] == 0 }

  List.filled_by(@verdicts.size, i => {
    if @verdicts[i].outcome() is :refused {
      @verdicts[i]
    } else {
      unless_doubtful(instead, @left[i])
    }
  })
}

// Having nothing to change isn't the whole truth while doubtful places still need the change.
fn unless_doubtful(verdict: Verdict, left: Size) -> Verdict {
  if left > 0 and verdict is :nothing_to_change { :only_doubtful } else { verdict }
}

// On this page, in an edit of `start`, the change would write a result that a person has reverted.
spec fn writes_reverted(change: Change, start: Outline, page: Outline, reverts: [Revert]) -> Bool {
  change.apply(page) is some(after) and bars.is_barred(change, reverts, start, page, after)
}

// A reverted change isn't applied, and a suspended rule is refused.
spec fn is_fair(verdict: Verdict, request: Request, reverts: [Revert], disputes: Disputes) -> Bool {
  (verdict is not :applied or not was_reverted(request.change, reverts))
    and (verdict is :suspended(_) or not disputes.suspended.has(request.rule))
}

spec fn are_fair(
  verdicts: [Verdict],
  requests: [Request],
  reverts: [Revert],
  disputes: Disputes,
) -> Bool {
  verdicts.size <= requests.size
    and every i in 0..verdicts.size { is_fair(verdicts[i], requests[i], reverts, disputes) }
}

// The page that's left by making just the applied changes, one after another, each in the calls
// that it picked. It's none if one of them would have changed nothing at its turn.
spec fn replayed(
  start: Outline,
  requests: [Request],
  picks: [List<Size>],
  verdicts: [Verdict],
) -> Outline? {
  claim if not verdicts.has(:applied) and picks.size == verdicts.size { identical(result, start) }

  last = verdicts.last() else return start
  picked = try picks.last()
  before = try replayed(start, requests, picks[..picks.size - 1], verdicts[..verdicts.size - 1])
  if last is not :applied { return before }
  made_in((try requests.get(verdicts.size - 1)).change, picked, before)
}

spec fn made_in(change: Change, picked: [Size], page: Outline) -> Outline? {
  if change.aim is none { return change.apply(page) }
  pending = change.pending_in(page, picked)
  if pending.is_empty() { none } else { change.written_at(page, pending) }
}

spec fn are_picks_at_turns(
  picks: [List<Size>],
  start: Outline,
  requests: [Request],
  verdicts: [Verdict],
) -> Bool {
  picks.size <= requests.size and every i in 0..picks.size {
    picks[i] == requests[i].change.picks(page_at_turn(i, start, requests, verdicts))
  }
}

spec fn is_barred(verdict: Verdict) -> Bool {
  verdict is :reverted(_, _) | :suspended(_) | :unexpected(_, _)
}

// The page that a request finds at its turn. Each earlier change that isn't barred has been made,
// even if it's superseded in the end.
spec fn page_at_turn(
  turn: Int,
  start: Outline,
  requests: [Request],
  verdicts: [Verdict],
) -> Outline {
  if turn <= 0 or turn > requests.size or turn > verdicts.size { return start }
  before = page_at_turn(turn - 1, start, requests, verdicts)
  if is_barred(verdicts[turn - 1]) { return before }
  requests[turn - 1].change.apply(before) else before
}

// The request has no `expect`, or that's the value in every place that it would rewrite.
spec fn finds_expected(request: Request, page: Outline) -> Bool {
  expected = request.expected else return true
  every place in request.change.pending(page) {
    page.text.bytes.slice(place.span.start, place.span.end) == expected.bytes
  }
}

// What a verdict says of the page that the request found. `left` doubtful places there need it.
spec fn is_true_of(
  start: Outline,
  page: Outline,
  verdict: Verdict,
  left: Int,
  request: Request,
  reverts: [Revert],
) -> Bool {
  change = request.change
  is_idle = not change.applies_to(page)
  is_misdirected = is_idle and left == 0 and change.results(page).size == 0
  left == change.left_in_doubt(page) and match verdict {
    :suspended(_) => true
    :unexpected(expected, found) => not finds_expected(request, page)
      and request.expected == expected
      and change.first_unexpected(page, expected) == found
    _ if not finds_expected(request, page) => false
    :reverted(_, _) => writes_reverted(change, start, page, reverts)
    :only_doubtful => left > 0 and not writes_reverted(change, start, page, reverts)
    :redirect(target) => is_misdirected and redirects.target(page.text) == target
    else => not writes_reverted(change, start, page, reverts)
      and not (left > 0 and (is_idle or verdict is :nothing_to_change))
      and not (is_misdirected and redirects.target(page.text) is not none)
  }
}

spec fn are_true(
  start: Outline,
  requests: [Request],
  verdicts: [Verdict],
  left: [Size],
  reverts: [Revert],
) -> Bool {
  verdicts.size <= requests.size and left.size == verdicts.size and every i in 0..verdicts.size {
    is_true_of(
      start,
      page_at_turn(i, start, requests, verdicts),
      verdicts[i],
      left[i],
      requests[i],
      reverts,
    )
  }
}

// Leaving out superseded changes may only alter the verdict of a request that was allowed.
spec fn may_become(at_turn: Verdict, final: Verdict, left: Int) -> Bool {
  final == at_turn
    or (at_turn is :applied | :nothing_to_change and match final {
      :applied | :superseded | :no_such_parameter | :breaks_markup => true
      :nothing_to_change => left == 0
      :only_doubtful => left > 0
      else => false
    })
}

// The pages at the turns depend only on which of the earlier requests were barred.
proof fn same_turns(
  count: Int,
  start: Outline,
  requests: [Request],
  one: [Verdict],
  other: [Verdict],
) {
  require 0 <= count <= min(one.size, other.size)
  require every i in 0..count { is_barred(one[i]) == is_barred(other[i]) }
  claim every turn in 0..=count {
    identical(page_at_turn(turn, start, requests, one), page_at_turn(turn, start, requests, other))
  }

  if count > 0 { same_turns(count - 1, start, requests, one, other) }
}

// Makes the changes in the order that they were requested.
pub fn combine(
  text: Str,
  requests: [Request],
  reverts: [Revert],
  take disputes: Disputes,
  page_id: Int,
) -> Plan {
  // Every request gets a verdict, and some are applied just when the text changes.
  claim result.verdicts.size == requests.size
  claim result.needs_save() == (result.text != text)

  // The text has the changes that were made, in the calls that they picked at their turns, and no
  // other difference.
  claim replayed(Outline.of(text), requests, result.picks, result.made) is some(page)
    and page.text == result.text
  claim result.picks.size == requests.size
    and are_picks_at_turns(result.picks, Outline.of(text), requests, result.verdicts)

  // Those are the applied ones. Only in an edit that picks calls may superseded ones be among them.
  claim result.made.size == requests.size and every i in 0..requests.size {
    result.made[i] == result.verdicts[i]
      or (result.verdicts[i] is :superseded
        and any request in requests { request.change.aim is not none })
  }

  // None of those is one that a person has reverted, or that a suspended rule asks for.
  claim are_fair(result.verdicts, requests, reverts, old disputes)
  claim are_fair(result.made, requests, reverts, old disputes)

  // Each verdict is true of the page at that request's turn.
  claim are_true(Outline.of(text), requests, result.verdicts, result.left, reverts)

  // Whichever requests it's made of, the edit adds nothing that a reverted change wrote.
  claim if replayed(Outline.of(text), requests, result.picks, result.made) is some(page) {
    adds_nothing_reverted(reverts, Outline.of(text), page)
  }

  original = Outline.of(text)
  var draft = Draft.new(original, requests), steps = List<Step>(), left = List<Size>()
  for index, request in requests {
    invariant adds_nothing_reverted(reverts, original, draft.page)
    invariant draft.verdicts.size == index and draft.picks.size == index
    invariant are_picks_at_turns(draft.picks, original, requests, draft.verdicts)
    invariant identical(replayed(original, requests, draft.picks, draft.verdicts), draft.page)
    invariant are_fair(draft.verdicts, requests, reverts, old disputes)
    invariant every rule, _ in (old disputes).suspended { disputes.suspended.has(rule) }
    invariant identical(page_at_turn(index, original, requests, draft.verdicts), draft.page)
    invariant are_true(original, requests, draft.verdicts, left, reverts)

    spec earlier = draft.verdicts
    left.push(request.change.left_in_doubt(draft.page))
    picked = request.change.picks(draft.page)
    (verdict, changed) = attempt(request, original, draft.page, reverts, disputes)
    if changed is some(after) {
      step = disputes.step_for(:id(page_id), request, draft.page, after)
      disputes.record(:id(page_id), step)
      steps.push(step)
    }

    draft.add(request.change, picked, verdict, changed)
    proof same_turns(index, original, requests, earlier, draft.verdicts)
  }

  spec at_turns = draft.verdicts
  spec picks = draft.picks

  // Leaving out some changes can make others needless. This ends, since none is ever put back.
  loop {
    invariant are_fair(draft.verdicts, requests, reverts, old disputes)
    invariant identical(replayed(original, requests, draft.picks, draft.verdicts), draft.page)
    invariant adds_nothing_reverted(reverts, original, draft.page)
    invariant draft.verdicts.size == requests.size and draft.picks == picks
    invariant every i in 0..requests.size { may_become(at_turns[i], draft.verdicts[i], left[i]) }

    superseded = footprints.superseded(draft.footprints).to_leave_out
    if superseded.is_empty() { break }
    shorter = draft.without(superseded, original, requests, reverts, left)

    // A link that keeps its spelling could complete a value that was reverted.
    if bars.first_restored(reverts, original, shorter.page) is not none { break }
    draft = shorter
  }

  // An edit that changes nothing is never sent.
  var made = copy draft.verdicts
  if draft.page.text == text {
    made = made.map(verdict => if verdict is :applied { :superseded } else { verdict })
  }

  is_aimed = requests.any(request => request.change.aim is not none)
  kept = if is_aimed { footprints.superseded(draft.footprints).to_keep } else { Set() }
  verdicts = with_superseded(made, kept)
  proof same_turns(requests.size, original, requests, at_turns, verdicts)
  Plan {
    text: draft.page.text,
    verdicts,
    steps,
    left,
    stand_ins: stand_ins.for_edit(draft.turns, verdicts, original, draft.page),
    picks: draft.picks,
    made,
  }
}

// Marks the changes that were only made for the calls that they shape. The last is never one, since
// nothing comes after to overwrite it.
fn with_superseded(made: [Verdict], kept: Set<Int>) -> List<Verdict> {
  claim result.has(:applied) == made.has(:applied)
  claim result.size == made.size and every i in 0..made.size {
    result[i] == made[i] or (kept.has(i) and made[i] is :applied and result[i] is :superseded)
  }

  last = made.find_last_where(verdict => verdict is :applied) else return made
  List.filled_by(made.size, i => {
    if i < last and kept.has(i) and made[i] is :applied { Verdict.superseded } else { made[i] }
  })
}

// An edit that has dealt with the first few requests. `picks` has the calls that each picked at its
// turn.
type Draft {
  page: Outline,
  scope: Scope,
  picks: List<List<Size>> = [],
  verdicts: List<Verdict> = [],
  footprints: List<Footprint> = [],
  turns: List<Turn> = [],
}

fn Draft.new(take page: Outline, requests: [Request]) -> Draft {
  Draft { page, scope: Scope.of(requests.map(request => request.change)) }
}

fn Draft.add(
  edit self,
  change: Change,
  picked: [Size],
  take verdict: Verdict,
  take changed: Outline?,
) {
  if take changed is some(after) {
    rewritten = change.pending_in(@page, picked)
    @footprints.push(Footprint.of(@verdicts.size, change, rewritten, @page, after, @scope))
    @turns.push(Turn.of(@verdicts.size, change, picked, @page))
    @page = after
  }

  @pass_over(picked, verdict)
}

fn Draft.pass_over(edit self, picked: [Size], take verdict: Verdict) {
  @picks.push(picked)
  @verdicts.push(verdict)
}

// Starting again without the superseded changes keeps the spelling of what they'd have touched.
// No request picks its calls anew, since it may have picked them by what one of those wrote.
fn Draft.without(
  self,
  superseded: Set<Int>,
  original: Outline,
  requests: [Request],
  reverts: [Revert],
  left: [Size],
) -> Draft {
  proved require @verdicts.size == @picks.size == requests.size == left.size
  claim result.verdicts.size == requests.size and result.picks == @picks
  claim identical(replayed(original, requests, result.picks, result.verdicts), result.page)
  claim every i in 0..requests.size {
    may_become(@verdicts[i], result.verdicts[i], left[i])
      and (result.verdicts[i] == @verdicts[i]
        or is_fair(result.verdicts[i], requests[i], reverts, Disputes.new()))
  }

  var draft = Draft.new(original, requests)
  for index, request in requests {
    invariant draft.verdicts.size == index and draft.picks == @picks[..index]
    invariant identical(replayed(original, requests, draft.picks, draft.verdicts), draft.page)

    picked = @picks[index]
    if @verdicts[index] is :applied and superseded.has(index) {
      draft.pass_over(picked, :superseded)
    } else if @has_to_try_again(request.change, @verdicts[index]) {
      (verdict, changed) = attempt_again(request.change, picked, draft.page, reverts)

      // This isn't the page that it found at its turn, which is the one that reverts, doubtful
      // places and redirects are judged by.
      if verdict is :applied | :no_such_parameter | :breaks_markup {
        draft.add(request.change, picked, verdict, changed)
      } else {
        draft.pass_over(picked, unless_doubtful(:nothing_to_change, left[index]))
      }
    } else {
      draft.pass_over(picked, @verdicts[index])
    }
  }

  draft
}

// A value that needed no change may owe its spelling to a rename that's now left out. With an aim,
// the page's end doesn't show whether it was overwritten, so it's only tried again if it has a
// link.
fn Draft.has_to_try_again(self, change: Change, verdict: Verdict) -> Bool {
  may_owe_spelling = change.is_value() and (change.aim is none or change.text.contains("[["))
  verdict is :applied
    or (verdict is :nothing_to_change and may_owe_spelling and not change.is_needed(@page))
}

// Returns the verdicts of the requests that come before the first one that would change the page.
// Those needn't wait for a turn to save.
pub fn verdicts_before_any_change(
  text: Str,
  requests: [Request],
  disputes: Disputes,
) -> List<Verdict> {
  // None of them changes the page, so each is true of the page as it was read.
  claim result.size <= requests.size and every i, verdict in result {
    page = Outline.of(text)
    is_true_of(page, page, verdict, requests[i].change.left_in_doubt(page), requests[i], [])
  }

  page = Outline.of(text)
  var verdicts = List<Verdict>()
  for request in requests {
    (verdict, _) = attempt(request, page, page, [], disputes)
    if verdict is :applied { break }
    verdicts.push(verdict)
  }

  verdicts
}

// Returns the request's verdict at its turn, and the new page if that's `applied`. `start` is the
// page before the edit's earlier changes.
fn attempt(
  request: Request,
  start: Outline,
  page: Outline,
  reverts: [Revert],
  disputes: Disputes,
) -> (Verdict, Outline?) {
  claim (result.0 is :applied) == (result.1 is not none)
  claim is_fair(result.0, request, reverts, disputes)
  claim (result.0 is :suspended(_)) == disputes.suspended.has(request.rule)
  claim is_true_of(start, page, result.0, request.change.left_in_doubt(page), request, reverts)
  claim if result.1 is some(after) {
    request.change.applies_to(page)
      and finds_expected(request, page)
      and adds_nothing_reverted(reverts, page, after)
  }

  // Nothing else stands in a change's way.
  claim if writes_reverted(request.change, start, page, reverts)
      or disputes.suspended.has(request.rule)
      or not finds_expected(request, page) {
    result.1 is none
  } else {
    identical(result.1, request.change.apply(page))
  }

  if disputes.suspended.get(request.rule) is some(rival) { return (:suspended(rival), none) }
  change = request.change
  if request.expected is some(expected) and change.first_unexpected(page, expected) is some(found) {
    return (:unexpected(expected, found), none)
  }

  after = change.apply(page) else return (why_unchanged(change, page), none)
  revert = bars.first_barring(change, reverts, start, page, after) else return (:applied, after)
  (:reverted(revert.revision, revert.user), none)
}

// The same for a change that was allowed at its turn, where it picked these calls. So it found what
// it expected, and got in before any suspension that the edit leads to.
fn attempt_again(
  change: Change,
  picked: [Size],
  page: Outline,
  reverts: [Revert],
) -> (Verdict, Outline?) {
  claim (result.0 is :applied) == (result.1 is not none)
  claim if result.0 is :applied {
    identical(result.1, made_in(change, picked, page)) and not was_reverted(change, reverts)
  }

  // A reverted change is only here if it had nothing to change at its turn.
  is_reverted = bars.first_with_same_result(change, reverts) is not none
  if change.aim is none {
    after = change.apply(page) else return (why_unchanged(change, page), none)
    return if is_reverted { (:nothing_to_change, none) } else { (:applied, after) }
  }

  pending = change.pending_in(page, picked)
  if is_reverted or pending.is_empty() { return (:nothing_to_change, none) }
  (:applied, change.written_at(page, pending))
}

// Returns the verdict for a change that `apply` didn't make. The work may still be there to do, in
// a doubtful place or on the page that a redirect leads to, so those reasons come before the
// others.
pub fn why_unchanged(change: Change, page: Outline) -> Verdict {
  // A change that some place needs is only passed over because it would break the markup.
  claim (result is :breaks_markup) == change.applies_to(page)

  if change.is_needed(page) { return :breaks_markup }
  if change.left_in_doubt(page) > 0 { return :only_doubtful }
  if not change.results(page).is_empty() { return :nothing_to_change }
  if redirects.target(page.text) is some(target) { return :redirect(target) }
  if not change.is_value() { return :nothing_to_change }
  if change.aim is none { return :no_such_parameter }
  if change.picks(page).is_empty() { return :no_matching_call }
  if change.results(page, :doubtful).is_empty() {
    :no_matching_parameter
  } else {
    :nothing_to_change
  }
}
