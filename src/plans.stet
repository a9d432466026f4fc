// Combines the requests for a page into one edit.
import ./attempts { attempt, attempt_again, unless_doubtful }
import ./bars { adds_nothing_reverted, was_reverted }
import ./changes { Change }
import ./disputes { Disputes, Step }
import ./footprints { Footprint, Scope }
import ./outline { Outline }
import ./plan_specs {
  are_fair, are_picks_at_turns, are_true, is_fair, is_true_of, may_become, page_at_turn, replayed,
  same_turns,
}
import ./requests { Request }
import ./reverts { Revert }
import ./stand_ins { Turn }
import ./verdicts { Verdict }

// There's a verdict for each request, which stands once `text` is the page's text. If none of them
// is `applied`, it already is. `steps` includes the changes that were superseded, so rules that
// cancel each other out are noticed too. `left` counts the doubtful places that needed each request
// at its turn. `stand_ins` have to be watched along with the applied changes. For the claims,
// `picks` has the calls that each one picked, and `made` says `applied` of each whose change went
// into the text.
pub data Plan {
  text: Text,
  verdicts: List<Verdict>,
  steps: List<Step>,
  left: List<Size>,
  stand_ins: List<Change>,
  picks: List<List<Size>>,
  made: List<Verdict>,
}

pub fn Plan.needs_save(self) -> Bool { @verdicts.has(:applied) }

// Returns the verdicts for a save that made no revision. What would have been unnecessary may have
// been so only because of what was applied, so that ends in the same way.
pub fn Plan.verdicts_without_save(self, instead: Verdict) -> List<Verdict> {
  claim every i, verdict in result { verdict is not :nothing_to_change or @left[i] == 0 }

  List.filled_by(@verdicts.size, i => {
    if @verdicts[i].outcome() is :refused {
      @verdicts[i]
    } else {
      unless_doubtful(instead, @left[i])
    }
  })
}

// Makes the changes in the order that they were requested.
pub fn combine(
  text: Str,
  requests: [Request],
  reverts: [Revert],
  take disputes: Disputes,
  page_id: Int,
) -> Plan {
  // Every request gets a verdict, and some are applied just when the text changes.
  claim result.verdicts.size == requests.size
  claim result.needs_save() == (result.text != text)

  // The text has the changes that were made, in the calls that they picked at their turns, and no
  // other difference.
  claim replayed(Outline.of(text), requests, result.picks, result.made) is some(page)
    and page.text == result.text
  claim result.picks.size == requests.size
    and are_picks_at_turns(result.picks, Outline.of(text), requests, result.verdicts)

  // Those are the applied ones. Only in an edit that picks calls may superseded ones be among them.
  claim result.made.size == requests.size and every i in 0..requests.size {
    result.made[i] == result.verdicts[i]
      or (result.verdicts[i] is :superseded
        and any request in requests { request.change.aim is not none })
  }

  // None of those is one that a person has reverted, or that a suspended rule asks for.
  claim are_fair(result.verdicts, requests, reverts, old disputes)
  claim are_fair(result.made, requests, reverts, old disputes)

  // Each verdict is true of the page at that request's turn.
  claim are_true(Outline.of(text), requests, result.verdicts, result.left, reverts)

  // Whichever requests it's made of, the edit adds nothing that a reverted change wrote.
  claim if replayed(Outline.of(text), requests, result.picks, result.made) is some(page) {
    adds_nothing_reverted(reverts, Outline.of(text), page)
  }

  original = Outline.of(text)
  var draft = Draft.new(original, requests), steps = List<Step>(), left = List<Size>()
  for index, request in requests {
    invariant adds_nothing_reverted(reverts, original, draft.page)
    invariant draft.verdicts.size == index and draft.picks.size == index
    invariant are_picks_at_turns(draft.picks, original, requests, draft.verdicts)
    invariant identical(replayed(original, requests, draft.picks, draft.verdicts), draft.page)
    invariant are_fair(draft.verdicts, requests, reverts, old disputes)
    invariant every rule, _ in (old disputes).suspended { disputes.suspended.has(rule) }
    invariant identical(page_at_turn(index, original, requests, draft.verdicts), draft.page)
    invariant are_true(original, requests, draft.verdicts, left, reverts)

    spec earlier = draft.verdicts
    left.push(request.change.left_in_doubt(draft.page))
    picked = request.change.picks(draft.page)
    (verdict, changed) = attempt(request, original, draft.page, reverts, disputes)
    if changed is some(after) {
      step = disputes.step_for(:id(page_id), request, draft.page, after)
      disputes.record(:id(page_id), step)
      steps.push(step)
    }

    draft.add(request.change, picked, verdict, changed)
    proof same_turns(index, original, requests, earlier, draft.verdicts)
  }

  spec at_turns = draft.verdicts
  spec picks = draft.picks

  // Leaving out some changes can make others needless. This ends, since none is ever put back.
  loop {
    invariant are_fair(draft.verdicts, requests, reverts, old disputes)
    invariant identical(replayed(original, requests, draft.picks, draft.verdicts), draft.page)
    invariant adds_nothing_reverted(reverts, original, draft.page)
    invariant draft.verdicts.size == requests.size and draft.picks == picks
    invariant every i in 0..requests.size { may_become(at_turns[i], draft.verdicts[i], left[i]) }

    superseded = footprints.superseded(draft.footprints).to_leave_out
    if superseded.is_empty() { break }
    shorter = draft.without(superseded, original, requests, reverts, left)

    // A link that keeps its spelling could complete a value that was reverted.
    if bars.first_restored(reverts, original, shorter.page) is not none { break }
    draft = shorter
  }

  // An edit that changes nothing is never sent.
  var made = copy draft.verdicts
  if draft.page.text == text {
    made = made.map(verdict => if verdict is :applied { :superseded } else { verdict })
  }

  is_aimed = requests.any(request => request.change.aim is not none)
  kept = if is_aimed { footprints.superseded(draft.footprints).to_keep } else { Set() }
  verdicts = with_superseded(made, kept)
  proof same_turns(requests.size, original, requests, at_turns, verdicts)
  Plan {
    text: draft.page.text,
    verdicts,
    steps,
    left,
    stand_ins: stand_ins.for_edit(draft.turns, verdicts, original, draft.page),
    picks: draft.picks,
    made,
  }
}

// Marks the changes that were only made for the calls that they shape. The last is never one, since
// nothing comes after to overwrite it.
fn with_superseded(made: [Verdict], kept: Set<Int>) -> List<Verdict> {
  claim result.has(:applied) == made.has(:applied)
  claim result.size == made.size and every i in 0..made.size {
    result[i] == made[i] or (kept.has(i) and made[i] is :applied and result[i] is :superseded)
  }

  last = made.find_last_where(verdict => verdict is :applied) else return made
  List.filled_by(made.size, i => {
    if i < last and kept.has(i) and made[i] is :applied { Verdict.superseded } else { made[i] }
  })
}

// An edit that has dealt with the first few requests. `picks` has the calls that each picked at its
// turn.
type Draft {
  page: Outline,
  scope: Scope,
  picks: List<List<Size>> = [],
  verdicts: List<Verdict> = [],
  footprints: List<Footprint> = [],
  turns: List<Turn> = [],
}

fn Draft.new(take page: Outline, requests: [Request]) -> Draft {
  Draft { page, scope: Scope.of(requests.map(request => request.change)) }
}

fn Draft.add(
  edit self,
  change: Change,
  picked: [Size],
  take verdict: Verdict,
  take changed: Outline?,
) {
  if take changed is some(after) {
    rewritten = change.pending_in(@page, picked)
    @footprints.push(Footprint.of(@verdicts.size, change, rewritten, @page, after, @scope))
    @turns.push(Turn.of(@verdicts.size, change, picked, @page))
    @page = after
  }

  @pass_over(picked, verdict)
}

fn Draft.pass_over(edit self, picked: [Size], take verdict: Verdict) {
  @picks.push(picked)
  @verdicts.push(verdict)
}

// Starting again without the superseded changes keeps the spelling of what they'd have touched.
// No request picks its calls anew, since it may have picked them by what one of those wrote.
fn Draft.without(
  self,
  superseded: Set<Int>,
  original: Outline,
  requests: [Request],
  reverts: [Revert],
  left: [Size],
) -> Draft {
  proved require @verdicts.size == @picks.size == requests.size == left.size
  claim result.verdicts.size == requests.size and result.picks == @picks
  claim identical(replayed(original, requests, result.picks, result.verdicts), result.page)
  claim every i in 0..requests.size {
    may_become(@verdicts[i], result.verdicts[i], left[i])
      and (result.verdicts[i] == @verdicts[i]
        or is_fair(result.verdicts[i], requests[i], reverts, Disputes.new()))
  }

  var draft = Draft.new(original, requests)
  for index, request in requests {
    invariant draft.verdicts.size == index and draft.picks == @picks[..index]
    invariant identical(replayed(original, requests, draft.picks, draft.verdicts), draft.page)

    picked = @picks[index]
    if @verdicts[index] is :applied and superseded.has(index) {
      draft.pass_over(picked, :superseded)
    } else if @has_to_try_again(request.change, @verdicts[index]) {
      (verdict, changed) = attempt_again(request.change, picked, draft.page, reverts)

      // This isn't the page that it found at its turn, which is the one that reverts, doubtful
      // places and redirects are judged by.
      if verdict is :applied | :no_such_parameter | :breaks_markup {
        draft.add(request.change, picked, verdict, changed)
      } else {
        draft.pass_over(picked, unless_doubtful(:nothing_to_change, left[index]))
      }
    } else {
      draft.pass_over(picked, @verdicts[index])
    }
  }

  draft
}

// A value that needed no change may owe its spelling to a rename that's now left out. With an aim,
// the page's end doesn't show whether it was overwritten, so it's only tried again if it has a
// link.
fn Draft.has_to_try_again(self, change: Change, verdict: Verdict) -> Bool {
  may_owe_spelling = change.is_value() and (change.aim is none or change.text.contains("[["))
  verdict is :applied
    or (verdict is :nothing_to_change and may_owe_spelling and not change.is_needed(@page))
}

// Returns the verdicts of the requests that come before the first one that would change the page.
// Those needn't wait for a turn to save.
pub fn verdicts_before_any_change(
  text: Str,
  requests: [Request],
  disputes: Disputes,
) -> List<Verdict> {
  // None of them changes the page, so each is true of the page as it was read.
  claim result.size <= requests.size and every i, verdict in result {
    page = Outline.of(text)
    is_true_of(page, page, verdict, requests[i].change.left_in_doubt(page), requests[i], [])
  }

  page = Outline.of(text)
  var verdicts = List<Verdict>()
  for request in requests {
    (verdict, _) = attempt(request, page, page, [], disputes)
    if verdict is :applied { break }
    verdicts.push(verdict)
  }

  verdicts
}
