// Works out an edit in two passes. Each request has its turn, and then the changes that later ones
// supersede are left out.
import ./attempts { attempt, attempt_again, unless_doubtful }
import ./bars { adds_nothing_reverted }
import ./changes { Change }
import ./disputes { Disputes, Step }
import ./footprints { Footprints }
import ./outline { Outline }
import ./plan_specs {
  are_fair, are_picks_at_turns, are_true, is_fair, may_become, page_at_turn, replayed, same_turns,
}
import ./requests { Request }
import ./reverts { Revert }
import ./stand_ins { Turn }
import ./verdicts { Verdict }

// An edit that has dealt with the first few requests. `picks` has the calls that each picked at its
// turn.
pub type Draft {
  pub readonly page: Outline,
  footprints: Footprints,
  pub readonly picks: List<List<Size>> = [],
  pub readonly verdicts: List<Verdict> = [],
  pub readonly turns: List<Turn> = [],
}

fn Draft.new(take page: Outline, requests: [Request]) -> Draft {
  Draft { page, footprints: Footprints.new(requests.map(request => request.change)) }
}

fn Draft.add(
  edit self,
  change: Change,
  picked: [Size],
  take verdict: Verdict,
  take changed: Outline?,
) {
  if take changed is some(after) {
    rewritten = change.pending_in(@page, picked)
    @footprints.add(@verdicts.size, change, rewritten, @page, after)
    @turns.push(Turn.of(@verdicts.size, change, picked, @page))
    @page = after
  }

  @pass_over(picked, verdict)
}

fn Draft.pass_over(edit self, picked: [Size], take verdict: Verdict) {
  @picks.push(picked)
  @verdicts.push(verdict)
}

// ## Taking turns

// `steps` has one for each change that was made, and `left` counts the doubtful places that needed
// each request.
pub data FirstDraft { draft: Draft, steps: List<Step>, left: List<Size> }

// Makes each change that's allowed, in the order that they were requested.
pub fn take_turns(
  original: Outline,
  requests: [Request],
  reverts: [Revert],
  take disputes: Disputes,
  page_id: Int,
) -> FirstDraft {
  claim result.draft.is_complete(original, requests, reverts)
  claim are_picks_at_turns(result.draft.picks, original, requests, result.draft.verdicts)
  claim are_fair(result.draft.verdicts, requests, reverts, old disputes)
  claim are_true(original, requests, result.draft.verdicts, result.left, reverts)

  var draft = Draft.new(original, requests), steps = List<Step>(), left = List<Size>()
  for index, request in requests {
    invariant adds_nothing_reverted(reverts, original, draft.page)
    invariant draft.verdicts.size == index and draft.picks.size == index
    invariant are_picks_at_turns(draft.picks, original, requests, draft.verdicts)
    invariant identical(replayed(original, requests, draft.picks, draft.verdicts), draft.page)
    invariant are_fair(draft.verdicts, requests, reverts, old disputes)
    invariant every rule, _ in (old disputes).suspended { disputes.suspended.has(rule) }
    invariant identical(page_at_turn(index, original, requests, draft.verdicts), draft.page)
    invariant are_true(original, requests, draft.verdicts, left, reverts)

    spec earlier = draft.verdicts
    left.push(request.change.left_in_doubt(draft.page))
    picked = request.change.picks(draft.page)
    (verdict, changed) = attempt(request, original, draft.page, reverts, disputes)
    if changed is some(after) {
      step = disputes.step_for(:id(page_id), request, draft.page, after)
      disputes.record(:id(page_id), step)
      steps.push(step)
    }

    draft.add(request.change, picked, verdict, changed)
    proof same_turns(index, original, requests, earlier, draft.verdicts)
  }

  FirstDraft { draft, steps, left }
}

// Each request has been dealt with, and the page has the applied changes and nothing that a
// reverted one wrote.
pub spec fn Draft.is_complete(
  self,
  original: Outline,
  requests: [Request],
  reverts: [Revert],
) -> Bool {
  @verdicts.size == @picks.size == requests.size
    and identical(replayed(original, requests, @picks, @verdicts), @page)
    and adds_nothing_reverted(reverts, original, @page)
}

// ## Leaving out superseded changes

// Leaving out some changes can make others needless. This ends, since none is ever put back.
pub fn Draft.shortened(
  take self,
  original: Outline,
  requests: [Request],
  reverts: [Revert],
  left: [Size],
) -> Draft {
  proved require @is_complete(original, requests, reverts) and left.size == requests.size
  claim result.is_complete(original, requests, reverts)
  claim result.follows_from(old self, requests, reverts, left)

  var draft = take self
  loop {
    superseded = draft.footprints.superseded().to_leave_out
    if superseded.is_empty() { return draft }
    shorter = draft.without(superseded, original, requests, reverts, left)

    // A link that keeps its spelling could complete a value that was reverted.
    if bars.first_restored(reverts, original, shorter.page) is not none { return draft }
    draft = shorter
  }
}

// Each request has picked the same calls. Only an allowed one has another verdict, and it doesn't
// become applied if it was reverted.
pub spec fn Draft.follows_from(
  self,
  earlier: Draft,
  requests: [Request],
  reverts: [Revert],
  left: [Size],
) -> Bool {
  @picks == earlier.picks
    and @verdicts.size == earlier.verdicts.size == requests.size == left.size
    and every i in 0..requests.size {
      may_become(earlier.verdicts[i], @verdicts[i], left[i])
        and (@verdicts[i] == earlier.verdicts[i]
          or is_fair(@verdicts[i], requests[i], reverts, Disputes.new()))
    }
}

// Starting again without the superseded changes keeps the spelling of what they'd have touched.
// No request picks its calls anew, since it may have picked them by what one of those wrote.
fn Draft.without(
  self,
  superseded: Set<Int>,
  original: Outline,
  requests: [Request],
  reverts: [Revert],
  left: [Size],
) -> Draft {
  proved require @verdicts.size == @picks.size == requests.size == left.size
  claim identical(replayed(original, requests, result.picks, result.verdicts), result.page)
  claim result.follows_from(self, requests, reverts, left)

  var draft = Draft.new(original, requests)
  for index, request in requests {
    invariant draft.verdicts.size == index and draft.picks == @picks[..index]
    invariant identical(replayed(original, requests, draft.picks, draft.verdicts), draft.page)

    picked = @picks[index]
    if @verdicts[index] is :applied and superseded.has(index) {
      draft.pass_over(picked, :superseded)
    } else if @has_to_try_again(request.change, @verdicts[index]) {
      (verdict, changed) = attempt_again(request.change, picked, draft.page, reverts)

      // This isn't the page that it found at its turn, which is the one that reverts, doubtful
      // places and redirects are judged by.
      if verdict is :applied | :no_such_parameter | :breaks_markup {
        draft.add(request.change, picked, verdict, changed)
      } else {
        draft.pass_over(picked, unless_doubtful(:nothing_to_change, left[index]))
      }
    } else {
      draft.pass_over(picked, @verdicts[index])
    }
  }

  draft
}

// A value that needed no change may owe its spelling to a rename that's now left out. With an aim,
// the page's end doesn't show whether it was overwritten, so it's only tried again if it has a
// link.
fn Draft.has_to_try_again(self, change: Change, verdict: Verdict) -> Bool {
  may_owe_spelling = change.is_value() and (change.aim is none or change.text.contains("[["))
  verdict is :applied
    or (verdict is :nothing_to_change and may_owe_spelling and not change.is_needed(@page))
}

// Returns the positions of the superseded changes that stay in, since others count on the calls
// that they shape.
pub fn Draft.kept_for_calls(self, requests: [Request]) -> Set<Int> {
  if requests.all(request => request.change.aim is none) { return Set() }
  @footprints.superseded().to_keep
}
