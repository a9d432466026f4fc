// What a page's recorded reverts keep the queue from writing. A revert bars a change in three ways:
// it has the same result, it repeats the value in a call that the revert holds for, or it leaves
// the reverted result in more places.
import ./changes { Change }
import ./outline { Outline }
import ./places { Place }
import ./reverts { Revert }

// ## What's claimed

// A person has reverted this very change, or a rename or a move to the same title.
pub spec fn was_reverted(change: Change, reverts: [Revert]) -> Bool {
  any revert in reverts {
    not revert.only_bars_adding
      and revert.change.to == change.to
      and (revert.change.from is not :parameter(_, _)
        or (revert.change.text == change.text
          and revert.change.conditions() == change.conditions()))
  }
}

pub spec fn adds_nothing_reverted(reverts: [Revert], before: Outline, after: Outline) -> Bool {
  every revert in reverts {
    revert.only_bars_adding
      or revert.change.count_results(after) <= revert.change.count_results(before)
  }
}

// The change would write the reverted value in a call that the revert holds for.
spec fn repeats(change: Change, revert: Revert, start: Outline, page: Outline) -> Bool {
  reverted = revert.change
  change.is_value()
    and change.to == reverted.to
    and change.text == reverted.text
    and (any place in change.pending(page) {
      reverted.aim is none
        or any theirs in held_places(reverted, start, page) { theirs.span == place.span }
    })
    and (not revert.only_bars_adding or any place in change.pending(page) { place.is_gap() })
}

pub spec fn is_barred(
  change: Change,
  reverts: [Revert],
  start: Outline,
  before: Outline,
  after: Outline,
) -> Bool {
  was_reverted(change, reverts)
    or (any revert in reverts { repeats(change, revert, start, before) })
    or not adds_nothing_reverted(reverts, before, after)
}

// ## Finding the revert

// Finds the revert that bars a change that turns `before` into `after`. `start` is the page before
// the edit's earlier changes.
pub fn first_barring(
  change: Change,
  reverts: [Revert],
  start: Outline,
  before: Outline,
  after: Outline,
) -> read Revert? {
  claim (result is not none) == is_barred(change, reverts, start, before, after)

  first_with_same_result(change, reverts)
    else first_repeated(change, reverts, start, before)
    else first_restored(reverts, before, after)
}

// Two renames to one title have the same result, so a revert can't be dodged by way of a third
// title.
pub fn first_with_same_result(change: Change, reverts: [Revert]) -> read Revert? {
  claim (result is not none) == was_reverted(change, reverts)

  reverts.first_where(revert => {
    reverted = revert.change
    not revert.only_bars_adding
      and reverted.to == change.to
      and (not reverted.is_value()
        or (reverted.text == change.text and reverted.conditions() == change.conditions()))
  })
}

// Finds a reverted value that the change would write again, however it picks the calls.
fn first_repeated(
  change: Change,
  reverts: [Revert],
  start: Outline,
  page: Outline,
) -> read Revert? {
  claim (result is not none) == any revert in reverts { repeats(change, revert, start, page) }

  if not change.is_value() or reverts.is_empty() { return none }
  pending = change.pending(page)
  if pending.is_empty() { return none }
  written = Set.of(pending.map(place => place.span))
  adds = pending.any(place => place.is_gap())
  reverts.first_where(revert => {
    reverted = revert.change
    reverted.to == change.to
      and reverted.text == change.text
      and (adds or not revert.only_bars_adding)
      and (reverted.aim is none
        or held_places(reverted, start, page).any(place => written.has(place.span)))
  })
}

// Returns a reverted value's places in the calls that it picks on this page, and in those that it
// picked at the start of the edit, since the edit's own changes can't free a call.
fn held_places(reverted: Change, start: Outline, page: Outline) -> List<Place> {
  :parameter(template, _) = reverted.from else return []
  ids = start.ids_of(template, reverted.picks(start))
  picked = reverted.picks(page) + ids.filter_map(id => page.position_of(template, id))
  reverted.places_in_calls(page, picked)
}

// Finds a reverted change whose result is in more places after than before. A value can hold a link
// or another value, so one kind of request can write just what another kind did.
pub fn first_restored(reverts: [Revert], before: Outline, after: Outline) -> read Revert? {
  claim (result is none) == adds_nothing_reverted(reverts, before, after)

  reverts.first_where(
    revert => not revert.only_bars_adding
      and revert.change.count_results(after) > revert.change.count_results(before)
  )
}
