// Finds the edits that take a parameter out of a call. A new call that never had it is no such
// edit.
import ./calls { Call }
import ./changes { Change }
import ./outline { Outline }

// How many calls have a parameter, and how many lack it.
data Tally { having: Int = 0, lacking: Int = 0 }

fn Tally.count(edit self, has_it: Bool) {
  if has_it { @having += 1 } else { @lacking += 1 }
}

fn Tally.has_lost_since(self, before: Tally) -> Bool {
  @lacking > before.lacking and @having < before.having
}

// The calls that a change picks, in all and by what else they hold.
data Census { all: Tally = Tally {}, by_rest: Map<Int, Tally> = Map() }

// Says whether an edit takes the change's parameter out of a call that it picks. `before` is none
// if the earlier text is unknown.
pub fn takes_out(change: Change, before: Outline?, after: Outline) -> Bool {
  :parameter(template, name) = change.from else return false
  left = picked(change, template, after)
  if left.all(call => call.has(name)) { return false }
  page = before else return true

  had = census(picked(change, template, page), name, page.text)
  now = census(left, name, after.text)

  // If none has it now, the call may have been deleted first and put back without it. The totals
  // would also miss an edit that adds or deletes other rows to match.
  now.all.has_lost_since(had.all)
    or (now.all.having == 0 and now.all.lacking > had.all.lacking)
    or had.by_rest.any((rest, tally) => now.by_rest.get(rest)?.has_lost_since(tally) == true)
}

fn picked(change: Change, template: Str, page: Outline) -> List<read Call> {
  all = page.calls_of(template)
  page.matching(template, change.conditions()).map(at => all[at])
}

fn census(found: [read Call], name: Str, text: Str) -> Census {
  var counted = Census {}
  for call in found {
    has_it = call.has(name)
    counted.all.count(has_it)
    counted.by_rest.get_or_insert(call.key_without(name, text), Tally {}).count(has_it)
  }

  counted
}
