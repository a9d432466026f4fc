// A change is watched in the calls that its `where` picks. But a call may only match partway
// through an edit, because of what the other changes write. Then a stand-in is watched too: the
// same value, with a `where` that picks that call both before the edit and after it.
import ./calls { CallId, Condition }
import ./changes { Aim, Change }
import ./outline { Outline }
import ./verdicts { Verdict }

// A change that went into an edit, and the calls that it picked. `index` is its request's position.
pub type Turn { index: Int, change: Change, picked: Set<CallId> }

pub fn Turn.of(index: Int, change: Change, picked: [Size], page: Outline) -> Turn {
  ids = if change.to is :parameter(template, _) { page.ids_of(template, picked) } else { [] }
  Turn { index, change, picked: Set.of(ids) }
}

// Returns the stand-ins for the changes that were applied.
pub fn for_edit(
  turns: [Turn],
  verdicts: [Verdict],
  before: Outline,
  after: Outline,
) -> List<Change> {
  turns.flat_map(turn => if verdicts[turn.index] is :applied {
    for_turn(turn, turns, before, after)
  } else {
    []
  })
}

fn for_turn(turn: Turn, turns: [Turn], before: Outline, after: Outline) -> List<Change> {
  Turn { change, picked, .. } = turn
  :parameter(template, name) = change.to else return []
  own = change.conditions()
  if own.is_empty() { return [] }

  var ends = [End { page: before, template, picked }, End { page: after, template, picked }]
  var wheres = Set<List<Condition>>()
  for id in picked {
    if ends.all(end => end.meets(id, own)) { continue }

    // The `where` that led the queue to change the call is how its bot knows it.
    hints = turns
      .filter_map(other => if other.sets_any(template, own) and other.picked.has(id) {
        copy other.change.conditions()
      } else {
        none
      })
      .filter(hint => not hint.is_empty() and hint.all(condition => condition.name != name))
    if hints.first_where(hint => singles_out(edit ends, id, hint)) is some(hint) {
      wheres.add(hint)
    } else if by_values(edit ends, id, name, own) is some(found) {
      wheres.add(found)
    } else {
      // Nothing that sets the call apart outlasts the edit, so each end needs its own.
      for at in 0..ends.size {
        alone = by_values(edit ends[at..=at], id, name, own)
        if ends[at].values_of(id, name) is some(all) { wheres.add(alone else in_order(all)) }
      }
    }
  }

  wheres.map(conditions => Change { ..change, aim: Aim { conditions, adds: change.adds() } })
}

fn Turn.sets_any(self, template: Str, conditions: [Condition]) -> Bool {
  @change.to is :parameter(its_template, name)
    and its_template == template
    and conditions.any(condition => condition.name == name)
}

// Looks for one of the call's values that singles it out, or else takes all that it keeps. Those
// that `own` names come last, since the queue may change them again.
fn by_values(edit ends: [End], id: CallId, name: Str, own: [Condition]) -> List<Condition>? {
  var kept = copy try ends.filter_map(end => end.values_of(id, name)).first()
  kept.retain(value => ends.all(end => end.meets(id, [value])))
  kept.sort_by(value => own.any(condition => condition.name == value.name))
  candidates = kept.map(value => in_order([value])) + [in_order(kept)]
  candidates.first_where(conditions => singles_out(edit ends, id, conditions))
}

fn in_order(conditions: [Condition]) -> List<Condition> {
  conditions.sorted_by(condition => condition.name[..])
}

// Says whether the conditions pick the call at each end, and no call that the change didn't.
fn singles_out(edit ends: [End], id: CallId, conditions: [Condition]) -> Bool {
  for edit end in ends {
    if not (end.meets(id, conditions) and end.is_narrow(conditions)) { return false }
  }

  true
}

// The page before the edit, or after it. `narrow` saves trying the same conditions for each row of
// a long list.
type End {
  page: read Outline,
  template: Str,
  picked: read Set<CallId>,
  narrow: Map<List<Condition>, Bool> = Map(),
}

// It's true of a call that isn't there, since the edit may have written it or replaced it.
fn End.meets(self, id: CallId, conditions: [Condition]) -> Bool {
  call = @call(id) else return true
  conditions.all(condition => call.meets(@page.text, condition))
}

fn End.is_narrow(edit self, conditions: [Condition]) -> Bool {
  if @narrow.get(conditions) is some(known) { return known }
  found = @page.ids_of(@template, @page.matching(@template, conditions)).all(id => @picked.has(id))
  @narrow[conditions] = found
  found
}

// Returns the values that the call can be picked by, in the order that they're written.
fn End.values_of(self, id: CallId, except: Str) -> List<Condition>? {
  var values = Map<Text, Condition>()
  for argument in (try @call(id)).arguments {
    name = argument.name
    if name != except {
      values[name] = Condition { name, value: argument.value.span.of(@page.text) }
    }
  }

  values.values()
}

fn End.call(self, id: CallId) -> read calls.Call? {
  @page.calls_of(@template)[try @page.position_of(@template, id)]
}
