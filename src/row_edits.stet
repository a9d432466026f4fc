// Finds what an edit did to a parameter in the calls that a change picks, where counting its values
// wouldn't show it.
import ./calls { Call }
import ./changes { Change }
import ./clearings { Cleared }
import ./outline { Outline }
import ./places { Place }

// What a call has for the change's parameter. Only another value counts as doubtful.
type State = its_value | other_value | doubtful_value | nothing

// `rest` stands for the call's other parameters, and `value` is where it has this one.
data Row { rest: Int, value: Place?, state: State }

// Calls that may be the same ones, before an edit and after it.
data Group { before: List<State> = [], after: List<State> = [] }

// Says whether more of the calls are in a state than new ones can account for, and those whose
// doubtful value turned out to be quoted.
fn Group.gains(self, state: State) -> Bool {
  quoted = if state is :nothing { max(-@gain_in(:doubtful_value), 0) } else { 0 }
  @gain_in(state) > max(@after.size - @before.size, 0) + quoted
}

fn Group.gain_in(self, state: State) -> Int {
  @after.count(each => each == state) - @before.count(each => each == state)
}

// Says whether an edit takes the parameter out of a call. A new call that never had it is no such
// edit. `before` is none if the earlier text is unknown.
pub fn takes_out(change: Change, before: read Outline?, after: Outline) -> Bool {
  if not any_has(:nothing, change, after) { return false }
  page = before else return true
  (had, now) = (rows_of(change, page), rows_of(change, after))

  // The call may have been deleted first, and then put back without it.
  if now.all(row => row.state is :nothing)
      and now.size > had.count(row => row.state is :nothing | :doubtful_value) {
    return true
  }

  groups_of(had, now).any(group => group.gains(:nothing))
}

// Says whether an edit puts another value in a call that had the change's or none, even if it takes
// that out of a different call. A value that it `cleared` of doubt was there already.
pub fn replaces(change: Change, before: Outline, after: Outline, cleared: Cleared) -> Bool {
  if not any_has(:other_value, change, after) { return false }
  var now = rows_of(change, after)
  for edit row in now {
    if row.state is :other_value and row.value is some(place) and cleared.has(place) {
      row.state = :doubtful_value
    }
  }

  groups_of(rows_of(change, before), now).any(group => group.gains(:other_value))
}

fn any_has(state: State, change: Change, page: Outline) -> Bool {
  :parameter(template, name) = change.from else return false
  all = page.calls_of(template)
  page.matching(template, change.conditions())
    .any(at => state_of(value_in(all[at], name), change, page) == state)
}

fn rows_of(change: Change, page: Outline) -> List<Row> {
  :parameter(template, name) = change.from else return []
  all = page.calls_of(template)
  page.matching(template, change.conditions()).map(at => {
    value = value_in(all[at], name)
    Row { rest: all[at].key_without(name, page.text), value, state: state_of(value, change, page) }
  })
}

fn value_in(call: Call, name: Str) -> Place? {
  call.arguments.last_where(argument => argument.name == name)?.value
}

fn state_of(value: Place?, change: Change, page: Outline) -> State {
  place = value else return :nothing
  if place.span.of(page.text) == change.text { return :its_value }
  if place.is_doubtful { :doubtful_value } else { :other_value }
}

// Calls go together if the rest of them is the same. Those that are left over go by their order, if
// there are as many as before. The last group has all of them.
fn groups_of(had: [Row], now: [Row]) -> List<Group> {
  var by_rest = Map<Int, Group>()
  for row in had {
    by_rest.get_or_insert(row.rest, Group {}).before.push(row.state)
  }

  for row in now {
    by_rest.get_or_insert(row.rest, Group {}).after.push(row.state)
  }

  gone = had.filter(row => by_rest[row.rest].after.is_empty()).map(row => row.state)
  new = now.filter(row => by_rest[row.rest].before.is_empty()).map(row => row.state)

  var groups = by_rest.values()
  if gone.size == new.size {
    for at, state in gone { groups.push(Group { before: [state], after: [new[at]] }) }
  } else {
    groups.push(Group { before: gone, after: new })
  }

  groups.push(Group { before: had.map(row => row.state), after: now.map(row => row.state) })
  groups
}
