// A page's calls of one template, for the requests that pick among them.
import crc
import ./places { Place }
import ./spans { Patch, Span }

// A call meets this if its own parameter has just this value.
pub data Condition { name: Text, value: Text }

pub data Argument { name: Text, value: Place }

// A call keeps its id through an edit's changes. On the page as it was read, that's its position
// among its template's calls.
pub type CallId = Size

// `span` includes the braces.
pub data Call { id: CallId, span: Span, arguments: List<Argument>, gap: Place }

// `text` is the page's.
pub spec fn Call.gives(self, text: Str, condition: Condition) -> Bool {
  any i, argument in @arguments {
    argument.name == condition.name
      and text.bytes.slice(argument.value.span.start, argument.value.span.end)
        == condition.value.bytes
      and every j in i + 1..@arguments.size { @arguments[j].name != condition.name }
  }
}

pub fn Call.meets(self, text: Str, condition: Condition) -> Bool {
  claim result == @gives(text, condition)

  @arguments.last_where(argument => argument.name == condition.name) is some(last)
    and last.value.span.of(text) == condition.value
}

// Returns a number that's the same for calls whose other parameters are.
pub fn Call.key_without(self, name: Str, text: Str) -> Int {
  @arguments.sum(each => if each.name == name {
    0
  } else {
    key_of(each.name, each.value.span.of(text))
  })
}

// The place is one of the call's values for the parameter, or it has none and that's its gap.
pub spec fn Call.has_place(self, name: Str, place: Place) -> Bool {
  (any argument in @arguments { argument.name == name and argument.value == place })
    or (place == @gap and every argument in @arguments { argument.name != name })
}

// Returns each value that the call has for a parameter, or else its gap.
pub fn Call.places_for(self, name: Str) -> List<Place> {
  claim every place: Place { result.has(place) == @has_place(name, place) }

  values =
    @arguments.filter_map(argument => if argument.name == name { argument.value } else { none })
  if values.is_empty() { [@gap] } else { values }
}

pub fn Call.all_places(self) -> List<Place> { @arguments.map(argument => argument.value) + [@gap] }

// A call goes by its position in `all`. `index` is sorted, so that finding a row of a long list
// doesn't take a look at every other.
pub type Calls { pub readonly all: List<Call>, index: List<Entry> }

data Entry { key: Int, call: Size }

pub fn Calls.of(text: Str, take all: List<Call>) -> Calls {
  var index = List<Entry>()
  for position, call in all {
    for argument in call.arguments {
      index.push(Entry { key: key_of(argument.name, argument.value.span.of(text)), call: position })
    }
  }

  index.sort_by_int(entry => entry.key)
  Calls { all, index }
}

// Gives each call the id that it had before the patches, or the next free one if they wrote it.
// Calls are listed in the order that they end.
pub fn Calls.take_ids(edit self, earlier: [Call], patches: [Patch], edit next_id: CallId) {
  var rest = earlier, unmade = patches, growth = 0
  for edit call in @all {
    var kept: CallId? = none
    while rest.first() is some(next) {
      while unmade.first() is some(patch) and patch.span.end < next.span.end {
        growth += patch.text.size - (patch.span.end - patch.span.start)
        unmade = unmade[1..]
      }

      is_replaced = unmade.first() is some(patch) and patch.span.start < next.span.end
      if not is_replaced and next.span.end + growth > call.span.end { break }
      if not is_replaced and next.span.end + growth == call.span.end { kept = next.id }
      rest = rest[1..]
    }

    call.id = kept else next_id
    if kept is none { next_id += 1 }
  }
}

// Different values may share a key. Reading only their start keeps deeply nested ones cheap.
fn key_of(name: Str, value: Str) -> Int {
  crc.crc32c(crc.crc32c(0, name.bytes), value.bytes.first_items(256))
}

// Returns the positions of the calls that meet all the conditions, in order.
pub fn Calls.matching(self, text: Str, conditions: [Condition]) -> List<Size> {
  // In each, the last parameter of each condition's name has just that value.
  claim every at in result {
    at < @all.size and every condition in conditions { @all[at].gives(text, condition) }
  }

  @candidates(conditions).filter(at => conditions.all(each => @all[at].meets(text, each)))
}

fn Calls.candidates(self, conditions: [Condition]) -> List<Size> {
  rarest = conditions.min_by(condition => @entries_for(condition).size)
    else return List.filled_by(@all.size, at => at)
  var found = @entries_for(rarest).map(entry => entry.call)
  found.dedup()
  found
}

fn Calls.entries_for(self, condition: Condition) -> [Entry] {
  key = key_of(condition.name, condition.value)
  rest = @index[@index.partition_point(entry => entry.key < key)..]
  rest[..rest.partition_point(entry => entry.key == key)]
}
