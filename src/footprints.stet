// Finds the changes in a combined edit that make no difference in the end, because later ones
// overwrite them or rename them back.
import ./calls { Slot }
import ./changes { Change }
import ./outline { Outline, Subject }
import ./spans

// What a change rewrote. `index` is the position of its request.
pub type Footprint { index: Int, change: Change, places: Set<Place> }

// What was written in a place, and the parameters whose values it's part of.
data Place { written: Text, holders: List<Subject> }

// `page` is as it was before the change. `parameters` are those that the edit may set.
pub fn Footprint.of(
  index: Int,
  change: Change,
  page: Outline,
  parameters: Set<Subject>,
) -> Footprint {
  var places = Set<Place>()
  for Slot { span, .. } in change.pending(page) {
    var holders = List<Subject>()
    for parameter in parameters {
      if spans.covers(page.places_of(parameter), span) { holders.push(parameter) }
    }

    places.add(Place { written: span.of(page.text), holders })
  }

  Footprint { index, change, places }
}

// Returns the positions of requests that can all be left out, with no effect on the page but that
// some links keep their spelling.
pub fn superseded(footprints: [Footprint]) -> Set<Int> {
  var found = Set<Int>(), later = Later {}
  for footprint in reverse footprints {
    if footprint.places.all(place => later.erases(footprint.change, place)) {
      found.add(footprint.index)
    } else {
      later.add_earlier(footprint.change)
    }
  }

  found
}

// The changes that come after some point in the edit.
type Later {
  last_first: List<Change> = [],
  parameters: Set<Subject> = Set(),
  final_titles: Map<Subject, Subject> = Map(),
}

fn Later.add_earlier(edit self, change: Change) {
  @last_first.push(change)
  if change.is_value() {
    @parameters.add(change.to)
  } else {
    @final_titles[change.from] = @final_title(change.to)
  }
}

// Says whether the place ends up the same with the change as without it. A value that reaches the
// wiki just as it was asked for is kept, even if a rename would have led to it too.
fn Later.erases(self, change: Change, place: Place) -> Bool {
  if place.holders.any(holder => @parameters.has(holder)) { return true }
  if not change.is_value() { return @final_title(change.from) == @final_title(change.to) }

  value = @final_value(change.text)
  value != change.text and value == @final_value(place.written)
}

fn Later.final_title(self, title: Subject) -> Subject { @final_titles.get(title) else title }

// The call around the value has no name, so no change is about it. It's there because an indented
// line is quoted code only outside a call.
fn Later.final_value(self, value: Str) -> Text {
  var call = Outline.of(`{{|` + value + "}}")
  for change in reverse @last_first {
    if change.is_needed(call) and change.apply(call) is :changed(after) { call = after }
  }

  call.text.trim_prefix(`{{|`).trim_suffix("}}")
}
