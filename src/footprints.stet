// Finds the changes in a combined edit that make no difference in the end, because later ones
// overwrite them or rename them back.
import ./changes { Change }
import ./outline { Outline }
import ./places { Place, Subject }
import ./spans { Span }

// What an edit may set: the parameters that it sets in every call, and the templates among whose
// calls it picks.
pub type Scope { parameters: Set<Subject> = Set(), aimed_at: Set<Text> = Set() }

pub fn Scope.of(all: [Change]) -> Scope {
  var scope = Scope {}
  for change in all {
    :parameter(template, _) = change.to else continue
    if change.aim is none { scope.parameters.add(change.to) } else { scope.aimed_at.add(template) }
  }

  scope
}

// What a change rewrote. `index` is the position of its request. Only an edit that picks calls
// needs `writes`. A change that `shapes_calls` may make or remove some that others may pick.
pub type Footprint {
  index: Int,
  change: Change,
  marks: Set<Mark>,
  writes: List<Write>,
  shapes_calls: Bool,
}

// What was written in a place, and the parameters whose values it's part of. If the edit picks
// calls, it goes by `new_span` instead, which is where the change's text went.
data Mark { written: Text, holders: List<Subject>, new_span: Span? }

// A stretch of the page before a change, and what took its place. `room` is the first with any
// white space in which an earlier, empty value could have been written.
data Write { before: Span, room: Span?, after: Span }

pub fn Footprint.of(
  index: Int,
  change: Change,
  rewritten: [Place],
  page: Outline,
  after: Outline,
  scope: Scope,
) -> Footprint {
  var marks = Set<Mark>(), writes = List<Write>(), growth = 0
  for place in rewritten {
    span = place.span
    var holders = List<Subject>(), new_span: Span? = none
    if scope.aimed_at.is_empty() {
      for parameter in scope.parameters {
        if is_in_sure_place(page.places_of(parameter), span) { holders.push(parameter) }
      }
    } else {
      (opening, closing) = change.around_text(place)
      start = span.start + growth
      value = Span { start: start + opening.size, end: start + opening.size + change.text.size }
      end = value.end + closing.size
      writes.push(Write {
        before: span,
        room: room_of(place, page.text),
        after: Span { start, end },
      })

      growth = end - span.end
      new_span = value
    }

    marks.add(Mark { written: span.of(page.text), holders, new_span })
  }

  // A stray tag could pair with one in another value, and hide the calls between them.
  replaced = writes.map(write => write.before)
  moves_tags = replaced.any(span => span.of(page.text).has('<') or change.text.has('<'))
  shapes_calls = moves_tags
    or rewritten.any(place => place.is_gap())
    or scope.aimed_at.any(template => {
      had = page.calls_of(template)
      had.size != after.calls_of(template).size
        or had.any(call => spans.covers(replaced, call.span))
    })

  Footprint { index, change, marks, writes, shapes_calls }
}

// The places have to be in order and apart.
fn is_in_sure_place(all: [Place], inner: Span) -> Bool {
  all.get(all.partition_point(place => place.span.end < inner.end)) is some(next)
    and next.span.start <= inner.start
    and not next.is_doubtful
}

fn room_of(place: Place, text: Str) -> Span? {
  if place.is_gap() { return none }
  value = place.span
  if value.start < value.end { return value }
  Span {
    start: text[..value.start].trim_end().size,
    end: text.size - text[value.end..].trim_start().size,
  }
}

// Returns where a value was before this change, or none if it's only a part of what that wrote.
fn Footprint.trace_back(self, value: Span) -> Span? {
  var start = value.start, end = value.end
  if @writes[..@writes.partition_point(write => write.after.start < start)].last() is some(write) {
    if start <= write.after.end { return none }
    start = write.before.end + (start - write.after.end)
  }

  if @writes[..@writes.partition_point(write => write.after.start <= end)].last() is some(write) {
    end = if end < write.after.end {
      write.before.start
    } else {
      write.before.end + (end - write.after.end)
    }
  }

  Span { start, end }
}

// Positions of requests. Those `to_leave_out` can all be left out, with no effect on the page but
// that some links keep their spelling. Those `to_keep` leave no value on it either, but other
// requests count on the calls that they shape.
pub data Superseded { to_leave_out: Set<Int> = Set(), to_keep: Set<Int> = Set() }

pub fn superseded(footprints: [Footprint]) -> Superseded {
  var erased = List<Size>(), later = Later {}
  for at, footprint in reverse footprints {
    is_erased = footprint.marks.all(mark => later.erases(footprint.change, mark))
    later.overwritten = later.overwritten.filter_map(value => footprint.trace_back(value))
    if is_erased { erased.push(at) } else { later.add_earlier(footprint) }
  }

  // Leaving out what overwrites a kept value would bring that value back.
  var found = Superseded {}, kept_subjects = Set<Subject>()
  for at in reverse erased {
    Footprint { index, change, shapes_calls, .. } = footprints[at]
    if shapes_calls { kept_subjects.add(change.to) }
    if kept_subjects.has(change.to) {
      found.to_keep.add(index)
    } else {
      found.to_leave_out.add(index)
    }
  }

  found
}

// The changes that come after some point in the edit. `overwritten` has the values that they
// replace, on the page at that point. It's all that's known of those with an aim, since what they
// pick depends on their turn.
type Later {
  last_first: List<Change> = [],
  parameters: Set<Subject> = Set(),
  final_titles: Map<Subject, Subject> = Map(),
  overwritten: List<Span> = [],
}

fn Later.add_earlier(edit self, footprint: Footprint) {
  change = footprint.change
  if change.is_value() {
    @overwritten = spans.outermost(@overwritten + footprint.writes.filter_map(write => write.room))
  }

  if change.aim is not none { return }
  @last_first.push(change)
  if change.is_value() {
    @parameters.add(change.to)
  } else {
    @final_titles[change.from] = @final_title(change.to)
  }
}

// Says whether the place ends up the same with the change as without it. A value that reaches the
// wiki just as it was asked for is kept, even if a rename would have led to it too.
fn Later.erases(self, change: Change, mark: Mark) -> Bool {
  if mark.new_span is some(span) and spans.covers(@overwritten, span) { return true }
  if mark.holders.any(holder => @parameters.has(holder)) { return true }
  if not change.is_value() { return @final_title(change.from) == @final_title(change.to) }

  value = @final_value(change.text)
  value != change.text and value == @final_value(mark.written)
}

fn Later.final_title(self, title: Subject) -> Subject { @final_titles.get(title) else title }

// The call around the value has no name, so no change is about it. It's there because an indented
// line is doubtful outside a call, and only layout inside one.
fn Later.final_value(self, value: Str) -> Text {
  var call = Outline.of(`{{|` + value + "}}")
  for change in reverse @last_first {
    if change.is_needed(call) and change.apply(call) is some(after) { call = after }
  }

  call.text.trim_prefix(`{{|`).trim_suffix("}}")
}
