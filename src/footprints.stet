// Finds the changes in a combined edit that make no difference in the end, because later ones
// overwrite them or rename them back.
import ./changes { Change }
import ./outline { Outline }
import ./places { Place, Subject }
import ./spans { Span }

// What each of an edit's changes rewrote. A value that's set in every call overwrites all that its
// parameter held. But what a change with an aim overwrites depends on its turn, so an edit with one
// of those has to follow each value by its position.
pub type Footprints = by_parameter(ByParameter) | by_position(ByPosition)

pub fn Footprints.new(all: [Change]) -> Footprints {
  var parameters = Set<Subject>(), aimed_at = Set<Text>()
  for change in all {
    :parameter(template, _) = change.to else continue
    if change.aim is none { parameters.add(change.to) } else { aimed_at.add(template) }
  }

  if aimed_at.is_empty() {
    :by_parameter(ByParameter { parameters })
  } else {
    :by_position(ByPosition { aimed_at })
  }
}

// `index` is the position of the change's request, and `rewritten` are its places on `before`.
pub fn Footprints.add(
  edit self,
  index: Int,
  change: Change,
  rewritten: [Place],
  before: Outline,
  after: Outline,
) {
  match edit self {
    :by_parameter(known) => known.add(index, change, rewritten, before)
    :by_position(known) => known.add(index, change, rewritten, before, after)
  }
}

// Positions of requests. Those `to_leave_out` can all be left out, with no effect on the page but
// that some links keep their spelling. Those `to_keep` leave no value on it either, but other
// requests count on the calls that they shape.
pub data Superseded { to_leave_out: Set<Int> = Set(), to_keep: Set<Int> = Set() }

pub fn Footprints.superseded(self) -> Superseded {
  match self {
    :by_parameter(known) => Superseded { to_leave_out: known.erased() }
    :by_position(known) => known.superseded()
  }
}

// ## An edit in which no change has an aim

// `parameters` are those that the edit may set.
pub type ByParameter { parameters: Set<Subject>, all: List<Marked> = [] }

data Marked { index: Int, change: Change, marks: Set<Mark> }

// What a change replaced in a place, and the parameters whose values that's part of.
data Mark { replaced: Text, holders: List<Subject> }

fn ByParameter.add(edit self, index: Int, change: Change, rewritten: [Place], page: Outline) {
  var marks = Set<Mark>()
  for place in rewritten {
    var holders = List<Subject>()
    for parameter in @parameters {
      if is_in_sure_place(page.places_of(parameter), place.span) { holders.push(parameter) }
    }

    marks.add(Mark { replaced: place.span.of(page.text), holders })
  }

  @all.push(Marked { index, change, marks })
}

// The places have to be in order and apart.
fn is_in_sure_place(all: [Place], inner: Span) -> Bool {
  all.get(all.partition_point(place => place.span.end < inner.end)) is some(next)
    and next.span.start <= inner.start
    and not next.is_doubtful
}

fn ByParameter.erased(self) -> Set<Int> {
  var erased = Set<Int>(), later = Later {}, set_later = Set<Subject>()
  for marked in reverse @all {
    Marked { index, change, marks } = marked
    is_erased = marks.all(
      mark => mark.holders.any(holder => set_later.has(holder))
        or later.undoes(change, mark.replaced)
    )
    if is_erased {
      erased.add(index)
    } else {
      later.add_earlier(change)
      if change.is_value() { set_later.add(change.to) }
    }
  }

  erased
}

// ## An edit in which some change has an aim

// `aimed_at` has the templates among whose calls the edit picks.
pub type ByPosition { aimed_at: Set<Text>, all: List<Trace> = [] }

// A change that `shapes_calls` may make or remove some that others may pick.
data Trace { index: Int, change: Change, writes: List<Write>, shapes_calls: Bool }

// A stretch of the page `before` a change, and what took its place `after` it. `room` is the first
// with any white space in which an earlier, empty value could have been written, and `value` is the
// part of the second that has the change's text.
data Write { replaced: Text, before: Span, room: Span?, after: Span, value: Span }

fn ByPosition.add(
  edit self,
  index: Int,
  change: Change,
  rewritten: [Place],
  before: Outline,
  after: Outline,
) {
  writes = writes_of(change, rewritten, before.text)
  replaced = rewritten.map(place => place.span)

  // A stray tag could pair with one in another value, and hide the calls between them.
  moves_tags = writes.any(write => write.replaced.has('<') or change.text.has('<'))
  shapes_calls = moves_tags or rewritten.any(place => place.is_gap()) or @aimed_at.any(template => {
    had = before.calls_of(template)
    had.size != after.calls_of(template).size or had.any(call => spans.covers(replaced, call.span))
  })

  @all.push(Trace { index, change, writes, shapes_calls })
}

fn writes_of(change: Change, rewritten: [Place], text: Str) -> List<Write> {
  var writes = List<Write>(), growth = 0
  for place in rewritten {
    span = place.span
    (opening, closing) = change.around_text(place)
    start = span.start + growth
    value = Span { start: start + opening.size, end: start + opening.size + change.text.size }
    after = Span { start, end: value.end + closing.size }
    writes.push(Write {
      replaced: span.of(text),
      before: span,
      room: room_of(place, text),
      after,
      value,
    })

    growth = after.end - span.end
  }

  writes
}

fn room_of(place: Place, text: Str) -> Span? {
  if place.is_gap() { return none }
  value = place.span
  if value.start < value.end { return value }
  Span {
    start: text[..value.start].trim_end().size,
    end: text.size - text[value.end..].trim_start().size,
  }
}

// Returns where a value was before this change, or none if it's only a part of what that wrote.
fn Trace.earlier_span(self, value: Span) -> Span? {
  var start = value.start, end = value.end
  if @writes[..@writes.partition_point(write => write.after.start < start)].last() is some(write) {
    if start <= write.after.end { return none }
    start = write.before.end + (start - write.after.end)
  }

  if @writes[..@writes.partition_point(write => write.after.start <= end)].last() is some(write) {
    end = if end < write.after.end {
      write.before.start
    } else {
      write.before.end + (end - write.after.end)
    }
  }

  Span { start, end }
}

fn ByPosition.superseded(self) -> Superseded {
  // Leaving out what overwrites a kept value would bring that value back.
  var found = Superseded {}, kept_subjects = Set<Subject>()
  for at in reverse @erased() {
    Trace { index, change, shapes_calls, .. } = @all[at]
    if shapes_calls { kept_subjects.add(change.to) }
    if kept_subjects.has(change.to) {
      found.to_keep.add(index)
    } else {
      found.to_leave_out.add(index)
    }
  }

  found
}

// Returns positions in `all`, last first. `overwritten` has the values that the later changes
// replace, on the page as it is at each point.
fn ByPosition.erased(self) -> List<Size> {
  var erased = List<Size>(), later = Later {}, overwritten = List<Span>()
  for at, trace in reverse @all {
    Trace { change, writes, .. } = trace
    is_erased = writes.all(
      write => spans.covers(overwritten, write.value) or later.undoes(change, write.replaced)
    )
    overwritten = overwritten.filter_map(value => trace.earlier_span(value))
    if is_erased {
      erased.push(at)
      continue
    }

    if change.aim is none { later.add_earlier(change) }
    if change.is_value() {
      overwritten = spans.outermost(overwritten + writes.filter_map(write => write.room))
    }
  }

  erased
}

// ## Changes that later ones undo

// The changes with no aim that come after some point in the edit.
type Later { last_first: List<Change> = [], final_titles: Map<Subject, Subject> = Map() }

fn Later.add_earlier(edit self, change: Change) {
  @last_first.push(change)
  if not change.is_value() { @final_titles[change.from] = @final_title(change.to) }
}

// Says whether a place ends up the same with the change as with the text that it replaced. A value
// that reaches the wiki just as it was asked for is kept, even if a rename would have led to it
// too.
fn Later.undoes(self, change: Change, replaced: Str) -> Bool {
  if not change.is_value() { return @final_title(change.from) == @final_title(change.to) }

  value = @final_value(change.text)
  value != change.text and value == @final_value(replaced)
}

fn Later.final_title(self, title: Subject) -> Subject { @final_titles.get(title) else title }

// The call around the value has no name, so no change is about it. It's there because an indented
// line is doubtful outside a call, and only layout inside one.
fn Later.final_value(self, value: Str) -> Text {
  var call = Outline.of(`{{|` + value + "}}")
  for change in reverse @last_first {
    if change.is_needed(call) and change.apply(call) is some(after) { call = after }
  }

  call.text.trim_prefix(`{{|`).trim_suffix("}}")
}
