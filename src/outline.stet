// The places in a page that a change may rewrite, by what each one is about. None of them is in
// quoted code, and those in text that may be code are marked as doubtful.
import ./calls { Argument, CallId, Calls, Condition }
import ./markup { Call, Field, Link }
import ./places { Place }
import ./spans { Patch, Span }
import ./tags { Pairs }
import ./titles

// Titles are canonical, and include their namespace. A parameter with no name has its number.
pub type Subject = link(Text) | category(Text) | parameter(template: Text, name: Text)

pub type Outline {
  pub readonly text: Text,
  places: Map<Subject, List<FilledPlace>>,
  templates: Map<Text, Calls>,
  next_id: CallId,
  pub readonly doubt: Doubt,
  // The names of the tags outside quoted code that lack a partner, if the scanner doesn't know
  // them.
  pub readonly unpaired_tags: Set<Text>,
}

// A gap is only found by way of its call.
type FilledPlace = Place where not it.is_gap()

// How much of a page is in doubt. Its places include gaps.
pub data Doubt { places: Int, bytes: Int }

pub fn Outline.of(take text: Text) -> Outline {
  claim result.text == old text

  found = markup.scan(text)
  reader = Reader.new(text, found.comments)
  var code = copy found.quoted, named = List<(Text, read Call)>()
  var last_name: Str = "", last_template: Text? = none
  for call in found.calls {
    // A list calls one template over and over, and working out a title is slow.
    name = reader.trimmed(call.name).of(text)
    if name != last_name {
      last_name = name
      last_template = titles.canonical_in("Template", name)
    }

    template = last_template else continue
    if quotes_code(template) { code.push(call.span) } else { named.push((template, call)) }
  }

  quoted = spans.outermost(code)
  doubtful = spans.outermost(found.doubtful)
  pairs = Pairs.of(found.other_tags.filter(tag => not spans.is_inside(quoted, tag.span.start)))
  var all = found.links.filter_map(link => reader.link(link))
  all.retain(((_, place)) => not cuts(quoted, place.span))
  for edit link in all {
    if cuts(doubtful, link.1.span) { link.1.is_doubtful = true }
  }

  var unquoted = Map<Text, List<calls.Call>>()
  for (template, call) in named {
    var arguments = reader.arguments(call, doubtful, pairs)
    arguments.retain(argument => not cuts(quoted, argument.value.span))
    for argument in arguments {
      all.push((:parameter(template, argument.name), argument.value))
    }

    if cuts(quoted, call.span) { continue }
    gap = reader.gap(call, doubtful, pairs)
    edit list = unquoted.get_or_insert(template, [])
    list.push(calls.Call { id: list.size, span: call.span, arguments, gap })
  }

  doubt = Doubt {
    places: all.count(((_, place)) => place.is_doubtful)
      + unquoted.map((_, list) => list.count(call => call.gap.is_doubtful)).sum(),
    bytes: doubtful.sum(span => span.end - span.start),
  }

  all.sort_by_int(((_, place)) => place.span.start)
  var places = Map<Subject, List<FilledPlace>>()
  for (subject, place) in all {
    edit known = places.get_or_insert(subject, [])
    if not (known.last() is some(outer) and place.span.start <= outer.span.end) {
      known.push(place)
    }
  }

  var templates = Map<Text, Calls>()
  for template, list in take unquoted { templates[template] = Calls.of(text, list) }
  next_id = found.calls.size
  Outline { text, places, templates, next_id, doubt, unpaired_tags: pairs.unpaired }
}

// Returns the page with the patches made. They have to be in order and apart.
pub fn Outline.patched(self, patches: [Patch]) -> Outline {
  claim result.text.bytes == spans.splice(@text.bytes, patches)

  bytes = spans.splice(@text.bytes, patches)
  var after = Outline.of(bytes.into_text() else panic("places begin and end between characters"))
  after.next_id = @next_id
  for template, edit known in after.templates {
    known.take_ids(@calls_of(template), patches, edit after.next_id)
  }

  after
}

// Says whether the place begins or ends inside one of the stretches.
fn cuts(stretches: [Span], place: Span) -> Bool {
  spans.is_inside(stretches, place.start) or spans.is_inside(stretches, place.end)
}

// Returns a link's title, a category's name or a parameter's value, wherever the page has one, in
// order. If one of them holds another, only the outer one is listed. They're doubtful because of an
// indented line, a tag that's never closed, a tag that they'd cut in two, or a typo that leaves
// their call without a bracket.
pub fn Outline.places_of(self, subject: Subject) -> [Place] {
  claim every place in result { not place.is_gap() }

  @places.get(subject) else []
}

// Returns the places of all links and categories, in no order.
pub fn Outline.links(self) -> List<Place> {
  var links = List<Place>()
  for subject, places in @places {
    if subject is not :parameter(_, _) { links.extend(places) }
  }

  links
}

// Returns the calls of all templates, in no order.
pub fn Outline.all_calls(self) -> List<read calls.Call> {
  var all = List<read calls.Call>()
  for _, known in @templates {
    for call in known.all { all.push(call) }
  }

  all
}

// Returns the calls that aren't in quoted code, whether or not they're doubtful.
pub fn Outline.calls_of(self, template: Str) -> [calls.Call] {
  if @templates.get(template) is some(known) { known.all } else { [] }
}

// Returns the positions in `calls_of` of those that meet all the conditions.
pub fn Outline.matching(self, template: Str, conditions: [Condition]) -> List<Size> {
  if @templates.get(template) is some(known) { known.matching(@text, conditions) } else { [] }
}

pub fn Outline.ids_of(self, template: Str, positions: [Size]) -> List<CallId> {
  positions.map(at => @calls_of(template)[at].id)
}

// A call only leaves its first position if a value that holds calls is written or replaced.
pub fn Outline.position_of(self, template: Str, id: CallId) -> Size? {
  all = @calls_of(template)
  if all.get(id)?.id == id { id } else { all.find_where(call => call.id == id) }
}

// Returns a value without the white space and comments around it, as it would be read from a page.
pub fn bare(value: Str) -> Str {
  Reader.new(value, markup.scan(value).comments)
    .trimmed(Span { start: 0, end: value.size })
    .of(value)
}

fn quotes_code(template: Str) -> Bool {
  template is "Template:Code" | "Template:Pre" | "Template:Nowiki" | "Template:Syntaxhighlight"
}

type Reader { text: Str, comment_ends: Map<Size, Size>, comment_starts: Map<Size, Size> }

fn Reader.new(text: Str, comments: [Span]) -> Reader {
  Reader {
    text,
    comment_ends: Map.of(comments, comment => (comment.start, comment.end)),
    comment_starts: Map.of(comments, comment => (comment.end, comment.start)),
  }
}

// Stopping at a bracket keeps the search short in links that are nested deeply.
const ends_title = ascii_set(`#{[`)

fn Reader.link(self, link: Link) -> (Subject, Place)? {
  Link { target, is_doubtful } = link
  var span = @trimmed(target)
  if span.of(@text).find_in(ends_title) is some(size) {
    rest = span.of(@text)[size..]

    // {{!}} stands for a pipe. Any other template makes the title unknown.
    if not (rest.starts_with("#") or rest.starts_with(`{{!}}`)) { return none }
    span = @trimmed(Span { start: span.start, end: span.start + size })
  }

  // A leading colon makes a plain link of what would otherwise put the page in a category.
  has_colon = span.of(@text).starts_with(":")
  if has_colon { span = @after_colon(span) }
  title = try titles.canonical(span.of(@text))
  if titles.is_in("Category", title) and not has_colon {
    (:category(title), Place { span: @after_colon(span), is_doubtful })
  } else {
    (:link(title), Place { span, is_doubtful })
  }
}

fn Reader.after_colon(self, span: Span) -> Span {
  colon = span.of(@text).find(':') else panic("the caller has seen a colon")
  @trimmed(Span { start: span.start + colon + 1, end: span.end })
}

fn Reader.arguments(self, call: Call, doubtful: [Span], pairs: Pairs) -> List<Argument> {
  var arguments = List<Argument>(), position = 0
  for argument in call.arguments {
    Field { span, equals } = argument
    var name = "", start = span.start
    if equals is some(at) {
      written = @trimmed(Span { start, end: at }).of(@text)
      if written.has('{') { continue }  // It's worked out by another template.
      name.add(written)
      start = at + 1
    } else {
      position += 1
      name.add_int(position)
    }

    value = @trimmed(Span { start, end: span.end })
    is_doubtful = call.is_doubtful or cuts(doubtful, value) or pairs.cut(value, call.span)
    arguments.push(Argument { name, value: Place { span: value, is_doubtful } })
  }

  arguments
}

const indent = ascii_set(" \t")

// Returns where another parameter would go. That may be at the very start of an indented line, or
// just after one, so its doubt goes by what's on either side of it.
fn Reader.gap(self, call: Call, doubtful: [Span], pairs: Pairs) -> Place {
  last = call.arguments.last()?.span else call.name
  at_end = Span { start: last.end, end: last.end }
  is_doubtful = call.is_doubtful or cuts(doubtful, last) or pairs.cut(at_end, call.span)
  var start = last.end
  while indent.has(@text[start - 1]) { start -= 1 }
  if @text[start - 1] == '\n' {
    Place { span: Span { start, end: start }, is_doubtful, kind: :gap_at_line_start }
  } else {
    Place { span: at_end, is_doubtful, kind: :gap }
  }
}

// Leaves out the white space and comments at both ends. If that's all there is, the result is the
// empty span where a value would go, which is on the first line.
fn Reader.trimmed(self, span: Span) -> Span {
  var start = span.start, end = span.end
  while start < end {
    start = if @text[start].is_space() { start + 1 } else { @comment_ends.get(start) else break }
  }

  if start >= end {
    gap = @text.bytes[..end].skip(span.start, indent)
    return Span { start: gap, end: gap }
  }

  loop {
    end = if @text[end - 1].is_space() { end - 1 } else { @comment_starts.get(end) else break }
  }

  Span { start, end }
}
