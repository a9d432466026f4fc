// The places in a page that a change may rewrite, by what each one is about. None of them is in
// quoted code, and those in text that may be code are kept apart.
import ./markup { Call, Field, Link }
import ./spans { Span }
import ./titles

// Titles are canonical, and include their namespace. A parameter with no name has its number.
pub type Subject = link(Text) | category(Text) | parameter(template: Text, name: Text)

pub type Outline { pub readonly text: Text, places: Map<Subject, Places> }

data Places { sure: List<Span> = [], doubtful: List<Span> = [] }

pub fn Outline.of(take text: Text) -> Outline {
  claim result.text == old text

  found = markup.scan(text)
  reader = Reader {
    text,
    comment_ends: Map.of(found.comments, comment => (comment.start, comment.end)),
    comment_starts: Map.of(found.comments, comment => (comment.end, comment.start)),
  }

  var all = found.links.filter_map(link => reader.link(link))
  var code = copy found.quoted
  for call in found.calls {
    template = reader.template(call) else continue
    if quotes_code(template) {
      code.push(call.span)
    } else {
      all.append(reader.parameters(template, call))
    }
  }

  all.sort_by_int(place => place.span.start)
  quoted = spans.outermost(code)
  doubtful = spans.outermost(found.doubtful)
  var places = Map<Subject, Places>()
  for place in take all {
    Place { subject, span, is_doubtful } = take place
    if cuts(quoted, span) { continue }
    edit known = places.get_or_insert(subject, Places {})
    if is_in_last(known.sure, span) or is_in_last(known.doubtful, span) { continue }
    if is_doubtful or cuts(doubtful, span) {
      known.doubtful.push(span)
    } else {
      known.sure.push(span)
    }
  }

  Outline { text, places }
}

// Says whether the place begins or ends inside one of the stretches.
fn cuts(stretches: [Span], place: Span) -> Bool {
  spans.is_inside(stretches, place.start) or spans.is_inside(stretches, place.end)
}

fn is_in_last(places: [Span], place: Span) -> Bool {
  places.last() is some(outer) and place.start <= outer.end
}

// Returns a link's title, a category's name or a parameter's value, wherever the page has one, in
// order. If one of them holds another, only the outer one is listed.
pub fn Outline.places_of(self, subject: Subject) -> [Span] {
  if @places.get(subject) is some(places) { places.sure } else { [] }
}

// Returns the places that would be listed too, but for an indented line or a tag that's never
// closed.
pub fn Outline.doubtful_places_of(self, subject: Subject) -> [Span] {
  if @places.get(subject) is some(places) { places.doubtful } else { [] }
}

fn quotes_code(template: Str) -> Bool {
  template is "Template:Code" | "Template:Pre" | "Template:Nowiki" | "Template:Syntaxhighlight"
}

data Place { subject: Subject, span: Span, is_doubtful: Bool }

type Reader { text: Str, comment_ends: Map<Size, Size>, comment_starts: Map<Size, Size> }

// Stopping at a bracket keeps the search short in links that are nested deeply.
const ends_title = ascii_set(`#{[`)

fn Reader.link(self, link: Link) -> Place? {
  Link { target, is_doubtful } = link
  var span = @trimmed(target)
  if span.of(@text).find_in(ends_title) is some(size) {
    rest = span.of(@text)[size..]

    // {{!}} stands for a pipe. Any other template makes the title unknown.
    if not (rest.starts_with("#") or rest.starts_with(`{{!}}`)) { return none }
    span = @trimmed(Span { start: span.start, end: span.start + size })
  }

  // A leading colon makes a plain link of what would otherwise put the page in a category.
  has_colon = span.of(@text).starts_with(":")
  if has_colon { span = @after_colon(span) }
  title = try titles.canonical(span.of(@text))
  if titles.is_in("Category", title) and not has_colon {
    Place { subject: :category(title), span: @after_colon(span), is_doubtful }
  } else {
    Place { subject: :link(title), span, is_doubtful }
  }
}

fn Reader.after_colon(self, span: Span) -> Span {
  colon = span.of(@text).find(':') else panic("the caller has seen a colon")
  @trimmed(Span { start: span.start + colon + 1, end: span.end })
}

fn Reader.template(self, call: Call) -> Text? {
  titles.canonical_in("Template", @trimmed(call.name).of(@text))
}

fn Reader.parameters(self, template: Str, call: Call) -> List<Place> {
  is_doubtful = call.is_doubtful
  var places = List<Place>(), position = 0
  for argument in call.arguments {
    Field { span, equals } = argument
    if equals is some(at) {
      name = @trimmed(Span { start: span.start, end: at }).of(@text)
      if name.has('{') { continue }  // It's worked out by another template.
      value = @trimmed(Span { start: at + 1, end: span.end })
      places.push(Place { subject: :parameter(template, name), span: value, is_doubtful })
    } else {
      position += 1
      places.push(Place {
        subject: :parameter(template, "{position}"),
        span: @trimmed(span),
        is_doubtful,
      })
    }
  }

  places
}

const indent = ascii_set(" \t")

// Leaves out the white space and comments at both ends. If that's all there is, the result is the
// empty span where a value would go, which is on the first line.
fn Reader.trimmed(self, span: Span) -> Span {
  var start = span.start, end = span.end
  while start < end {
    start = if @text[start].is_space() { start + 1 } else { @comment_ends.get(start) else break }
  }

  if start >= end {
    gap = @text.bytes[..end].skip(span.start, indent)
    return Span { start: gap, end: gap }
  }

  loop {
    end = if @text[end - 1].is_space() { end - 1 } else { @comment_starts.get(end) else break }
  }

  Span { start, end }
}
