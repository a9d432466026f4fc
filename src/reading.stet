// Turns a page's markup into places and calls. It leaves out those in quoted code, and marks those
// that are in doubt.
import ./calls { Argument }
import ./code { Code }
import ./markup { Call, Field, Link }
import ./places { Place, Subject }
import ./spans { Span }
import ./titles

// `places` are in no order, and one may hold another. `calls` go by their templates. `call_count`
// also counts those that are quoted or have no valid name.
pub data Reading {
  places: List<(Subject, Place)>,
  calls: Map<Text, List<calls.Call>>,
  call_count: Size,
  doubt: Doubt,
  unpaired_tags: Set<Text>,
}

// How much of a page is in doubt. Its places include gaps.
pub data Doubt { places: Int, bytes: Int }

pub fn read_page(text: Str) -> Reading {
  found = markup.scan(text)
  reader = Reader.new(text, found.comments)
  (ordinary_calls, quoting_calls) = reader.sort_calls(found.calls)
  code = Code.of(found, quoting_calls)

  var places = found.links.filter_map(link => reader.link(link, code))
  var by_template = Map<Text, List<calls.Call>>()
  for (template, call) in ordinary_calls {
    arguments = reader.arguments(call, code)
    for argument in arguments {
      places.push((:parameter(template, argument.name), argument.value))
    }

    if code.quotes(call.span) { continue }
    edit list = by_template.get_or_insert(template, [])
    list.push(calls.Call { id: list.size, span: call.span, arguments, gap: reader.gap(call, code) })
  }

  doubtful_gaps = by_template.map((_, list) => list.count(call => call.gap.is_doubtful)).sum()
  doubt = Doubt {
    places: places.count(((_, place)) => place.is_doubtful) + doubtful_gaps,
    bytes: code.doubtful_bytes(),
  }

  Reading {
    places,
    calls: by_template,
    call_count: found.calls.size,
    doubt,
    unpaired_tags: code.tags.unpaired,
  }
}

// Returns a value without the white space and comments around it, as it would be read from a page.
pub fn bare(value: Str) -> Str {
  Reader.new(value, markup.scan(value).comments)
    .trimmed(Span { start: 0, end: value.size })
    .of(value)
}

type Reader { text: Str, comment_ends: Map<Size, Size>, comment_starts: Map<Size, Size> }

fn Reader.new(text: Str, comments: [Span]) -> Reader {
  Reader {
    text,
    comment_ends: Map.of(comments, comment => (comment.start, comment.end)),
    comment_starts: Map.of(comments, comment => (comment.end, comment.start)),
  }
}

// Returns the ordinary calls, each with its template, and the spans of those that quote code.
fn Reader.sort_calls(self, all: [Call]) -> (List<(Text, read Call)>, List<Span>) {
  var ordinary = List<(Text, read Call)>(), quoting = List<Span>()
  var last_name: Str = "", last_template: Text? = none
  for call in all {
    // A list calls one template over and over, and working out a title is slow.
    name = @trimmed(call.name).of(@text)
    if name != last_name {
      last_name = name
      last_template = titles.canonical_in("Template", name)
    }

    template = last_template else continue
    if code.is_quoted_by(template) {
      quoting.push(call.span)
    } else {
      ordinary.push((template, call))
    }
  }

  (ordinary, quoting)
}

// Stopping at a bracket keeps the search short in links that are nested deeply.
const ends_title = ascii_set(`#{[`)

fn Reader.link(self, link: Link, code: Code) -> (Subject, Place)? {
  var span = @trimmed(link.target)
  if span.of(@text).find_in(ends_title) is some(size) {
    rest = span.of(@text)[size..]

    // {{!}} stands for a pipe. Any other template makes the title unknown.
    if not (rest.starts_with("#") or rest.starts_with(`{{!}}`)) { return none }
    span = @trimmed(Span { start: span.start, end: span.start + size })
  }

  // A leading colon makes a plain link of what would otherwise put the page in a category.
  has_colon = span.of(@text).starts_with(":")
  if has_colon { span = @after_colon(span) }
  title = try titles.canonical(span.of(@text))
  is_category = titles.is_in("Category", title) and not has_colon
  if is_category { span = @after_colon(span) }
  if code.quotes(span) { return none }

  subject: Subject = if is_category { :category(title) } else { :link(title) }
  (subject, Place { span, is_doubtful: code.doubts_title(link, span) })
}

fn Reader.after_colon(self, span: Span) -> Span {
  colon = span.of(@text).find(':') else panic("the caller has seen a colon")
  @trimmed(Span { start: span.start + colon + 1, end: span.end })
}

fn Reader.arguments(self, call: Call, code: Code) -> List<Argument> {
  var arguments = List<Argument>(), position = 0
  for argument in call.arguments {
    Field { span, equals } = argument
    var name = "", start = span.start
    if equals is some(at) {
      written = @trimmed(Span { start, end: at }).of(@text)
      if written.has('{') { continue }  // It's worked out by another template.
      name.add(written)
      start = at + 1
    } else {
      position += 1
      name.add_int(position)
    }

    value = @trimmed(Span { start, end: span.end })
    if code.quotes(value) { continue }
    is_doubtful = code.doubts_value(call, value)
    arguments.push(Argument { name, value: Place { span: value, is_doubtful } })
  }

  arguments
}

const indent = ascii_set(" \t")

// Returns where another parameter would go.
fn Reader.gap(self, call: Call, code: Code) -> Place {
  last = call.arguments.last()?.span else call.name
  is_doubtful = code.doubts_gap(call, last)
  var start = last.end
  while indent.has(@text[start - 1]) { start -= 1 }
  if @text[start - 1] == '\n' {
    Place { span: Span { start, end: start }, is_doubtful, kind: :gap_at_line_start }
  } else {
    Place { span: Span { start: last.end, end: last.end }, is_doubtful, kind: :gap }
  }
}

// Leaves out the white space and comments at both ends. If that's all there is, the result is the
// empty span where a value would go, which is on the first line.
fn Reader.trimmed(self, span: Span) -> Span {
  var start = span.start, end = span.end
  while start < end {
    start = if @text[start].is_space() { start + 1 } else { @comment_ends.get(start) else break }
  }

  if start >= end {
    gap = @text.bytes[..end].skip(span.start, indent)
    return Span { start: gap, end: gap }
  }

  loop {
    end = if @text[end - 1].is_space() { end - 1 } else { @comment_starts.get(end) else break }
  }

  Span { start, end }
}
