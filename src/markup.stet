// Finds the links, template calls and quoted code in wikitext. It pairs brackets as MediaWiki's
// preprocessor does, in one pass, so a `|` belongs to the innermost link or template around it.
import ./spans { Span }

// The text between two pipes of a template call. `equals` is where the first `=` of its own is.
pub data Field { span: Span, equals: Size? = none }

pub data Call { name: Span, arguments: List<Field> }

pub data Markup {
  // What each link has before its first pipe.
  link_targets: List<Span> = [],
  calls: List<Call> = [],
  comments: List<Span> = [],
  // Code that's shown to the reader, though the wiki still pairs the brackets in it.
  quoted: List<Span> = [],
}

// A `verbatim` tag's content isn't wikitext. A `container`'s is, but its brackets and pipes don't
// mix with those outside. A `code` tag only changes how its content looks.
type TagKind = verbatim | container | code

table kind_of_tag(name: Str) -> TagKind? {
  "nowiki" or "pre" or "syntaxhighlight" or "source" or "templatedata" => :verbatim
  "math" or "chem" or "ce" or "score" or "graph" or "timeline" or "html" => :verbatim
  "ref" or "references" or "gallery" or "poem" or "imagemap" or "indicator" => :container
  "tabber" or "infobox" or "inputbox" => :container
  "code" or "tt" or "kbd" or "samp"   => :code
  else                                => none
}

type Bracket = brace | square | heading

// A run of brackets that hasn't been closed yet. `count` of them start at `start`.
data Open {
  bracket: Bracket,
  start: Size,
  count: Int,
  fields: List<Field> = [],
  field_start: Size,
  equals: Size? = none,
}

// `text` ends where the container that's being scanned does. `unclosed` has the containers that are
// known to have no closing tag, which saves searching again.
type Scanner {
  text: [u8],
  at: Size,
  found: Markup,
  stack: List<Open> = [],
  indented_lines: List<Span> = [],
  code_depth: Int = 0,
  code_start: Size = 0,
  unclosed: Set<Text> = Set(),
}

const plain = ascii_set_where(c => c is not '{' | '}' | '[' | ']' | '|' | '=' | '<' | '\n')
const tag_letters = ascii_set_where(c => c.is_letter())
const spaces = ascii_set(" \t\r\n")
const indent = ascii_set(" \t")

pub fn scan(text: Str) -> Markup { scan_from(text.bytes, 0, Markup {}) }

fn scan_from(text: [u8], start: Size, take found: Markup) -> Markup {
  var scanner = Scanner { text, at: start, found }
  if start == 0 { scanner.start_line() }
  while scanner.at < text.size { scanner.step() }

  if scanner.code_depth > 0 {
    scanner.found.quoted.push(Span { start: scanner.code_start, end: text.size })
  }

  scanner.found.quoted.extend(scanner.indented_lines)
  take scanner.found
}

fn Scanner.step(edit self) {
  match @text[@at] {
    '{' => @open(:brace)
    '[' => @open(:square)
    '}' => @close(:brace)
    ']' => @close(:square)
    '<' => @read_tag()
    '|' => {
      if edit @stack.last() is some(top) { top.end_field(@at) }
      @at += 1
    }
    '=' => {
      if edit @stack.last() is some(top) and top.equals is none { top.equals = @at }
      @at += 1
    }
    '\n' => {
      if @stack.last()?.bracket == :heading { _ = @stack.pop() }
      @at += 1
      @start_line()
    }
    else => @at = max(@text.skip(@at, plain), @at + 1)
  }
}

fn Scanner.start_line(edit self) {
  rest = @text[@at..]
  if rest.starts_with("==") {
    @stack.push(Open { bracket: :heading, start: @at, count: 0, field_start: @at })
  } else if rest.starts_with(" ") and not is_table_row(rest[rest.skip(0, indent)..]) {
    @indented_lines.push(Span { start: @at, end: @at + rest.find_or_end('\n') })
  }
}

fn is_table_row(line: [u8]) -> Bool {
  line.starts_with("|") or line.starts_with("!") or line.starts_with("\{|")
}

// Counts the copies of the current byte that start here, up to `limit`.
fn Scanner.run_length(self, limit: Int) -> Size {
  var count: Size = 0
  while count < limit and @text.get(@at + count) == @text[@at] { count += 1 }
  count
}

fn Scanner.open(edit self, bracket: Bracket) {
  count = @run_length(@text.size)
  if count >= 2 {
    @stack.push(Open { bracket, start: @at, count, field_start: @at + count })
  }

  @at += count
}

// Three braces enclose a template's own parameter, which isn't a call. Opening brackets that are
// left over stay open, as in {{{{name}}|x}}.
fn Scanner.close(edit self, bracket: Bracket) {
  count = if @stack.last() is some(top) and top.bracket == bracket {
    @run_length(min(top.count, if bracket is :brace { 3 } else { 2 }))
  } else {
    1
  }

  if count >= 2 and @stack.pop() is some(closed) {
    Open { start, count: opened, .. } = closed
    if count == 2 { @record(closed) }

    // People indent the lines of a template call for layout, and not to quote them.
    while @indented_lines.last() is some(line) and line.start > start { _ = @indented_lines.pop() }

    left = opened - count
    if left >= 2 {
      @stack.push(Open { bracket, start, count: left, field_start: start + left })
    }
  }

  @at += count
}

fn Scanner.record(edit self, take closed: Open) {
  closed.end_field(@at)
  first = closed.fields.remove(0).span
  if closed.bracket is :square {
    @found.link_targets.push(first)
  } else {
    if is_code_tag(@text[first.start..first.end]) {
      @found.quoted.push(Span { start: first.start, end: @at })
    }

    @found.calls.push(Call { name: first, arguments: take closed.fields })
  }
}

// {{#tag:pre|…}} is another way to write <pre>…</pre>.
fn is_code_tag(call_name: [u8]) -> Bool {
  name = call_name.trim()
  if not name.first_items(5).equals_no_case_ascii("#tag:") { return false }
  tag = name[5..].trim_start()
  kind_of_tag(tag[..tag.skip(0, tag_letters)].lower_ascii().utf8_lossy()) is some(:verbatim | :code)
}

fn Open.end_field(edit self, end: Size) {
  @fields.push(Field { span: Span { start: @field_start, end }, equals: @equals.take() })
  @field_start = end + 1
}

// A comment, a known tag or a verbatim tag's content that never ends hides the rest of the text.
// That errs on the side of leaving it alone.
fn Scanner.read_tag(edit self) {
  start = @at
  if @text[start..].starts_with("<!--") {
    @at = @end_of("-->", start + 4)
    return @found.comments.push(Span { start, end: @at })
  }

  is_closing = @text.get(start + 1) == '/'
  name_start = start + if is_closing { 2 } else { 1 }
  @at = @text.skip(name_start, tag_letters)
  name = @text[name_start..@at].lower_ascii().utf8_lossy()
  kind = kind_of_tag(name) else return
  if not (@text.get(@at) is some(next) and (next is '>' | '/' or spaces.has(next))) { return }

  @at = @end_of(">", @at)
  if @text[..@at].ends_with("/>") { return }
  match kind {
    :code => if is_closing { @close_code() } else { @open_code(start) }
    :verbatim => if not is_closing { @at = @closing_tag(name)?.end else @text.size }
    :container => if not is_closing { @read_container(name) }
  }
}

fn Scanner.open_code(edit self, start: Size) {
  if @code_depth == 0 { @code_start = start }
  @code_depth += 1
}

fn Scanner.close_code(edit self) {
  if @code_depth == 0 { return }
  @code_depth -= 1
  if @code_depth == 0 { @found.quoted.push(Span { start: @code_start, end: @at }) }
}

// A container ends at its first closing tag, so it can't hold another of its own name. That bounds
// this recursion.
fn Scanner.read_container(edit self, name: Str) {
  if @unclosed.has(name) { return }
  closing = @closing_tag(name) else {
    @unclosed.add(name)
    return
  }

  @found = scan_from(@text[..closing.start], @at, replace(edit @found, Markup {}))
  @at = closing.end
}

fn Scanner.closing_tag(self, name: Str) -> Span? {
  var from = @at
  loop {
    start = from + try @text[from..].find_bytes("</")
    from = @text.skip(start + 2, tag_letters)
    last = @text.skip(from, spaces)
    if @text[start + 2..from].equals_no_case_ascii(name) and @text.get(last) == '>' {
      return Span { start, end: last + 1 }
    }
  }
}

// Returns the position after the next `marker`, or the end of the text if there's none.
fn Scanner.end_of(self, marker: Str, from: Size) -> Size {
  if @text[from..].find_bytes(marker) is some(at) { from + at + marker.size } else { @text.size }
}
