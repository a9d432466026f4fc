// Finds the links, template calls and quoted code in wikitext. It pairs brackets as MediaWiki's
// preprocessor does, in one pass, so a `|` belongs to the innermost link or template around it.
import ./spans { Span }
import ./tags { Head, Tag, TagKind }

// The text between two pipes of a template call. `equals` is where the first `=` of its own is.
pub data Field { span: Span, equals: Size? = none }

// `target` is what the link has before its first pipe. A link or a call is doubtful if it only ends
// after a stray tag.
pub data Link { target: Span, is_doubtful: Bool }

// `span` includes the braces. A call is also doubtful if a typo makes it take in indented lines.
pub data Call { span: Span, name: Span, arguments: List<Field>, is_doubtful: Bool }

pub data Markup {
  links: List<Link> = [],
  calls: List<Call> = [],
  comments: List<Span> = [],
  // Code that's shown to the reader, though the wiki still pairs the brackets in it.
  quoted: List<Span> = [],
  // What may be code: indented lines, and all that follows a quoting tag that's never closed.
  doubtful: List<Span> = [],
  other_tags: List<Tag> = [],
}

type Bracket = brace | square | heading

// A run of brackets that hasn't been closed yet. `count` of them start at `start`. `is_code` says
// that they seem to belong to quoted code, as those of a table in Lua do. `first_stray` is where a
// single bracket of their kind closed nothing.
data Open {
  bracket: Bracket,
  start: Size,
  count: Int,
  is_code: Bool = false,
  fields: List<Field> = [],
  field_start: Size,
  equals: Size? = none,
  first_stray: Size? = none,
  has_parameter_line: Bool = false,
}

// `text` ends where the container that's being scanned does. `unclosed` has the tags that are known
// to have no end, which saves searching again. `open_code_tags` has the start of each code tag
// that's open, by name, and `open_singles` that of each single bracket, by kind.
type Scanner {
  text: [u8],
  at: Size,
  found: Markup,
  stack: List<Open> = [],
  indented_lines: List<Span> = [],
  open_tables: Int = 0,
  open_code_tags: Map<Text, List<Size>> = Map(),
  open_singles: [List<Size>; 2] = [[], []],
  unclosed: Set<Text> = Set(),
  is_past_stray_tag: Bool = false,
}

const plain = ascii_set_where(c => c is not '{' | '}' | '[' | ']' | '|' | '=' | '<' | '\n')
const indent = ascii_set(" \t")

pub fn scan(text: Str) -> Markup { scan_from(text.bytes, 0, Markup {}) }

fn scan_from(text: [u8], start: Size, take found: Markup) -> Markup {
  var scanner = Scanner { text, at: start, found }
  if start == 0 { scanner.start_line() }
  while scanner.at < text.size { scanner.step() }

  for _, starts in scanner.open_code_tags {
    scanner.found.doubtful.push(Span { start: starts[0], end: text.size })
  }

  scanner.found.doubtful.extend(scanner.indented_lines)
  take scanner.found
}

fn Scanner.step(edit self) {
  match @text[@at] {
    '{' => @open(:brace)
    '[' => @open(:square)
    '}' => @close(:brace)
    ']' => @close(:square)
    '<' => if @text[@at..].starts_with("<!--") { @read_comment() } else { @read_tag() }
    '|' => {
      if edit @stack.last() is some(top) { top.end_field(@at) }
      @at += 1
    }
    '=' => {
      if edit @stack.last() is some(top) and top.equals is none { top.equals = @at }
      @at += 1
    }
    '\n' => {
      if @stack.last()?.bracket == :heading { _ = @stack.pop() }
      @at += 1
      @start_line()
    }
    else => @at = max(@text.skip(@at, plain), @at + 1)
  }
}

fn Scanner.start_line(edit self) {
  rest = @text[@at..]
  if rest.starts_with("==") {
    return @stack.push(Open { bracket: :heading, start: @at, count: 0, field_start: @at })
  }

  line = rest[rest.skip(0, indent)..]
  if @read_table_row(line) { return }

  // Braces whose parameters begin lines are a template call, even if they're indented.
  if line.starts_with("|") and edit @stack.last() is some(top) and top.bracket is :brace {
    top.is_code = false
    top.has_parameter_line = true
  }

  if rest.starts_with(" ") {
    @indented_lines.push(Span { start: @at, end: @at + rest.find_or_end('\n') })
  }
}

const before_table = ascii_set(": \t")

// Returns false if the line is no table's own markup. Outside a table, a line of code can start
// with `|` or `!` too.
fn Scanner.read_table_row(edit self, line: [u8]) -> Bool {
  if line[line.skip(0, before_table)..].starts_with(`{|`) {
    @open_tables += 1
    return true
  }

  if @open_tables == 0 { return false }
  if line.starts_with("|}") and not line.starts_with("|}}") { @open_tables -= 1 }
  line.starts_with("|") or line.starts_with("!")
}

fn Scanner.is_in_code(self) -> Bool {
  not @open_code_tags.is_empty() or (@indented_lines.last() is some(line) and @at < line.end)
}

// ## Pairing brackets

// Counts the copies of the current byte that start here, up to `limit`.
fn Scanner.run_length(self, limit: Int) -> Size {
  var count: Size = 0
  while count < limit and @text.get(@at + count) == @text[@at] { count += 1 }
  count
}

fn Scanner.open(edit self, bracket: Bracket) {
  count = @run_length(@text.size)
  if count >= 2 {
    @stack.push(Open {
      bracket,
      start: @at,
      count,
      is_code: @is_in_code(),
      field_start: @at + count,
    })
  } else {
    @open_singles[Int(bracket)].push(@at)
  }

  @at += count
}

fn Scanner.close(edit self, bracket: Bracket) {
  count = @closing_count(bracket)
  if count >= 2 and @stack.pop() is some(closed) {
    holds_code = @holds_code(closed)
    if not holds_code { @forgive_indents(closed) }
    @keep_rest_open(closed, count)

    // Three braces enclose a template's own parameter, which isn't a call.
    if count == 2 { @record(closed, holds_code) }
  } else {
    @close_single(bracket)
  }

  @at += count
}

// Counts the brackets here that close the innermost run. It's 1 if they don't close it.
fn Scanner.closing_count(self, bracket: Bracket) -> Size {
  top = @stack.last() else return 1
  if top.bracket != bracket { return 1 }
  @run_length(min(top.count, if bracket is :brace { 3 } else { 2 }))
}

// Opening brackets that are left over stay open, as in {{{{name}}|x}}.
fn Scanner.keep_rest_open(edit self, closed: Open, closing_count: Size) {
  Open { bracket, start, is_code, .. } = closed
  left = closed.count - closing_count
  if left >= 2 {
    @stack.push(Open { bracket, start, count: left, is_code, field_start: start + left })
  } else if left == 1 {
    @open_singles[Int(bracket)].push(@at)
  }
}

fn Scanner.close_single(edit self, bracket: Bracket) {
  if @stack.last() is some(top) and top.bracket == bracket and @singles_in(top) == 0 {
    @stack[@stack.size - 1].first_stray = top.first_stray else @at
  } else {
    _ = @open_singles[Int(bracket)].pop()
  }
}

fn Scanner.singles_in(self, open: Open) -> Size {
  starts = @open_singles[Int(open.bracket)]
  starts.size - starts.partition_point(start => start < open.start)
}

fn Scanner.record(edit self, take closed: Open, holds_code: Bool) {
  closed.end_field(@at)
  first = closed.fields.remove(0).span
  if closed.bracket is :square {
    @found.links.push(Link { target: first, is_doubtful: @is_past_stray_tag })
  } else {
    if is_code_tag(@text[first.start..first.end]) {
      @found.quoted.push(Span { start: first.start, end: @at })
    }

    span = Span { start: first.start - 2, end: @at + 2 }
    @found.calls.push(Call {
      span,
      name: first,
      arguments: take closed.fields,
      is_doubtful: @is_past_stray_tag or holds_code,
    })
  }
}

// {{#tag:pre|…}} is another way to write <pre>…</pre>.
fn is_code_tag(call_name: [u8]) -> Bool {
  name = skip_blanks(call_name)
  name.first_items(5).equals_no_case_ascii("#tag:") and tags.names_code(skip_blanks(name[5..]))
}

// Leaves out the white space and comments at the start.
fn skip_blanks(text: [u8]) -> [u8] {
  var rest = text.trim_start()
  while rest.strip_prefix("<!--") is some(comment) and comment.cut_bytes("-->").1 is some(after) {
    rest = after.trim_start()
  }

  rest
}

fn Open.end_field(edit self, end: Size) {
  @fields.push(Field { span: Span { start: @field_start, end }, equals: @equals.take() })
  @field_start = end + 1
}

// ## Indented lines between brackets

// People indent the lines of a link or a call for layout, and not to quote them.
fn Scanner.forgive_indents(edit self, closed: Open) {
  if closed.is_code or @is_past_stray_tag { return }
  while @has_indented_line(closed) { _ = @indented_lines.pop() }
}

// Says whether the run that closes here has taken in indented lines by way of a typo.
fn Scanner.holds_code(self, closed: Open) -> Bool {
  @has_indented_line(closed) and @seems_mistyped(closed)
}

fn Scanner.has_indented_line(self, closed: Open) -> Bool {
  @indented_lines.last() is some(line) and line.start > closed.start
}

// Says whether a link or a call seems to lack a bracket, so that those which close it here aren't
// its own. A real one can show any one of the three signs.
fn Scanner.seems_mistyped(self, closed: Open) -> Bool {
  name = closed.fields.first()?.span else Span { start: closed.field_start, end: @at }
  if closed.first_stray is some(stray) and stray < name.end { return true }
  if runs_over_lines(@text[name.start..name.end], closed.bracket) { return true }

  has_stray = closed.first_stray is not none
  takes_others = @singles_in(closed) >= 2
  ends_in_code = @is_in_code() and not closed.has_parameter_line
  [has_stray, takes_others, ends_in_code].count(sign => sign) >= 2
}

const ends_plain_name = ascii_set("\n\{[<")

// A name that's worked out by other markup may take several lines, and so may what follows a parser
// function's colon.
fn runs_over_lines(written: [u8], bracket: Bracket) -> Bool {
  name = skip_blanks(written)
  size = name.find_in(ends_plain_name) else return false
  if bracket is :brace and name[..size].has(':') { return false }
  skip_blanks(name[size..]).first() is some(next) and not ends_plain_name.has(next)
}

// ## Comments and tags

// A comment that never ends hides the rest of the text, as it does on the wiki.
fn Scanner.read_comment(edit self) {
  start = @at
  @at = if @text[start + 4..].find_bytes("-->") is some(size) {
    start + size + 7
  } else {
    @text.size
  }

  @found.comments.push(Span { start, end: @at })
}

// The attributes of a tag that isn't known are scanned like any other text.
fn Scanner.read_tag(edit self) {
  head = tags.head_at(@text, @at) else {
    @at += 1
    return
  }

  @at = head.span.end
  if head.kind is some(kind) {
    @read_known_tag(head, kind)
  } else {
    @found.other_tags.push(Tag.of(head, @text))
  }
}

// A known tag lasts to the next `>`, whatever its attributes hold, as it does on the wiki.
fn Scanner.read_known_tag(edit self, head: Head, kind: TagKind) {
  Head { name, is_closing, span, .. } = head
  if @is_past_stray_tag and @unclosed.has(name) { return }

  rest_size = @text[@at..].find('>') else return @pass_stray_tag(head)
  @at += rest_size + 1
  if @text[..@at].ends_with("/>") { return }
  match kind {
    :code => if is_closing { @close_code(name) } else { @open_code(name, span.start) }
    :verbatim => if not is_closing {
      closing = tags.find_closing(@text, @at, name) else return @pass_stray_tag(head)
      @at = closing.end
    }
    :container => if not is_closing { @read_container(name) }
  }
}

// A stray tag has no `>`, or is verbatim and has no closing tag. What follows it may have been
// meant as code or as wikitext, so it's read as wikitext that's in doubt.
fn Scanner.pass_stray_tag(edit self, head: Head) {
  @found.doubtful.push(Span { start: head.span.start, end: @text.size })
  @unclosed.add(head.name)
  @is_past_stray_tag = true
  @at = head.span.end
}

fn Scanner.open_code(edit self, name: Str, start: Size) {
  @open_code_tags.get_or_insert(name, []).push(start)
}

fn Scanner.close_code(edit self, name: Str) {
  edit starts = @open_code_tags.get(name) else return
  start = starts.pop() else panic("a name is only listed while it has an open tag")
  if starts.is_empty() { @open_code_tags.swap_remove(name) }
  @found.quoted.push(Span { start, end: @at })
}

// A container ends at its first closing tag, so it can't hold another of its own name. That bounds
// this recursion.
fn Scanner.read_container(edit self, name: Str) {
  if @unclosed.has(name) { return }
  closing = tags.find_closing(@text, @at, name) else {
    @unclosed.add(name)
    return
  }

  @found = scan_from(@text[..closing.start], @at, replace(edit @found, Markup {}))
  @at = closing.end
}
