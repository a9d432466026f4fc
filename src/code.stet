// Which stretches of a page are quoted code, and which may be.
import ./markup { Call, Link, Markup }
import ./spans { Span }
import ./tags { Pairs }

// Each list of stretches is in order and apart. `tags` are the unknown ones outside quoted code.
pub type Code { quoted: List<Span>, doubtful: List<Span>, pub readonly tags: Pairs }

pub fn is_quoted_by(template: Str) -> Bool {
  template is "Template:Code" | "Template:Pre" | "Template:Nowiki" | "Template:Syntaxhighlight"
}

// `quoting_calls` are the page's calls of those templates.
pub fn Code.of(found: Markup, quoting_calls: [Span]) -> Code {
  quoted = spans.outermost(found.quoted + quoting_calls)
  tags = Pairs.of(found.other_tags.filter(tag => not spans.is_inside(quoted, tag.span.start)))
  Code { quoted, doubtful: spans.outermost(found.doubtful), tags }
}

// A span that only holds quoted code isn't quoted itself, so such a value can be replaced.
pub fn Code.quotes(self, span: Span) -> Bool { cuts(@quoted, span) }

pub fn Code.doubts_title(self, link: Link, title: Span) -> Bool {
  link.is_doubtful or cuts(@doubtful, title)
}

pub fn Code.doubts_value(self, call: Call, value: Span) -> Bool {
  call.is_doubtful or cuts(@doubtful, value) or @tags.cut(value, call.span)
}

// A gap may be at the very start of an indented line, or just after one, so it goes by both ends of
// the call's last field.
pub fn Code.doubts_gap(self, call: Call, last_field: Span) -> Bool {
  at_end = Span { start: last_field.end, end: last_field.end }
  call.is_doubtful or cuts(@doubtful, last_field) or @tags.cut(at_end, call.span)
}

pub fn Code.doubtful_bytes(self) -> Int { @doubtful.sum(span => span.end - span.start) }

// Says whether the span begins or ends inside one of the stretches.
fn cuts(stretches: [Span], span: Span) -> Bool {
  spans.is_inside(stretches, span.start) or spans.is_inside(stretches, span.end)
}
