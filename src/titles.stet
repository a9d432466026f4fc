// Page titles, compared as the wiki compares them. "iron_sword" and " Iron  sword" are one page.
import unicode

// The namespaces that every MediaWiki has. Their names ignore case, and the name after one starts
// with a capital too.
const namespaces: List<Text> = [
  "Category", "Category talk", "File", "File talk", "Help", "Help talk", "Media", "MediaWiki",
  "MediaWiki talk", "Module", "Module talk", "Project", "Project talk", "Special", "Talk",
  "Template", "Template talk", "User", "User talk",
]

const forbidden =
  ascii_set_where(c => c < ' ' or c == 0x7f or c is '#' | '<' | '>' | '[' | ']' | '{' | '|' | '}')

const max_name_bytes = 255

// Returns the one spelling that all spellings of this title share, or none if it isn't a title.
pub fn canonical(written: Str) -> Text? {
  // The wiki has room for 255 bytes, after any namespace. Every title in a request comes from here.
  claim if result is some(title) {
    title.size <= if title.has(':') { 511 } else { 255 }
  }

  title = try spelled_as_wiki_does(written)

  // A wiki has namespaces of its own, so whatever is before a colon may be one.
  (prefix, rest) = title.cut(':')
  if prefix.size > max_name_bytes or (rest?.size else 0) > max_name_bytes { return none }
  title
}

fn spelled_as_wiki_does(written: Str) -> Text? {
  if written.find_in(forbidden) is not none { return none }
  title = with_single_spaces(without_direction_marks(written))
  if title.is_empty() or title.starts_with(":") or title.contains("~~~") { return none }

  (prefix, rest) = title.cut(':')
  if rest is some(name) and namespace_named(prefix.trim()) is some(namespace) {
    return if name.is_blank() { none } else { "{namespace}:{capitalized(name.trim())}" }
  }

  capitalized(title)
}

// Returns the canonical title of a name that may leave out its namespace, as a template's does.
pub fn canonical_in(namespace: Str, written: Str) -> Text? {
  title = try canonical(written)
  if is_in(namespace, title) { title } else { canonical("{namespace}:{written}") }
}

// `title` has to be canonical.
pub fn is_in(namespace: Str, title: Str) -> Bool {
  (prefix, rest) = title.cut(':')
  rest is not none and prefix == namespace
}

fn namespace_named(prefix: Str) -> Str? {
  if prefix.equals_no_case_ascii("Image") { return "File" }
  for namespace in namespaces {
    if namespace.equals_no_case_ascii(prefix) { return namespace }
  }

  none
}

// These are invisible, and often come along when a title is copied.
fn without_direction_marks(written: Str) -> Text {
  unicode.split_where(written, c => c is '\u{200e}' | '\u{200f}' | '\u{202a}'..='\u{202e}').join("")
}

fn with_single_spaces(written: Str) -> Text {
  words = unicode.split_where(written, c => c is '_' | '\u{180e}' or c.is_space())
  words.filter(word => not word.is_empty()).join(" ")
}

// The wiki also stores all text in Unicode's composed form.
fn capitalized(name: Str) -> Text {
  (first, size) = name.decode_char(0) else return ""
  capital = "{unicode.upper_char(first)}{name[size..]}"
  if capital.is_ascii() { capital } else { unicode.nfc(capital) }
}
