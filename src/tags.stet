// Reads tags, such as <ref name=a>, and pairs those that the queue doesn't know.
import ./spans { Span }

// A `verbatim` tag's content isn't wikitext. A `container`'s is, but its brackets and pipes don't
// mix with those outside. A `code` tag only changes how its content looks.
pub type TagKind = verbatim | container | code

table kind_named(name: Str) -> TagKind? {
  "nowiki" or "pre" or "syntaxhighlight" or "source" or "templatedata" => :verbatim
  "math" or "chem" or "ce" or "score" or "graph" or "timeline" or "html" => :verbatim
  "ref" or "references" or "gallery" or "poem" or "imagemap" or "indicator" => :container
  "tabber" or "infobox" or "inputbox" => :container
  "code" or "tt" or "kbd" or "samp"   => :code
  else                                => none
}

const name_letters =
  ascii_set_where(c => c.is_letter() or c.is_digit() or c is '-' | '_' | ':' | '.')

// Returns where a tag's name ends. A wiki's own tags may be named in any script.
fn end_of_name(text: [u8], start: Size) -> Size {
  var end = text.skip(start, name_letters)
  while text.get(end) is some(byte) and byte >= 0x80 { end = text.skip(end + 1, name_letters) }
  end
}

// A tag from its `<` to the end of its name, which is in small letters. `kind` is none if the queue
// doesn't know it.
pub data Head { name: Text, kind: TagKind?, is_closing: Bool, span: Span }

const spaces = ascii_set(" \t\r\n")

// Returns the head of the tag that starts at a `<`, if any does.
pub fn head_at(text: [u8], start: Size) -> Head? {
  is_closing = text.get(start + 1) == '/'
  name_start = start + if is_closing { 2 } else { 1 }
  end = end_of_name(text, name_start)
  if end == name_start { return none }

  // A name that ends at a form feed, or with the text, makes a tag, but never one that's known.
  is_ended = text.get(end) is some(next) and (next is '>' | '/' or spaces.has(next))
  if not is_ended and text.get(end) is some(other) and not other.is_space() { return none }

  name = text[name_start..end].lower_ascii().utf8_lossy()
  kind = if is_ended { kind_named(name) } else { none }
  Head { name, kind, is_closing, span: Span { start, end } }
}

// Finds the first closing tag with this name, from a position on.
pub fn find_closing(text: [u8], from: Size, name: Str) -> Span? {
  var at = from
  loop {
    start = at + try text[at..].find_bytes("</")
    at = end_of_name(text, start + 2)
    last = text.skip(at, spaces)
    if text[start + 2..at].equals_no_case_ascii(name) and text.get(last) == '>' {
      return Span { start, end: last + 1 }
    }
  }
}

const letters = ascii_set_where(c => c.is_letter())

// Says whether what follows `#tag:` in a call names a tag that quotes code. That's an argument,
// where a comment or other markup may follow the name, so only its first run of letters counts.
pub fn names_code(argument: [u8]) -> Bool {
  name = argument[..argument.skip(0, letters)].lower_ascii().utf8_lossy()
  kind_named(name) is some(:verbatim | :code)
}

// ## Tags that the queue doesn't know

pub type TagForm = opening | closing | self_closing

// A wiki can add any tag, and may not read its content as wikitext, so a pipe or a brace in there
// may not be what it seems.
pub data Tag { name: Text, form: TagForm, span: Span }

const angles = ascii_set("<>")

// Reads the rest of the tag. An attribute may have a `<`, but stopping there keeps the search
// short.
pub fn Tag.of(take head: Head, text: [u8]) -> Tag {
  Head { name, is_closing, span, .. } = take head
  end = if text[span.end..].find_in(angles) is some(size) and text[span.end + size] == '>' {
    span.end + size + 1
  } else {
    span.end
  }

  form: TagForm = if is_closing {
    :closing
  } else if text[..end].ends_with("/>") {
    :self_closing
  } else {
    :opening
  }

  Tag { name, form, span: Span { start: span.start, end } }
}

// From this position on, `tag_start` is where the latest tag that hasn't ended starts.
data Level { from: Size, tag_start: Size? }

// A closing tag goes with the latest one of its name that's still open.
pub type Pairs { levels: List<Level>, pub readonly unpaired: Set<Text> }

// The tags have to be in order.
pub fn Pairs.of(tags: [Tag]) -> Pairs {
  var open = Map<Text, List<Size>>(), paired = List<Span>(), unpaired = Set<Text>()
  for tag in tags {
    match tag.form {
      :opening => open.get_or_insert(tag.name, []).push(tag.span.start)
      :self_closing => paired.push(tag.span)
      :closing => if open.get(tag.name)?.pop() is some(start) {
        paired.push(Span { start, end: tag.span.end })
      } else {
        unpaired.add(tag.name)
      }
    }
  }

  for name, starts in open {
    if not starts.is_empty() { unpaired.add(name) }
  }

  paired.sort_by_int(span => span.start)
  Pairs { levels: levels_of(paired), unpaired }
}

// Of the pairs around a position, only the one that starts last matters to `cut`, since if any
// opens in a call, that one does. So this lists each position where that changes, and one binary
// search then finds it. The pairs have to be sorted by their starts.
//
// `open` is a stack whose top is that pair. Pairs with different names may overlap in any way, so
// one lower down may end first. That changes nothing while it's hidden, so it's left there, and is
// dropped along with the pair above it.
fn levels_of(paired: [Span]) -> List<Level> {
  var levels = List<Level>(), open = List<Span>()
  for at, pair in paired {
    levels.push(Level { from: pair.start + 1, tag_start: pair.start })
    open.push(pair)

    // End the pair on top, unless the next one starts inside it.
    while open.last()?.end is some(end)
        and not (paired.get(at + 1) is some(next) and next.start < end) {
      while open.last() is some(last) and last.end <= end { _ = open.pop() }
      levels.push(Level { from: end, tag_start: open.last()?.start })
    }
  }

  levels
}

// Says whether a place in a call starts or ends between a tag that opens in that call and its end.
pub fn Pairs.cut(self, place: Span, call: Span) -> Bool {
  [place.start, place.end].any(position => {
    level = @levels[..@levels.partition_point(level => level.from <= position)].last()
    level?.tag_start is some(start) and start > call.start
  })
}
