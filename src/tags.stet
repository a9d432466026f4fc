// The tags that the scanner doesn't know. A wiki can add any, and may not read their content as
// wikitext, so a pipe or a brace in there may not be what it seems.
import ./spans { Span }

pub type TagForm = opening | closing | self_closing

// `name` is in small letters.
pub data Tag { name: Text, form: TagForm, span: Span }

const name_letters =
  ascii_set_where(c => c.is_letter() or c.is_digit() or c is '-' | '_' | ':' | '.')

const angles = ascii_set("<>")

// Returns the tag that starts at a `<`, if any does.
pub fn tag_at(text: [u8], start: Size) -> Tag? {
  is_closing = text.get(start + 1) == '/'
  name_start = start + if is_closing { 2 } else { 1 }
  var name_end = text.skip(name_start, name_letters)
  while text.get(name_end) is some(byte) and byte >= 0x80 {
    name_end = text.skip(name_end + 1, name_letters)
  }

  if name_end == name_start { return none }
  if text.get(name_end) is some(next) and not (next is '>' | '/' or next.is_space()) { return none }

  // An attribute may have a `<`, but stopping there keeps the search short.
  end = if text[name_end..].find_in(angles) is some(size) and text[name_end + size] == '>' {
    name_end + size + 1
  } else {
    name_end
  }

  Tag {
    name: text[name_start..name_end].lower_ascii().utf8_lossy(),
    form: if is_closing {
      :closing
    } else if text[..end].ends_with("/>") {
      :self_closing
    } else {
      :opening
    },
    span: Span { start, end },
  }
}

// From this position on, `tag_start` is where the latest tag that hasn't ended starts.
data Level { from: Size, tag_start: Size? }

// A closing tag goes with the latest one of its name that's still open.
pub type Pairs { levels: List<Level>, pub readonly unpaired: Set<Text> }

// The tags have to be in order.
pub fn Pairs.of(tags: [Tag]) -> Pairs {
  var open = Map<Text, List<Size>>(), paired = List<Span>(), unpaired = Set<Text>()
  for tag in tags {
    match tag.form {
      :opening => open.get_or_insert(tag.name, []).push(tag.span.start)
      :self_closing => paired.push(tag.span)
      :closing => if open.get(tag.name)?.pop() is some(start) {
        paired.push(Span { start, end: tag.span.end })
      } else {
        unpaired.add(tag.name)
      }
    }
  }

  for name, starts in open {
    if not starts.is_empty() { unpaired.add(name) }
  }

  paired.sort_by_int(span => span.start)
  Pairs { levels: levels_of(paired), unpaired }
}

// Pairs with different names may overlap in any way.
fn levels_of(paired: [Span]) -> List<Level> {
  var levels = List<Level>(), open = List<Span>()
  for at, pair in paired {
    levels.push(Level { from: pair.start + 1, tag_start: pair.start })
    open.push(pair)
    while open.last()?.end is some(end)
        and not (paired.get(at + 1) is some(next) and next.start < end) {
      while open.last() is some(last) and last.end <= end { _ = open.pop() }
      levels.push(Level { from: end, tag_start: open.last()?.start })
    }
  }

  levels
}

// Says whether a place in a call starts or ends between a tag that opens in that call and its end.
pub fn Pairs.cut(self, place: Span, call: Span) -> Bool {
  [place.start, place.end].any(position => {
    level = @levels[..@levels.partition_point(level => level.from <= position)].last()
    level?.tag_start is some(start) and start > call.start
  })
}
