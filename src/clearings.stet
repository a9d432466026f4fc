// Finds the places that an edit has taken out of doubt. They were there all along, so they bring
// nothing back. Counting wouldn't tell one from a fresh place, in an edit that also quotes or
// deletes a doubtful one. So this follows each place by its words, which clearing up doubt leaves
// alone.
import diff
import ./outline { Outline }
import ./places { Place }
import ./spans { Span }

// `places` are in the edit's new text, and include gaps. If any part of a call was in doubt, so was
// whether it's picked, so all of its parts are listed. `lost_words` are in the old text.
pub type Cleared { places: Set<Span> = Set(), lost_words: List<Span> = [] }

pub fn Cleared.by_edit(before: Outline?, after: Outline) -> Cleared {
  var found = Cleared {}
  page = before else return found
  if after.doubt.places >= page.doubt.places and after.doubt.bytes >= page.doubt.bytes {
    return found
  }

  words = Words.of(page.text, after.text)
  links = Set.of(page.links().filter(link => link.is_doubtful).map(link => words.first_in(link)))
  for link in after.links() {
    if words.first_kept(link) is some(word) and links.has(word) { found.places.add(link.span) }
  }

  // A doubtful place can hide the parameters after it, so it's enough that one wasn't sure.
  var is_sure = Map<(Size, Bool), Bool>()
  for call in page.all_calls() {
    for place in call.all_places() {
      edit known = is_sure.get_or_insert((words.first_in(place), place.is_gap()), true)
      if place.is_doubtful { known = false }
    }
  }

  for call in after.all_calls() {
    places = call.all_places()
    was_in_doubt = places.any(place => {
      words.first_kept(place) is some(word) and is_sure.get((word, place.is_gap())) != true
    })

    if was_in_doubt { found.places.extend(places.map(place => place.span)) }
  }

  found.lost_words = words.lost
  found
}

pub fn Cleared.is_empty(self) -> Bool { @places.is_empty() }

// The place is in the new text.
pub fn Cleared.has(self, place: Place) -> Bool { @places.has(place.span) }

// Says whether the edit also deleted or replaced a word of this place in the old text.
pub fn Cleared.rewrote(self, place: Place) -> Bool {
  @lost_words.get(@lost_words.partition_point(word => word.end <= place.span.start)) is some(next)
    and next.start < place.span.end
}

// The words before an edit and after it. Each goes by its position among them.
type Words { before: List<Span>, after: List<Span>, kept: List<Kept>, lost: List<Span> }

data Kept { before: Size, after: Size }

fn Words.of(old_text: Str, new_text: Str) -> Words {
  (before, after) = (words_in(old_text), words_in(new_text))
  var kept = List<Kept>(), lost = List<Span>()
  for change in diff.items(
    before.map(word => word.of(old_text)),
    after.map(word => word.of(new_text)),
  ) {
    match change {
      :same(was, now) => kept.push(Kept { before: was, after: now })
      :removed(was) => lost.push(before[was])
      :added(_) => {}
    }
  }

  Words { before, after, kept, lost }
}

// Returns the first word of a place in the old text.
fn Words.first_in(self, place: Place) -> Size { words_at(@before, place.span).start }

// Returns the first word of a place in the new text that the old one had too, by its position
// there.
fn Words.first_kept(self, place: Place) -> Size? {
  words = words_at(@after, place.span)
  first = try @kept.get(@kept.partition_point(word => word.after < words.start))
  if first.after < words.end { first.before } else { none }
}

const in_word = ascii_set_where(c => c.is_letter() or c.is_digit())

// Leaves out the names of tags, since adding or removing those is how doubt is cleared up.
fn words_in(text: Str) -> List<Span> {
  var words = List<Span>(), start: Size = 0
  while start < text.size {
    var end = start
    while text.get(end) is some(byte) and (in_word.has(byte) or byte >= 0x80) { end += 1 }
    if end > start and not (text[..start].ends_with("<") or text[..start].ends_with("</")) {
      words.push(Span { start, end })
    }

    start = end + 1
  }

  words
}

// Returns the positions of the words in a place. One that has none goes by the word before it.
fn words_at(words: [Span], place: Span) -> Span {
  end = words.partition_point(word => word.start < place.end)
  start = words[..end].partition_point(word => word.end <= place.start)
  Span { start: if start == end and end > 0 { end - 1 } else { start }, end }
}
