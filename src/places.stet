// The places in a page's text where a change may write.
import ./spans { Span }

// What a place is about. Titles are canonical, and include their namespace. A parameter with no
// name has its number.
pub type Subject = link(Text) | category(Text) | parameter(template: Text, name: Text)

// A link's title, a category's name or a parameter's value, or else a gap, which is the empty span
// where a parameter would be added. A doubtful one may be quoted code, so it's never written.
pub data Place { span: Span, is_doubtful: Bool, kind: PlaceKind = :filled }

pub type PlaceKind = filled | gap | gap_at_line_start

pub fn Place.is_gap(self) -> Bool { @kind is not :filled }

// Which places a question is about.
pub type Certainty = sure | doubtful | sure_or_not

pub fn Place.counts_as(self, certainty: Certainty) -> Bool {
  match certainty {
    :sure => not @is_doubtful
    :doubtful => @is_doubtful
    :sure_or_not => true
  }
}

// Puts places in order, and leaves out those that are inside another.
pub fn outermost(take all: List<Place>) -> List<Place> {
  claim every place in result { (old all).has(place) }

  all.sort_by_int(place => place.span.start)
  var outer = List<Place>()
  for place in all {
    if not (outer.last() is some(last) and place.span.start <= last.span.end) { outer.push(place) }
  }

  outer
}
