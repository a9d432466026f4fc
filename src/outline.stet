// The places in a page that a change may rewrite, by what each one is about. None of them is in
// quoted code, and those in text that may be code are marked as doubtful.
import ./calls { Call, CallId, Calls, Condition }
import ./places { Place, Subject }
import ./reading { Doubt, Reading }
import ./spans { Patch }

pub type Outline {
  pub readonly text: Text,
  places: Map<Subject, List<FilledPlace>>,
  templates: Map<Text, Calls>,
  next_id: CallId,
  pub readonly doubt: Doubt,
  // The names of the tags outside quoted code that lack a partner, if the scanner doesn't know
  // them.
  pub readonly unpaired_tags: Set<Text>,
}

// A gap is only found by way of its call.
type FilledPlace = Place where not it.is_gap()

pub fn Outline.of(take text: Text) -> Outline {
  claim result.text == old text

  Reading { places, calls, call_count, doubt, unpaired_tags } = reading.read_page(text)
  templates = index_calls(text, calls)
  Outline {
    text,
    places: index_places(places),
    templates,
    next_id: call_count,
    doubt,
    unpaired_tags,
  }
}

// Lists each subject's places in order, without those that are inside another of them.
fn index_places(take all: List<(Subject, Place)>) -> Map<Subject, List<FilledPlace>> {
  all.sort_by_int(((_, place)) => place.span.start)
  var index = Map<Subject, List<FilledPlace>>()
  for (subject, place) in take all {
    edit known = index.get_or_insert(subject, [])
    if not (known.last() is some(outer) and place.span.start <= outer.span.end) {
      known.push(place)
    }
  }

  index
}

fn index_calls(text: Str, take all: Map<Text, List<Call>>) -> Map<Text, Calls> {
  var index = Map<Text, Calls>()
  for template, list in take all { index[template] = Calls.of(text, list) }
  index
}

// Returns the page with the patches made. They have to be in order and apart.
pub fn Outline.patched(self, patches: [Patch]) -> Outline {
  claim result.text.bytes == spans.splice(@text.bytes, patches)

  bytes = spans.splice(@text.bytes, patches)
  var after = Outline.of(bytes.into_text() else panic("places begin and end between characters"))
  after.next_id = @next_id
  for template, edit known in after.templates {
    known.take_ids(@calls_of(template), patches, edit after.next_id)
  }

  after
}

// Returns a link's title, a category's name or a parameter's value, wherever the page has one, in
// order. If one of them holds another, only the outer one is listed. They're doubtful because of an
// indented line, a tag that's never closed, a tag that they'd cut in two, or a typo that leaves
// their call without a bracket.
pub fn Outline.places_of(self, subject: Subject) -> [Place] {
  claim every place in result { not place.is_gap() }

  @places.get(subject) else []
}

// Returns the places of all links and categories, in no order.
pub fn Outline.links(self) -> List<Place> {
  var links = List<Place>()
  for subject, places in @places {
    if subject is not :parameter(_, _) { links.extend(places) }
  }

  links
}

// Returns the calls of all templates, in no order.
pub fn Outline.all_calls(self) -> List<read Call> {
  var all = List<read Call>()
  for _, known in @templates {
    for call in known.all { all.push(call) }
  }

  all
}

// Returns the calls that aren't in quoted code, whether or not they're doubtful.
pub fn Outline.calls_of(self, template: Str) -> [Call] {
  if @templates.get(template) is some(known) { known.all } else { [] }
}

// Returns the positions in `calls_of` of those that meet all the conditions.
pub fn Outline.matching(self, template: Str, conditions: [Condition]) -> List<Size> {
  if @templates.get(template) is some(known) { known.matching(@text, conditions) } else { [] }
}

pub fn Outline.ids_of(self, template: Str, positions: [Size]) -> List<CallId> {
  positions.map(at => @calls_of(template)[at].id)
}

// A call only leaves its first position if a value that holds calls is written or replaced.
pub fn Outline.position_of(self, template: Str, id: CallId) -> Size? {
  all = @calls_of(template)
  if all.get(id)?.id == id { id } else { all.find_where(call => call.id == id) }
}
