// The changes that a bot can ask for, and what each does to a page's text.
import unicode
import ./calls { Condition }
import ./outline { Outline }
import ./places { Certainty, Place, Subject }
import ./reading
import ./spans { Patch, Span }
import ./titles

// Writes `text` at each place of `from`, which makes it a place of `to`. For a template's value,
// those are the same parameter, and an aim narrows them to some of its calls.
pub data Change { from: Subject, to: Subject, text: Text, aim: Aim? = none }

// The conditions are sorted, so their order makes no difference between two changes. With
// `adds`, a call that meets them and lacks the parameter gets it.
pub data Aim { conditions: List<Condition>, adds: Bool = false }

pub table Invalid | message: Str {
  not_a_title     | "a name isn't a valid title"
  same_title      | "from and to are the same title"
  changes_kind    | "a link to a file or a category has to stay one, and other links can't become one"
  not_a_parameter | "the parameter's name isn't valid"
  expanded_value  | "the wiki would rewrite a value that has ~~~ or subst: in it"
  bad_where       | "where must give text for one or more other parameters"
}

pub fn rename_link(from: Str, to: Str) -> Change {
  old_title = titles.canonical(from) else fail Invalid.not_a_title
  new_title = titles.canonical(to) else fail Invalid.not_a_title
  if old_title == new_title { fail Invalid.same_title }
  for namespace in ["File", "Category"] {
    if titles.is_in(namespace, old_title) != titles.is_in(namespace, new_title) {
      fail Invalid.changes_kind
    }
  }

  Change { from: :link(old_title), to: :link(new_title), text: as_stored(to) }
}

pub fn move_category(from: Str, to: Str) -> Change {
  old_title = titles.canonical_in("Category", from) else fail Invalid.not_a_title
  new_title = titles.canonical_in("Category", to) else fail Invalid.not_a_title
  if old_title == new_title { fail Invalid.same_title }
  name = new_title.trim_prefix("Category:")
  Change { from: :category(old_title), to: :category(new_title), text: name }
}

const not_in_name = ascii_set(`=|{}`)

fn is_parameter(name: Str) -> Bool { not name.is_blank() and name.find_in(not_in_name) is none }

pub fn set_value(template: Str, parameter: Str, value: Str) -> Change {
  title = titles.canonical_in("Template", template) else fail Invalid.not_a_title
  if not is_parameter(parameter) { fail Invalid.not_a_parameter }
  if value.contains("~~~") or value.lower_ascii().contains("subst:") { fail Invalid.expanded_value }
  subject: Subject = :parameter(title, as_stored(parameter))
  Change { from: subject, to: subject, text: as_stored(value) }
}

// Narrows a value's change to the calls whose other parameters have these values.
pub fn Change.only_where(self, values: [(Text, Text)]) -> Change {
  :parameter(_, own) = @from else fail Invalid.bad_where
  if values.is_empty()
      or values.any(((name, _)) => not is_parameter(name) or as_stored(name) == own) {
    fail Invalid.bad_where
  }

  var conditions =
    values.map(((name, value)) => Condition { name: as_stored(name), value: as_compared(value) })
  conditions.sort_by(each => (each.name[..], each.value[..]))
  Change { ..self, aim: Aim { conditions, adds: @adds() } }
}

// Makes a value's change add its parameter to the calls that lack it.
pub fn Change.or_add(self) -> Change {
  // The name is written too, and the wiki would turn these into a signature.
  if not (@from is :parameter(_, name) and not name.contains("~~~")) {
    fail Invalid.not_a_parameter
  }

  Change { ..self, aim: Aim { conditions: @conditions(), adds: true } }
}

// Returns the form in which a value is compared with those on a page.
pub fn as_compared(value: Str) -> Text { reading.bare(as_stored(value)) }

// The wiki stores text in this form. Any other would look like a change that's still to be made.
fn as_stored(text: Str) -> Text {
  unicode.nfc(text.trim().replace("\r\n", "\n").replace("\r", "\n"))
}

pub fn Change.is_value(self) -> Bool { @from is :parameter(_, _) }

pub fn Change.conditions(self) -> [Condition] {
  if @aim is some(aim) { aim.conditions } else { [] }
}

pub fn Change.adds(self) -> Bool { @aim is some(aim) and aim.adds }

// ## A change's places

// Returns the calls that an aim picks, by their positions among the template's.
pub fn Change.picks(self, page: Outline) -> List<Size> {
  // Each of them has every value that the aim asks for.
  claim every at in result {
    @from is :parameter(template, _)
      and page.calls_of(template).get(at) is some(call)
      and every condition in @conditions() { call.gives(page.text, condition) }
  }

  (:parameter(template, _), some(aim)) = (@from, @aim) else return []
  page.matching(template, aim.conditions)
}

// The place is for this change's parameter, in one of those calls.
spec fn Change.is_place_in(self, page: Outline, picked: [Size], place: Place) -> Bool {
  @from is :parameter(template, name) and any at in picked {
    page.calls_of(template).get(at) is some(call) and call.has_place(name, place)
  }
}

// Returns all this parameter's places in those calls, including their gaps.
pub fn Change.places_in_calls(self, page: Outline, picked: [Size]) -> List<Place> {
  claim every place: Place { result.has(place) == @is_place_in(page, picked, place) }

  :parameter(template, name) = @from else return []
  all = page.calls_of(template)
  picked.flat_map(at => all[at].places_for(name))
}

// Returns those that an aim may write in, in order and apart.
fn Change.aimed_places(self, page: Outline, picked: [Size]) -> List<Place> {
  claim every place in result {
    @is_place_in(page, picked, place) and (@adds() or not place.is_gap())
  }

  places.outermost(@places_in_calls(page, picked).filter(place => @adds() or not place.is_gap()))
}

// Shows `look` the subject's places that this change is about, without copying a long list of them.
// With no aim it's about all of them, and `picked` makes no difference.
fn Change.with_places<R: Owned>(
  self,
  subject: Subject,
  page: Outline,
  picked: [Size],
  look: fn([Place]) -> R,
) -> R {
  if @aim is none { look(page.places_of(subject)) } else { look(@aimed_places(page, picked)) }
}

// The places that this change is about, sure or not.
spec fn Change.places(self, page: Outline) -> [Place] {
  if @aim is none { page.places_of(@from) } else { @aimed_places(page, @picks(page)) }
}

// A place that's about this change is left alone only if it's a value that's already right.
spec fn Change.is_met_at(self, page: Outline, place: Place) -> Bool {
  @from is :parameter(_, _)
    and not place.is_gap()
    and page.text.bytes.slice(place.span.start, place.span.end) == @text.bytes
}

// The page has a sure place that this change would rewrite.
pub spec fn Change.applies_to(self, page: Outline) -> Bool {
  any place in @places(page) { not place.is_doubtful and not @is_met_at(page, place) }
}

fn Change.would_rewrite(self, place: Place, page: Outline) -> Bool {
  not @is_value() or place.is_gap() or place.span.of(page.text) != @text
}

// Returns the places that need this change. It rewrites the sure ones, and leaves the doubtful.
pub fn Change.pending(self, page: Outline, certainty: Certainty = :sure) -> List<Place> {
  claim every place: Place {
    result.has(place)
      == (@places(page).has(place)
        and (certainty is :sure_or_not or place.is_doubtful == (certainty is :doubtful))
        and not @is_met_at(page, place))
  }

  claim if certainty is :sure { result.is_empty() == not @applies_to(page) }

  @pending_in(page, @picks(page), certainty)
}

// The same, if it picked these calls.
pub fn Change.pending_in(
  self,
  page: Outline,
  picked: [Size],
  certainty: Certainty = :sure,
) -> List<Place> {
  // With an aim, it writes only its own parameter in those calls.
  claim if @aim is not none {
    every place in result { @is_place_in(page, picked, place) }
  }

  // It writes nowhere that's in doubt.
  claim if certainty is :sure {
    every place in result { not place.is_doubtful }
  }

  // Only `add` adds a parameter.
  claim @adds() or every place in result { not place.is_gap() }

  @with_places(@from, page, picked, all => {
    all.filter(place => place.counts_as(certainty) and @would_rewrite(place, page))
  })
}

// Says whether any sure place is pending, and stops at the first.
pub fn Change.is_needed(self, page: Outline) -> Bool {
  claim result == @applies_to(page)

  @with_places(@from, page, @picks(page), all => {
    all.any(place => not place.is_doubtful and @would_rewrite(place, page))
  })
}

// Counts the places that this change would rewrite too, if they weren't in doubt.
pub fn Change.left_in_doubt(self, page: Outline) -> Size {
  claim (result > 0)
    == any place in @places(page) { place.is_doubtful and not @is_met_at(page, place) }

  @pending(page, :doubtful).size
}

fn Change.has_result_at(self, place: Place, page: Outline, certainty: Certainty) -> Bool {
  place.counts_as(certainty) and not (@is_value() and @would_rewrite(place, page))
}

// Returns the places that have what this change asks for.
pub fn Change.results(self, page: Outline, certainty: Certainty = :sure) -> List<Place> {
  @with_places(
    @to,
    page,
    @picks(page),
    all => all.filter(place => @has_result_at(place, page, certainty)),
  )
}

// Counts them without making a list, since that's asked for each request and each revert.
pub fn Change.count_results(self, page: Outline, certainty: Certainty = :sure) -> Size {
  @with_places(
    @to,
    page,
    @picks(page),
    all => all.count(place => @has_result_at(place, page, certainty)),
  )
}

// Returns the first value that this change would replace, of those that aren't the expected one.
pub fn Change.first_unexpected(self, page: Outline, expected: Str) -> Str? {
  (try @pending(page).first_where(place => place.span.of(page.text) != expected)).span.of(page.text)
}

// ## Making a change

// Returns the changed page, or none if no place needs the change or it would break the markup.
pub fn Change.apply(self, page: Outline) -> Outline? {
  // The only difference is this change's text, in the places that it's about.
  claim if result is some(after) {
    after.text.bytes == spans.splice(page.text.bytes, @patches(@pending(page)))
  }

  // A change is only made if some place needs it, and then it's made in full.
  claim if result is some(after) { @applies_to(page) and not @applies_to(after) }

  pending = @pending(page)
  if pending.is_empty() or @has_loose_inclusion() { return none }
  changed = @written_at(page, pending)

  // A value with a stray pipe or bracket would spill out of its place, and so not read back.
  reads_back = @count_results(changed) == @count_results(page) + pending.size
  if reads_back and not @is_needed(changed) { changed } else { none }
}

// One of these tags acts on all the rest of the page, unless its partner is beside it.
fn Change.has_loose_inclusion(self) -> Bool {
  name: Str = if @adds() and @to is :parameter(_, added) { added } else { "" }
  [name, @text[..]].any(
    written => written.has('<') and Outline.of(written).unpaired_tags.any(is_inclusion)
  )
}

fn is_inclusion(tag: Text) -> Bool { tag is "includeonly" | "noinclude" | "onlyinclude" }

pub fn Change.written_at(self, page: Outline, places: [Place]) -> Outline {
  page.patched(@patches(places))
}

fn Change.patches(self, places: [Place]) -> List<Patch> {
  // Each place gets one. Unless it's a gap, that's just this change's text.
  claim result.size == places.size and every i, place in places {
    result[i].span == place.span and (place.is_gap() or result[i].text == @text)
  }

  places.map(place => {
    (before, after) = @around_text(place)
    Patch { span: place.span, text: "{before}{@text}{after}" }
  })
}

// Returns what's written before this change's text, and after it.
pub fn Change.around_text(self, place: Place) -> (Text, Text) {
  :parameter(_, name) = @to else return ("", "")
  match place.kind {
    :filled => ("", "")
    :gap => ("|{name}=", "")
    :gap_at_line_start => ("|{name}=", "\n")
  }
}
