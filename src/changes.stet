// The changes that a bot can ask for, and what each does to a page's text.
import unicode
import ./outline { Outline, Subject }
import ./spans { Span }
import ./titles

// Writes `text` at each place of `from`, which makes it a place of `to`. For a template's value,
// those are the same parameter.
pub data Change { from: Subject, to: Subject, text: Text }

pub table Invalid | message: Str {
  not_a_title     | "a name isn't a valid title"
  same_title      | "from and to are the same title"
  changes_kind    | "a link to a file or a category has to stay one, and other links can't become one"
  not_a_parameter | "the parameter's name isn't valid"
  expanded_value  | "the wiki would rewrite a value that has ~~~ or subst: in it"
}

pub fn rename_link(from: Str, to: Str) -> Change {
  old_title = titles.canonical(from) else fail Invalid.not_a_title
  new_title = titles.canonical(to) else fail Invalid.not_a_title
  if old_title == new_title { fail Invalid.same_title }
  for namespace in ["File", "Category"] {
    if titles.is_in(namespace, old_title) != titles.is_in(namespace, new_title) {
      fail Invalid.changes_kind
    }
  }

  Change { from: :link(old_title), to: :link(new_title), text: as_stored(to) }
}

pub fn move_category(from: Str, to: Str) -> Change {
  old_title = titles.canonical_in("Category", from) else fail Invalid.not_a_title
  new_title = titles.canonical_in("Category", to) else fail Invalid.not_a_title
  if old_title == new_title { fail Invalid.same_title }
  name = new_title.trim_prefix("Category:")
  Change { from: :category(old_title), to: :category(new_title), text: name }
}

const not_in_name = ascii_set(`=|{}`)

pub fn set_value(template: Str, parameter: Str, value: Str) -> Change {
  title = titles.canonical_in("Template", template) else fail Invalid.not_a_title
  if parameter.is_blank() or parameter.find_in(not_in_name) is not none {
    fail Invalid.not_a_parameter
  }

  if value.contains("~~~") or value.lower_ascii().contains("subst:") { fail Invalid.expanded_value }
  subject: Subject = :parameter(title, as_stored(parameter))
  Change { from: subject, to: subject, text: as_stored(value) }
}

// The wiki stores text in this form. Any other would look like a change that's still to be made.
fn as_stored(text: Str) -> Text {
  unicode.nfc(text.trim().replace("\r\n", "\n").replace("\r", "\n"))
}

pub fn Change.is_value(self) -> Bool { @from is :parameter(_, _) }

// Two renames to one title have the same result, so a revert can't be dodged by way of a third
// title.
pub fn Change.has_same_result(self, other: Change) -> Bool {
  @to == other.to and (not @is_value() or @text == other.text)
}

// A place that's about this change is left alone only if it's a value that's already right.
spec fn Change.is_met_at(self, page: Outline, span: Span) -> Bool {
  @from is :parameter(_, _) and page.text.bytes.slice(span.start, span.end) == @text.bytes
}

// The page has a place that this change would rewrite.
pub spec fn Change.applies_to(self, page: Outline) -> Bool {
  any span in page.places_of(@from) { not @is_met_at(page, span) }
}

// Returns the places that this change would rewrite.
pub fn Change.pending(self, page: Outline) -> List<Span> {
  claim every span: Span {
    result.has(span) == (page.places_of(@from).has(span) and not @is_met_at(page, span))
  }

  claim result.is_empty() == not @applies_to(page)

  page.places_of(@from).filter(span => @would_rewrite(span.of(page.text)))
}

pub fn Change.is_needed(self, page: Outline) -> Bool {
  claim result == @applies_to(page)

  page.places_of(@from).any(span => @would_rewrite(span.of(page.text)))
}

// Counts the places that this change would rewrite too, if they weren't in doubt.
pub fn Change.left_in_doubt(self, page: Outline) -> Size {
  claim (result > 0) == any span in page.doubtful_places_of(@from) { not @is_met_at(page, span) }

  page.doubtful_places_of(@from).count(span => @would_rewrite(span.of(page.text)))
}

fn Change.would_rewrite(self, written: Str) -> Bool { not @is_value() or written != @text }

// Counts the places that have what this change asks for.
pub fn Change.fulfilled(self, page: Outline) -> Size {
  page.places_of(@to).count(span => not @is_value() or span.of(page.text) == @text)
}

pub type Effect = changed(Outline) | nothing_to_change | no_such_parameter | breaks_markup

pub fn Change.apply(self, page: Outline) -> Effect {
  // The only difference is this change's text, in the places that it's about.
  claim if result is :changed(after) {
    after.text.bytes == spans.splice(page.text.bytes, @pending(page), @text.bytes)
  }

  // A change is made in full, and is only passed over if no place needs it.
  claim if result is :changed(after) { not @applies_to(after) }
  claim (result is :nothing_to_change | :no_such_parameter) == not @applies_to(page)

  pending = @pending(page)
  if pending.is_empty() {
    return if @is_value() and @fulfilled(page) == 0 {
      :no_such_parameter
    } else {
      :nothing_to_change
    }
  }

  bytes = spans.splice(page.text.bytes, pending, @text.bytes)
  changed = Outline.of(bytes.into_text() else panic("places begin and end between characters"))

  // A value with a stray pipe or bracket would spill out of its place, and so not read back.
  if @fulfilled(changed) == @fulfilled(page) + pending.size and @pending(changed).is_empty() {
    :changed(changed)
  } else {
    :breaks_markup
  }
}
