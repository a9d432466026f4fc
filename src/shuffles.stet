// Finds the reverts that counting would miss. Once the queue has swapped two titles, an edit that
// swaps them back leaves as many links to each as there were.
import ./changes { Change }
import ./outline { Outline }
import ./places { Place, Subject }
import ./spans { Span }

// Returns the titles that an edit may have put back where the queue had renamed them. That takes
// a group of titles that the renames join, of which the page has several, and among them one that
// the queue has both renamed and written. Then any change in the group's order counts, apart from
// the places that the edit `cleared` of doubt.
pub fn shuffled_titles(
  made: [Change],
  before: Outline,
  after: Outline,
  cleared: Set<Span>,
) -> Set<Subject> {
  claim result.is_empty() or any change in made { change.applies_to(after) }

  needed = made.filter(
    change => not change.is_value() and change.is_needed(before) and change.is_needed(after)
  )
  var shuffled = Set<Subject>()
  if needed.is_empty() { return shuffled }

  for group in groups_with_reuse(needed, made) {
    had = in_page_order(
      group,
      title => before.places_of(title).filter(place => not place.is_doubtful),
    )
    now = in_page_order(
      group,
      title => after.places_of(title)
        .filter(place => not place.is_doubtful and not cleared.has(place.span)),
    )
    if had.any(title => title != had[0]) and had != now { shuffled.add_all(group) }
  }

  shuffled
}

// The same for an edit that leaves them in doubt. Clearing up doubt may add or remove places, so
// only another order of just as many counts.
pub fn shuffled_in_doubt(made: [Change], before: Outline, after: Outline) -> Set<Subject> {
  needed = made.filter(change => not change.is_value() and change.left_in_doubt(after) > 0)
  var shuffled = Set<Subject>()
  if needed.is_empty() { return shuffled }

  for group in groups_with_reuse(needed, made) {
    had = in_page_order(group, title => copy before.places_of(title))
    now = in_page_order(group, title => copy after.places_of(title))
    if had != now and tally(had) == tally(now) { shuffled.add_all(group) }
  }

  shuffled
}

fn tally(titles: [Subject]) -> Map<Subject, Int> {
  var counts = Map<Subject, Int>()
  for title in titles { counts.increment(title) }
  counts
}

// Returns the groups of the renames whose old titles the queue has written too. Any other is only
// needed because of a place that was in doubt, or a revert that shows by itself.
fn groups_with_reuse(needed: [Change], made: [Change]) -> List<Set<Subject>> {
  written = Set.of(made.map(change => change.to))
  values = made.filter(change => change.text.contains("[[")).map(change => Outline.of(change.text))
  neighbors = neighbors_by_title(made)
  var groups = List<Set<Subject>>(), seen = Set<Subject>()
  for rename in needed {
    if seen.has(rename.from) { continue }
    if not (written.has(rename.from) or values.any(value => rename.is_needed(value))) { continue }
    group = group_of([rename.from], neighbors)
    seen.add_all(group)
    groups.push(group)
  }

  groups
}

// Returns the titles that renames join to those of the chosen changes, which have to be in `made`.
pub fn joined_titles(chosen: [Change], made: [Change]) -> Set<Subject> {
  titles = chosen.filter(change => not change.is_value()).map(rename => copy rename.to)
  group_of(titles, neighbors_by_title(made))
}

fn neighbors_by_title(renames: [Change]) -> Map<Subject, List<Subject>> {
  var neighbors = Map<Subject, List<Subject>>()
  for rename in renames {
    neighbors.get_or_insert(rename.from, []).push(rename.to)
    neighbors.get_or_insert(rename.to, []).push(rename.from)
  }

  neighbors
}

fn group_of(first: [Subject], neighbors: Map<Subject, List<Subject>>) -> Set<Subject> {
  var group = Set<Subject>(), to_visit: List<Subject> = first
  while to_visit.pop() is some(title) {
    if group.add(title) { to_visit.extend(neighbors[title]) }
  }

  group
}

// Lists a title once for each place that it has.
fn in_page_order(titles: Set<Subject>, places_of: fn(Subject) -> List<Place>) -> List<Subject> {
  var places = List<(Size, Subject)>()
  for title in titles {
    for place in places_of(title) { places.push((place.span.start, title)) }
  }

  places.sort_by_int(((start, _)) => start)
  places.map(((_, title)) => copy title)
}
