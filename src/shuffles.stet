// Finds the reverts that counting would miss. Once the queue has swapped two titles, an edit that
// swaps them back leaves as many links to each as there were.
import ./changes { Change }
import ./outline { Outline, Subject }
import ./spans { Span }

// Returns the titles that an edit may have put back where the queue had renamed them. That takes
// a group of titles that the renames join, of which the page has several, and among them one that
// the queue has renamed elsewhere. Then any change in the group's order counts, apart from
// the places that the edit `cleared` of doubt.
pub fn shuffled_titles(
  made: [Change],
  before: Outline,
  after: Outline,
  cleared: Set<Span>,
) -> Set<Subject> {
  claim result.is_empty() or any change in made { change.applies_to(after) }

  renames = made.filter(change => not change.is_value())
  reused = renames.filter(rename => rename.is_needed(before) and rename.is_needed(after))
  var shuffled = Set<Subject>(), seen = Set<Subject>()
  if reused.is_empty() { return shuffled }

  neighbors = neighbors_by_title(renames)
  for rename in reused {
    if seen.has(rename.from) { continue }
    group = group_of([rename.from], neighbors)
    seen.add_all(group)
    order = in_page_order(group, before, Set())
    if order.any(title => title != order[0]) and order != in_page_order(group, after, cleared) {
      shuffled.add_all(group)
    }
  }

  shuffled
}

// Returns the titles that renames join to those of the chosen changes, which have to be in `made`.
pub fn joined_titles(chosen: [Change], made: [Change]) -> Set<Subject> {
  titles = chosen.filter(change => not change.is_value()).map(rename => copy rename.to)
  group_of(titles, neighbors_by_title(made))
}

fn neighbors_by_title(renames: [Change]) -> Map<Subject, List<Subject>> {
  var neighbors = Map<Subject, List<Subject>>()
  for rename in renames {
    neighbors.get_or_insert(rename.from, []).push(rename.to)
    neighbors.get_or_insert(rename.to, []).push(rename.from)
  }

  neighbors
}

fn group_of(first: [Subject], neighbors: Map<Subject, List<Subject>>) -> Set<Subject> {
  var group = Set<Subject>(), to_visit: List<Subject> = first
  while to_visit.pop() is some(title) {
    if group.add(title) { to_visit.extend(neighbors[title]) }
  }

  group
}

// Lists a title once for each place that it has.
fn in_page_order(titles: Set<Subject>, page: Outline, except: Set<Span>) -> List<Subject> {
  var places = List<(Size, Subject)>()
  for title in titles {
    for span in page.places_of(title) {
      if not except.has(span) { places.push((span.start, title)) }
    }
  }

  places.sort_by_int(((start, _)) => start)
  places.map(((_, title)) => copy title)
}
