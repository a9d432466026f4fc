// Finds the reverts that counting would miss. Once the queue has swapped two titles, an edit that
// swaps them back leaves as many links to each as there were.
import ./changes { Change }
import ./clearings { Cleared }
import ./outline { Outline }
import ./places { Place, Subject }

// The links whose order is compared. The sure ones leave out those that the edit cleared of doubt.
pub type Among = sure_links | all_links

// Returns the titles that an edit may have put back where the queue had renamed them. That takes
// a group of titles that the renames join, and among them one that the queue has both renamed and
// written.
pub fn shuffled_titles(
  made: [Change],
  among: Among,
  before: Outline,
  after: Outline,
  cleared: Cleared,
) -> Set<Subject> {
  claim if among is :sure_links {
    result.is_empty() or any change in made { change.applies_to(after) }
  }

  needed = made.filter(
    change => not change.is_value() and match among {
      :sure_links => change.is_needed(before) and change.is_needed(after)
      :all_links => change.left_in_doubt(after) > 0
    }
  )
  var shuffled = Set<Subject>()
  if needed.is_empty() { return shuffled }

  takes_all = among is :all_links
  for group in groups_with_reuse(needed, made) {
    had = in_page_order(group, before, link => takes_all or not link.is_doubtful)
    now = in_page_order(
      group,
      after,
      link => takes_all or not (link.is_doubtful or cleared.has(link)),
    )
    if is_shuffle(had, now, among) { shuffled.add_all(group) }
  }

  shuffled
}

// Among sure links, any change in the order counts, if the page had several of the titles. Clearing
// up doubt may add or remove links, so among all of them, only another order of just as many does.
fn is_shuffle(had: [Subject], now: [Subject], among: Among) -> Bool {
  had != now and match among {
    :sure_links => had.any(title => title != had[0])
    :all_links => tally(had) == tally(now)
  }
}

fn tally(titles: [Subject]) -> Map<Subject, Int> {
  var counts = Map<Subject, Int>()
  for title in titles { counts.increment(title) }
  counts
}

// Returns the groups of the renames whose old titles the queue has written too. Any other is only
// needed because of a place that was in doubt, or a revert that shows by itself.
fn groups_with_reuse(needed: [Change], made: [Change]) -> List<Set<Subject>> {
  written = Set.of(made.map(change => change.to))
  values = made.filter(change => change.text.contains("[[")).map(change => Outline.of(change.text))
  neighbors = neighbors_by_title(made)
  var groups = List<Set<Subject>>(), seen = Set<Subject>()
  for rename in needed {
    if seen.has(rename.from) { continue }
    if not (written.has(rename.from) or values.any(value => rename.is_needed(value))) { continue }
    group = group_of([rename.from], neighbors)
    seen.add_all(group)
    groups.push(group)
  }

  groups
}

// Returns the titles that renames join to those of the chosen changes, which have to be in `made`.
pub fn joined_titles(chosen: [Change], made: [Change]) -> Set<Subject> {
  titles = chosen.filter(change => not change.is_value()).map(rename => copy rename.to)
  group_of(titles, neighbors_by_title(made))
}

fn neighbors_by_title(renames: [Change]) -> Map<Subject, List<Subject>> {
  var neighbors = Map<Subject, List<Subject>>()
  for rename in renames {
    neighbors.get_or_insert(rename.from, []).push(rename.to)
    neighbors.get_or_insert(rename.to, []).push(rename.from)
  }

  neighbors
}

fn group_of(first: [Subject], neighbors: Map<Subject, List<Subject>>) -> Set<Subject> {
  var group = Set<Subject>(), to_visit: List<Subject> = first
  while to_visit.pop() is some(title) {
    if group.add(title) { to_visit.extend(neighbors[title]) }
  }

  group
}

// Lists a title once for each of its places that counts.
fn in_page_order(titles: Set<Subject>, page: Outline, counts: fn(Place) -> Bool) -> List<Subject> {
  var places = List<(Size, Subject)>()
  for title in titles {
    for place in page.places_of(title) {
      if counts(place) { places.push((place.span.start, title)) }
    }
  }

  places.sort_by_int(((start, _)) => start)
  places.map(((_, title)) => copy title)
}
