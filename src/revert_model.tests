// A plain model of reverts on one page. A test plays the same turns on the queue, and shows the
// model what came of each.
import ./sheets { Ask, Link, Sheet, Title }
import ./verdicts { Outcome }

// The parts of a sheet that a person can edit.
pub type Cell = first_link | second_link | damage | category | chance

pub type Asks = List<Ask> where it.size <= 4
pub type BotTurn = ask(Asks) | ask_again | swap(Title, Title)
pub type PersonTurn = set(Cell, Title) | roll_back(Depth) | add_prose
pub type Depth = Int where 1 <= it <= 3
pub type Turn = bots(BotTurn) | person(PersonTurn)

fn title_in(sheet: Sheet, cell: Cell) -> Title {
  match cell {
    :first_link | :second_link | :damage => sheet.links[Int(cell)].title
    :category => sheet.category
    :chance => sheet.chance
  }
}

fn with_title(take sheet: Sheet, cell: Cell, title: Title) -> Sheet {
  match cell {
    :first_link | :second_link | :damage => sheet.links[Int(cell)] = Link { title }
    :category => sheet.category = title
    :chance => sheet.chance = title
  }

  sheet
}

// What one request did to one cell.
data Write { cell: Cell, replaced: Title, ask: Ask }

pub type Model {
  sheet: Sheet,
  prose: Text = "",
  earlier: List<Sheet> = [],
  last_asks: List<Ask> = [],
  made: Set<Ask> = Set(),
  reverted: Set<Ask> = Set(),
  // These three know nothing of how the queue recognizes a revert. They follow each cell.
  writes: List<Write> = [],
  taken_back: Set<(Cell, Ask)> = Set(),
  unwanted: Set<(Cell, Title)> = Set(),
}

pub fn Model.new(titles: [Title; 3]) -> Model {
  links = [Link { title: titles[0] }, Link { title: titles[1] }, Link { title: titles[2] }]
  Model { sheet: Sheet { links, category: :a, chance: :a } }
}

pub fn Model.text(self) -> Text { @sheet.text() + @prose }

pub fn Model.asks_for(self, turn: BotTurn) -> List<Ask> {
  match turn {
    :ask(asks) => asks.filter(ask => ask.is_valid() and not ask.is_impossible())
    :ask_again => @last_asks
    :swap(one, other) => {
      if one == other { return [] }
      spare = Title.all.first_where(title => title != one and title != other)
        else panic("there are three")
      [:rename(one, spare), :rename(other, one), :rename(spare, other)]
    }
  }
}

// Takes in an edit by the queue, and checks its outcomes and the page's new text.
pub fn Model.check_edit(edit self, asks: [Ask], outcomes: [Outcome], text: Str) {
  start = copy @sheet
  var separately = copy @sheet
  for index, ask in asks {
    is_barred = @reverted.any(reverted => ask.is_barred_by(reverted, separately))
    if not is_barred {
      expect outcomes[index] is not :refused
      separately = separately.after([ask])
    } else if separately.after([ask]) != separately {
      expect outcomes[index] is :refused
    }

    if outcomes[index] is :applied { @apply(ask) }
  }

  // What a person took out of a cell isn't put back, whichever requests would do it.
  for (cell, title) in @unwanted {
    expect title_in(@sheet, cell) != title or title_in(start, cell) == title
  }

  expect text == @text() and @sheet == separately
  @last_asks = asks
  if @sheet != start { @earlier.push(start) }
}

fn Model.apply(edit self, ask: Ask) {
  after = @sheet.after([ask])
  for cell in Cell.all {
    replaced = title_in(@sheet, cell)
    if title_in(after, cell) == replaced { continue }

    // The harm that must never happen.
    expect not @taken_back.has((cell, ask))
    @writes.push(Write { cell, replaced, ask })
  }

  @made.add(ask)
  @sheet = after
}

pub fn Model.edit_by_hand(edit self, turn: PersonTurn) {
  after = match turn {
    :set(cell, title) => with_title(@sheet, cell, title)
    :roll_back(depth) => copy (@earlier.last_items(depth).first() else @sheet)
    :add_prose => return @prose.add(" More.")
  }

  if after == @sheet { return }
  for cell in Cell.all { @follow(cell, title_in(after, cell)) }
  @reverted.extend(@reverted_by(@sheet, after))
  @earlier.push(replace(edit @sheet, after))
}

// Putting back what a cell had takes back all that the queue has done to it since.
fn Model.follow(edit self, cell: Cell, title: Title) {
  if title == title_in(@sheet, cell) { return }
  if @writes.find_last_where(write => write.cell == cell and write.replaced == title)
      is some(first) {
    for write in @writes[first..] {
      if write.cell == cell { @taken_back.add((cell, write.ask)) }
    }

    @unwanted.add((cell, title_in(@sheet, cell)))
  }

  @writes.retain(write => write.cell != cell)
}

// ## The rule, as NOTES.md gives it

fn Model.reverted_by(self, before: Sheet, after: Sheet) -> List<Ask> {
  made = @made.keys()
  undone =
    made.filter(ask => brings_back(ask, before, after) or is_shuffled(ask, made, before, after))
  if undone.is_empty() { return [] }
  undone + made.filter(ask => after.results_of(ask) < before.results_of(ask))
}

// With three titles, any two renames share one, so they all make one group.
fn is_shuffled(ask: Ask, made: [Ask], before: Sheet, after: Sheet) -> Bool {
  group = Title.all.filter(
    title => made.any(other => other is :rename(from, to) and (from == title or to == title))
  )
  was = before.links.map(link => link.title).filter(title => group.has(title))
  now = after.links.map(link => link.title).filter(title => group.has(title))
  is_reused = made.any(
    other => other is :rename(from, _)
      and was.has(from)
      and now.has(from)
      and made.any(writer => writer is :rename(_, title) | :set_damage(title) and title == from)
  )
  ask is :rename(_, _) and is_reused and Set.of(was).size > 1 and was != now
}

fn brings_back(ask: Ask, before: Sheet, after: Sheet) -> Bool {
  match ask {
    :rename(from, _) => after.links_to(from) > before.links_to(from)
    :move(from, _) => after.category == from and before.category != from
    :set_damage(title) => after.links[2] != before.links[2] and after.links[2].title != title
    :set_chance(title) | :set_drop(title) => after.chance != before.chance and after.chance != title
    :set_missing | :set_broken => false
  }
}
