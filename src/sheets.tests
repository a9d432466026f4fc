// A plain model of one page, and of what each request does to it. It parses nothing.
import ./changes { Change, move_category, rename_link, set_value }
import ./helpers

pub type Title = a | b | c

// A link's title, which a person may have written with a small letter.
pub data Link { title: Title, is_small: Bool = false }

// The last link is the damage, so renames and values can overwrite each other. So can the chance
// and the drop that holds it.
pub data Sheet { links: [Link; 3], category: Title, chance: Title }

pub type Ask =
  | rename(Title, Title)
  | move(Title, Title)
  | set_damage(Title)
  | set_chance(Title)
  | set_drop(Title)
  | set_missing
  | set_broken

pub fn Title.capital(self) -> Text { @name.upper_ascii() }

fn Link.text(self) -> Text {
  if @is_small { @title.name } else { @title.capital() }
}

fn loot(chance: Title) -> Text { "\{\{Loot|chance={chance.name}}}" }

pub fn Sheet.text(self) -> Text {
  "[[{@links[0].text()}]] <code>[[A]]</code> [[{@links[1].text()}|x]] "
    + "\{\{Item|damage=[[{@links[2].text()}]]|drop={loot(@chance)}}}"
    + "[[Category:{@category.capital()}]]"
}

pub fn Ask.change(self) -> Change {
  match self {
    :rename(from, to) => rename_link(from.name, to.capital())
    :move(from, to) => move_category(from.name, to.name)
    :set_damage(title) => set_value("Item", "damage", "[[{title.capital()}]]")
    :set_chance(title) => set_value("Loot", "chance", title.name)
    :set_drop(title) => set_value("Item", "drop", loot(title))
    :set_missing => set_value("Item", "weight", "1")
    :set_broken => set_value("Item", "damage", "1|2")
  }
}

// The line that a bot would send.
pub fn Ask.line(self, id: Str, bot: Str, page: Str) -> Text {
  change = @change()
  fields: List<(Text, Text)> = match change.from {
    :link(from) => [("action", "rename_link"), ("from", from), ("to", change.text)]
    :category(from) => [("action", "move_category"), ("from", from), ("to", change.text)]
    :parameter(template, name) => [
      ("action", "set_value"),
      ("template", template),
      ("parameter", name),
      ("value", change.text),
    ]
  }

  helpers.request(id, bot, page, fields.map(((name, value)) => (name[..], value[..])))
}

pub fn Ask.is_valid(self) -> Bool {
  not (self is :rename(from, to) | :move(from, to) and from == to)
}

pub fn Ask.is_impossible(self) -> Bool { self is :set_missing | :set_broken }

pub fn Ask.is_barred_by(self, reverted: Ask, sheet: Sheet) -> Bool {
  if sheet.after([self]).results_of(reverted) > sheet.results_of(reverted) { return true }
  match (self, reverted) {
    (:rename(_, to), :rename(_, other)) | (:move(_, to), :move(_, other)) => to == other
    else => self == reverted
  }
}

pub fn Sheet.links_to(self, title: Title) -> Int { @links.count(link => link.title == title) }

// Counts the places that have what a request asks for.
pub fn Sheet.results_of(self, ask: Ask) -> Int {
  match ask {
    :rename(_, to) => @links_to(to)
    :move(_, to) => if @category == to { 1 } else { 0 }
    else => if @after([ask]) == self { 1 } else { 0 }
  }
}

pub fn Sheet.after(self, asks: [Ask]) -> Sheet {
  var sheet = copy self
  for ask in asks {
    match ask {
      :rename(from, to) => for edit link in sheet.links {
        if link.title == from { link = Link { title: to } }
      }
      :move(from, to) => if sheet.category == from { sheet.category = to }
      :set_damage(title) => sheet.links[2] = Link { title }
      :set_chance(title) | :set_drop(title) => sheet.chance = title
      :set_missing | :set_broken => {}
    }
  }

  sheet
}

pub fn Sheet.reads_as(self, other: Sheet) -> Bool { @text().equals_no_case_ascii(other.text()) }

// Returns every request about the links.
pub fn asks_about_links() -> List<Ask> {
  var choices: List<Ask> = Title.all.map(title => Ask.set_damage(title))
  for from in Title.all {
    for to in Title.all {
      if from != to { choices.push(:rename(from, to)) }
    }
  }

  choices
}
