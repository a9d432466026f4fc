// A plain model of a list page, and of what an aimed value does to it. It parses nothing, and knows
// each row by its position, which is also its id.
import ./changes { set_value }
import ./helpers { request_for }
import ./requests { Request }
import ./verdicts { Verdict }

// Their sizes differ, so a change moves what comes after it.
pub table Word | text: Str {
  empty        | ""
  short        | "1"
  long         | "222"
}

pub type Field = name | damage | speed

// The fields are in the order that they're written.
pub data Row { fields: List<(Field, Word)> }

pub type Id = Int where 0 <= it <= 2
pub type Pick = all | by_id(Id) | by_name(Word)
pub data Order { field: Field, value: Word, pick: Pick, expected: Word?, adds: Bool }

pub fn Row.value_of(self, field: Field) -> Word? {
  @fields.first_where(((each, _)) => each == field)?.1
}

pub fn Row.set(edit self, field: Field, value: Word?) {
  word = value else return @fields.retain(((each, _)) => each != field)
  if edit @fields.first_where(((each, _)) => each == field) is some(found) {
    found.1 = word
  } else {
    @fields.push((field, word))
  }
}

// A row has no speed at first.
pub fn rows_of(start: [(Word, Word?)]) -> List<Row> {
  start.map(((name, damage)) => {
    var row = Row { fields: [(:name, name)] }
    row.set(:damage, damage)
    row
  })
}

// The second row has a line for each field.
pub fn text_of(rows: [Row]) -> Text {
  var text = ""
  for id, row in rows {
    gap = if id == 1 { "\n" } else { "" }
    fields = row.fields.map(((field, word)) => "|{field}={word.text}{gap}")
    text.add("\{\{Item|id={id}{gap}{fields.join("")}}}\n")
  }

  text
}

pub fn Order.is_valid(self) -> Bool { not (@field is :name and @pick is :by_name(_)) }

pub fn Order.request(self) -> Request {
  var change = set_value("Item", @field.name, @value.text)
  match @pick {
    :all => {}
    :by_id(id) => change = change.only_where([("id", "{id}")])
    :by_name(name) => change = change.only_where([("name", name.text)])
  }

  if @adds { change = change.or_add() }
  expected = @expected.map(word => copy word.text)
  Request { ..request_for(change), expected }
}

pub fn Order.picks(self, rows: [Row], id: Int) -> Bool {
  match @pick {
    :all => true
    :by_id(wanted) => id == wanted
    :by_name(name) => rows[id].value_of(:name) == name
  }
}

// Returns the rows that the order would write in.
pub fn Order.targets(self, rows: [Row]) -> List<Int> {
  List.filled_by(rows.size, id => id).filter(id => {
    had = rows[id].value_of(@field)
    @picks(rows, id) and had != @value and (@adds or had is not none)
  })
}

// Returns how the order would end in an edit of its own, if nothing had been reverted.
pub fn Order.verdict(self, rows: [Row]) -> Verdict {
  picked = List.filled_by(rows.size, id => id).filter(id => @picks(rows, id))
  if picked.is_empty() { return :no_matching_call }
  if not @adds and picked.all(id => rows[id].value_of(@field) is none) {
    return if @pick is :all { :no_such_parameter } else { :no_matching_parameter }
  }

  for id in @targets(rows) {
    found = rows[id].value_of(@field) else Word.empty
    if @expected is some(word) and word != found { return :unexpected(word.text, found.text) }
  }

  if @targets(rows).is_empty() { :nothing_to_change } else { :applied }
}

pub fn Order.write(self, edit rows: List<Row>) {
  for id in @targets(rows) { rows[id].set(@field, @value) }
}
