import ./changes { move_category, rename_link, set_value }
import ./disputes { Disputes }
import ./helpers { for_each_list_of, requests_for }
import ./plans
import ./revert_model { Model, Turn }
import ./reviews { Review }
import ./rows_model { Field, Id, Order, Row, Word }
import ./sheets { Title }
import ./watches { Watch }
import ./wiki { Revision }

type Event = queue(Change, Str) | person(Str) | hidden | deleted(Change)

// Plays the edits after revision 1, and lists the reverts as "what the change wrote@revision".
fn reverts_after(first: Str, edits: [Event]) -> Text {
  var watch = Watch.new(), history: List<Revision> = [revision_with(1, first)]
  for index, event in edits {
    id = index + 2
    if event is :queue(change, _) | :deleted(change) { watch.note_save([change], 1, id) }
    match event {
      :queue(_, text) | :person(text) => history.push(revision_with(id, text))
      :hidden => history.push(revision_with(id, none))
      :deleted(_) => {}
    }
  }

  var review = Review.new(watch)
  for revision in reverse history { review.add_older(revision) }
  reverts = review.finish(history.last()?.text else "")
  reverts.map(revert => "{revert.change.text}@{revert.revision}").sorted().join(" ")
}

fn revision_with(id: Int, text: Text?) -> Revision {
  Revision { id, user: "Pat", summary: none, text }
}

fn a_to_b() -> Change { rename_link("A", "B") }
fn set(value: Str) -> Change { set_value("T", "1", value) }
fn set_in(row: Str, value: Str) -> Change { set(value).only_where([("row", row)]) }

// Does for a page what the worker does. scenes/reverts.tests plays fewer turns on the real one.
type Queue { watch: Watch = Watch.new(), history: List<Text> }

fn Queue.text(self) -> Str { @history[@history.size - 1] }

fn Queue.work_on(edit self, changes: [Change]) -> plans.Plan {
  latest = @history.size - 1
  if @watch.needs_review(latest) {
    var review = Review.new(@watch)
    for id in reverse @watch.reviewed..@history.size {
      review.add_older(revision_with(id, @history[id]))
    }

    found = review.finish(@text())
    @watch.note_review(latest, found)
  }

  waiting = requests_for(changes)
  plan = plans.combine(@text(), waiting, @watch.reverts_for(changes), Disputes.new(), 1)
  if plan.needs_save() {
    var applied = List<Change>()
    for index, change in changes {
      if plan.verdicts[index] is :applied { applied.push(change) }
    }

    @watch.note_save(applied + plan.stand_ins, latest, latest + 1)
    @watch.note_additions(plan.steps.map(step => step.move.change))
    @history.push(plan.text)
  }

  plan
}

// ## What counts as a revert

test "a revert counts even if it's partial, done in steps, or taken back" {
  expect reverts_after("[[A]] [[A]]", [:queue(a_to_b(), "[[B]] [[B]]"), :person("[[B]] [[a|x]]")])
    == "B@3"
  expect reverts_after("[[A]]", [:queue(a_to_b(), "[[B]]"), :person(""), :person("[[A]]")]) == "B@4"
  expect reverts_after("[[A]]", [:queue(a_to_b(), "[[B]]"), :person("[[A]]"), :person("[[B]]")])
    == "B@3"
}

test "other edits aren't reverts" {
  edited = each("[[B]] more", "", "[[Z]]", "[[B]] <code>[[A]]</code>")
  expect reverts_after("[[A]]", [:queue(a_to_b(), "[[B]]"), :person(edited)]) == ""
}

test "the queue's own edits aren't reverts, and nor is an edit that came first" {
  expect reverts_after("[[A]]", [:queue(a_to_b(), "[[B]]"), :queue(rename_link("B", "A"), "[[A]]")])
    == ""
  expect reverts_after("[[A]]", [:person("[[A]] [[A]]"), :queue(a_to_b(), "[[B]] [[A]]")]) == ""
}

test "a rollback reverts all the edits that it spans" {
  edits: [Event] = [:queue(set("2"), `{{T|2}}`), :queue(set("3"), `{{T|3}}`)]
  expect reverts_after(`{{T|1}}`, edits + [:person(`{{T|1}}`)]) == "2@4 3@4"
  expect reverts_after(`{{T|1}}`, edits + [:person(`{{T|2}}`)]) == "3@4"

  renames: [Event] = [:queue(a_to_b(), "[[B]]"), :queue(rename_link("B", "C"), "[[C]]")]
  expect reverts_after("[[A]]", renames + [:person("[[A]]")]) == "B@4 C@4"
}

test "a rollback shows by a change that was reverted earlier" {
  var queue = Queue { history: ["[[A]]"] }
  _ = queue.work_on([a_to_b()])
  queue.history.push("[[B]] [[A]]")
  _ = queue.work_on([rename_link("B", "C")])
  queue.history.push("[[A]] [[A]]")
  expect queue.work_on([rename_link("A", "C")]).verdicts == [:reverted(4, "Pat")]
}

test "undoing a swap reverts all of it, though each title has as many links as before" {
  swap = [rename_link("A", "T"), rename_link("B", "A"), rename_link("T", "B")]
  var queue = Queue { history: ["[[A]] [[B]] [[X]]"] }
  expect queue.work_on(swap + [rename_link("X", "Y")]).text == "[[B]] [[A]] [[Y]]"

  // The second one puts back only the first link, and points the other elsewhere.
  undone = each("[[A]] [[B]] [[Y]]", "[[A]] [[Z]] [[Y]]")
  queue.history.push(undone)
  expect queue.work_on(swap).text == undone
  expect queue.watch.reverts.map(revert => revert.change.text).sorted() == ["A", "B", "T"]
}

test "a page that has an old title again can still be edited" {
  var swapped = Queue { history: ["[[A]] [[B]] [[X]]"] }
  _ = swapped.work_on([
    rename_link("A", "T"),
    rename_link("B", "A"),
    rename_link("T", "B"),
    rename_link("X", "Y"),
  ])
  swapped.history.push("[[Y]] and [[B]] or [[Z]] [[A]]")
  _ = swapped.work_on([])
  expect swapped.watch.reverts.is_empty()

  var corrected = Queue { history: ["[[A]] [[A]]"] }
  for change in [a_to_b(), rename_link("B", "A")] { _ = corrected.work_on([change]) }
  corrected.history.push("[[A]]")
  _ = corrected.work_on([])
  expect corrected.watch.reverts.is_empty()
}

// ## Values in rows

test "an edit to another row, or a new one, isn't a revert" {
  edits: [Event] = [
    :queue(set_in("a", "2"), `{{T|2|row=a}} {{T|1|row=b}}`),
    :queue(set_in("b", "3"), `{{T|2|row=a}} {{T|3|row=b}}`),
  ]
  first = `{{T|1|row=a}} {{T|1|row=b}}`
  expect reverts_after(first, edits + [:person(`{{T|1|row=c}} {{T|3|row=b}} {{T|1|row=a}}`)])
    == "2@4"
  expect reverts_after(first, edits + [:person(`{{T|1|row=c}} {{T|3|row=b}}`)]) == ""
}

test "taking out a parameter that was set with no aim only bars adding that value" {
  var queue = Queue { history: [`{{T|1|row=a}} {{T|1|row=b}}`] }
  _ = queue.work_on([set("2")])
  queue.history.push(`{{T|row=a}} {{T|2|row=b}}`)
  expect queue.work_on([set("3")]).verdicts == [:applied]
  back = each(set("2"), set_in("b", "2").or_add())
  expect queue.work_on([set("2").or_add(), back]).verdicts == [:reverted(2, "Pat"), :applied]

  // It's still watched for an ordinary revert.
  queue.history.push(`{{T|row=a}} {{T|4|row=b}}`)
  expect queue.work_on([set("2")]).verdicts == [:reverted(5, "Pat")]
}

test "a value that was taken out can't be set over another that's added" {
  first = each(set("2"), set_in("a", "2"))
  var queue = Queue { history: [`{{T|1|row=a}}`] }
  _ = queue.work_on([first])
  queue.history.push(`{{T|row=a}}`)
  expect queue.work_on([set("3").or_add(), set("2"), set("4")]).verdicts
    == [:superseded, :reverted(2, "Pat"), :applied]
  expect queue.work_on([set("2")]).verdicts == [:reverted(2, "Pat")]
}

test "another value in the place of one that was taken out is a revert, though it left a second row" {
  var queue = Queue { history: [`{{T|1|row=a}} {{T|1|row=b}}`] }
  _ = queue.work_on([set("2"), set_in("b", "3")])
  queue.history.extend([`{{T|row=a}} {{T|3|row=b}}`, `{{T|3|row=a}} {{T|row=b}}`])
  expect queue.work_on([set("2")]).verdicts == [:reverted(3, "Pat")]
}

test "a queue with no aims still goes by its counts alone" {
  var queue = Queue { history: [`{{T|1|row=a}} {{T|2|row=b}}`] }
  _ = queue.work_on([set("2")])
  queue.history.push(`{{T|row=a}} {{T|2|row=b}}`)
  _ = queue.work_on([set("1")])
  queue.history.push(`{{T|1|row=a}} {{T|2|row=b}}`)
  expect queue.work_on([set("2")]).verdicts == [:applied]
}

test "a rollback is noticed in each row, though it leaves as many of each value" {
  original = `{{T|2|row=a}} {{T|1|row=b}}`
  var queue = Queue { history: [original] }
  expect queue.work_on([set("2"), set_in("a", "1")]).text == `{{T|1|row=a}} {{T|2|row=b}}`
  queue.history.push(original)
  expect queue.work_on([set_in("b", "2")]).verdicts == [:reverted(2, "Pat")]
}

// ## Hidden and deleted revisions

test "hiding or deleting revisions doesn't hide that a parameter was taken out" {
  expect reverts_after(`{{T|1}}`, [:queue(set("2"), `{{T|2}}`), :hidden, :person(`{{T}}`)]) == "2@4"
  expect reverts_after(`{{T}}`, [:deleted(set("2"))]) == "2@1"
}

test "hiding or deleting revisions doesn't hide a revert" {
  expect reverts_after("[[A]]", [:queue(a_to_b(), "[[B]]"), :hidden, :person("[[A]]")]) == "B@4"
  expect reverts_after("[[A]]", [:queue(a_to_b(), "[[B]]"), :hidden, :person("[[B]]")]) == ""
  expect reverts_after("[[A]]", [:deleted(a_to_b())]) == "B@1"
}

// ## Reverts, against a plain model

fn check_turns(links: [Title; 3], turns: [Turn]) {
  var model = Model.new(links)
  var queue = Queue { history: [model.text()] }
  for turn in turns {
    match turn {
      :bots(bots) => {
        asks = model.asks_for(bots)
        plan = queue.work_on(asks.map(ask => ask.change()))
        model.check_edit(asks, plan.verdicts.map(verdict => verdict.outcome()), plan.text)
      }
      :person(person) => {
        model.edit_by_hand(person)
        queue.history.push(model.text())
      }
    }
  }
}

test "reverts agree with a plain model, and nothing that's taken back is made again" (
  links: [Title; 3],
  turns: List<Turn>,
) {
  check_turns(links, turns)
}

test "no edit of three requests is made again once it's undone" {
  links = [each(Title.all), each(Title.all), each(Title.all)]
  for_each_list_of(3, sheets.asks_about_links(), asks => {
    check_turns(links, [:bots(:ask(asks)), :person(:roll_back(1)), :bots(:ask_again)])
  })
}

// ## Reverts in the rows of a list

// Here a row keeps its name, since one with another name is a new row.
type Stat = Field where it is not :name
type RowTurn = bots(List<Order>) | person(List<(Id, Stat, Word?)>) | roll_back(Size)

// Follows each cell, and knows nothing of how the queue recognizes a revert.
type Cells {
  rows: List<Row>,
  earlier: List<List<Row>> = [],
  from_queue: Set<(Int, Field)> = Set(),
  unwanted: Set<(Int, Field, Word?)> = Set(),
  // What was taken out before any order had an aim. Only adding that is barred, as setting it never
  // was.
  not_to_add: Set<(Int, Field, Word?)> = Set(),
  made: List<Order> = [],
  // The orders that a person has since edited a cell of.
  touched: List<Order> = [],
}

fn Cells.differences(self, after: [Row]) -> List<(Int, Field)> {
  var found = List<(Int, Field)>()
  for id, row in @rows {
    for field in Field.all {
      if row.value_of(field) != after[id].value_of(field) { found.push((id, field)) }
    }
  }

  found
}

fn Cells.edit_by_hand(edit self, take after: List<Row>) {
  for (id, field) in @differences(after) {
    if @from_queue.swap_remove((id, field)) {
      had_aim = @made.any(order => order.field == field and (order.adds or order.pick is not :all))
      edit barred = if had_aim or after[id].value_of(field) is not none {
        @unwanted
      } else {
        @not_to_add
      }

      barred.add((id, field, @rows[id].value_of(field)))
    }

    @unwanted.swap_remove((id, field, after[id].value_of(field)))
    @touched.extend(@made.filter(order => order.field == field and order.picks(@rows, id)))
  }

  @earlier.push(replace(edit @rows, after))
}

fn Cells.check_edit(edit self, orders: [Order], plan: plans.Plan) {
  var after = copy @rows
  for index, order in orders {
    if plan.verdicts[index] is :reverted(_, _) {
      // A revert bars no row that the reverted request doesn't pick.
      expect @touched.any(
        other => other.field == order.field
          and other.value == order.value
          and order.targets(after).any(id => other.picks(after, id))
      )
    } else if order.verdict(after) is :applied {
      order.write(edit after)
    }

    if plan.verdicts[index] is :applied { @made.push(order) }
  }

  // A value that a person reverted in a row is never written there again.
  expect plan.text == rows_model.text_of(after)
  for (id, field) in @differences(after) {
    written = (id, field, after[id].value_of(field))
    expect not @unwanted.has(written)
    expect @rows[id].value_of(field) is not none or not @not_to_add.has(written)
    @from_queue.add((id, field))
  }

  @earlier.push(replace(edit @rows, after))
}

fn check_row_turns(start: [(Word, Word?)], turns: [RowTurn]) {
  var cells = Cells { rows: rows_model.rows_of(start) }
  var queue = Queue { history: [rows_model.text_of(cells.rows)] }
  for turn in turns {
    var after = copy cells.rows
    match turn {
      :bots(drawn) => {
        orders = drawn
          .filter(order => order.field is not :name)
          .map(order => Order { ..order, expected: none })
        cells.check_edit(orders, queue.work_on(orders.map(order => order.request().change)))
        continue
      }
      :person(edits) => for (id, field, value) in edits { after[id].set(field, value) }
      :roll_back(depth) => after = cells.earlier.last_items(depth % 3 + 1).first() else continue
    }

    queue.history.push(rows_model.text_of(after))
    cells.edit_by_hand(after)
  }
}

test "a value that's reverted in a row stays out of it, and bars no other" (
  start: [(Word, Word?); 3],
  turns: List<RowTurn>,
) {
  check_row_turns(start, turns)
}

test "no two edits of aimed values are made again once they're rolled back" {
  var choices = List<Order>()
  for value in [Word.short, Word.long] {
    for pick in [rows_model.Pick.all, :by_id(0), :by_name(:short)] {
      for adds in [false, true] {
        choices.push(Order { field: :damage, value, pick, expected: none, adds })
      }
    }
  }

  start: [(Word, Word?)] = [
    (:short, each(:long, none)),
    (:short, :short),
    (:long, each(:long, none)),
  ]
  for_each_list_of(3, choices, orders => {
    check_row_turns(start, [
      :bots([orders[0]]),
      :bots([orders[1]]),
      :roll_back(1),
      :bots([orders[2]]),
    ])
  })
}

// ## Reverts in rows that the queue renames

// Returns the rows after an edit, and those that each of its applied orders picked at its turn.
fn Queue.play(edit self, take rows: List<Row>, orders: [Order]) -> (List<Row>, Set<(Int, Word)>) {
  plan = @work_on(orders.map(order => order.request().change))
  var picked = Set<(Int, Word)>()
  for index, order in orders {
    if plan.verdicts[index] is :applied and order.field is :damage {
      for id in 0..rows.size {
        if order.picks(rows, id) { picked.add((id, order.value)) }
      }
    }

    if plan.verdicts[index].outcome() is not :refused { order.write(edit rows) }
  }

  expect plan.text == rows_model.text_of(rows)
  (rows, picked)
}

fn Queue.rows_after(self, rows: [Row], orders: [Order]) -> List<Row> {
  var trial = copy self
  trial.play(rows, orders).0
}

// A person takes back the first edit, or just its damage in one row, and then comes the second.
fn check_renamed_rows(start: [(Word, Word?)], first: [Order], only: Id?, second: [Order]) {
  original = rows_model.rows_of(start)
  var queue = Queue { history: [rows_model.text_of(original)] }
  (saved, picked) = queue.play(original, first)
  var corrected = copy saved
  if only is some(id) {
    corrected[id].set(:damage, original[id].value_of(:damage))
  } else {
    corrected = original
  }

  queue.history.push(rows_model.text_of(corrected))
  last = queue.rows_after(corrected, second)
  for id, row in saved {
    damage = row.value_of(:damage) else continue
    if corrected[id].value_of(:damage) == damage { continue }

    // The value that was taken back stays out of its row, however either edit picked that.
    expect last[id].value_of(:damage) != damage
    expect queue.rows_after(corrected, [by_id(id, damage)]) == corrected
  }

  // No other row is barred, unless a reverted order's `where` picks it now.
  for id, row in corrected {
    for value in Word.all {
      is_picked = first.any(order => order.value == value and order.picks(corrected, id))
      if is_picked or picked.has((id, value)) { continue }
      expect queue.rows_after(corrected, [by_id(id, value)])[id].value_of(:damage) == value
    }
  }
}

fn by_id(id: Int, value: Word) -> Order {
  Order { field: :damage, value, pick: :by_id(id), expected: none, adds: true }
}

type RowOrder = rename(Id?, Word) | set_by_name(Word, Word, adds: Bool)

fn order_for(drawn: RowOrder) -> Order {
  match drawn {
    :rename(row, value) => {
      pick = if row is some(id) { rows_model.Pick.by_id(id) } else { :all }
      Order { field: :name, value, pick, expected: none, adds: false }
    }
    :set_by_name(name, value, adds) => Order {
      field: :damage,
      value,
      pick: :by_name(name),
      expected: none,
      adds,
    }
  }
}

test "a reverted value stays out of its row, whatever names the queue gives that in an edit" (
  start: [(Word, Word?); 3],
  first: List<RowOrder>,
  only: Id?,
  second: List<RowOrder>,
) {
  orders = first.map(order_for)
  check_renamed_rows(start, orders, only, orders)
  check_renamed_rows(start, orders, only, second.map(order_for))
}

// Draws seldom line up a rename and a value for the same row.
test "a reverted value stays out of its row, for any three renames and values" {
  choices: List<RowOrder> = [
    :rename(0, :long),
    :rename(0, :short),
    :rename(1, :short),
    :rename(none, :empty),
    :set_by_name(:short, :long, true),
    :set_by_name(:long, :long, true),
    :set_by_name(:empty, :long, false),
  ]
  start: [(Word, Word?)] = [(:short, each(:short, none)), (:empty, :short), (:long, :empty)]
  only: Id? = each(none, 0, 1)
  detour = [RowOrder.rename(0, :empty), :set_by_name(:empty, :long, true)].map(order_for)
  for_each_list_of(3, choices.map(order_for), orders => {
    check_renamed_rows(start, orders, only, orders)
    check_renamed_rows(start, orders, only, detour)
  })
}

// ## Edits that clear up doubt

table Thing | text: Str {
  link_a    | "[[A]]"
  link_b    | "[[B]]"
  category  | "[[Category:A]]"
  first_row | `{{T|1|row=a}}`
  other_row | `{{T|3|row=b|x=}}`
}

// What puts a thing in doubt, and how a person shows that it's wikitext or that it's code.
table Doubt | doubtful: (Str, Str)         | sure: (Str, Str)                    | quoted: (Str, Str) {
  indent    | (" ", "")                    | ("", "")                            | (" <tt>", "</tt>")
  open_code | ("<ref><code>go ", "</ref>") | ("<ref><code>go</code> ", "</ref>") | ("<ref><code>go ", "</code></ref>")
  stray_tag | ("<ref><nowiki>", "</ref>")  | ("<ref>", "</ref>")                 | ("<ref><nowiki>", "</nowiki></ref>")
  typo      | ("\{\{Box}\n ", "\{\{x}}}}") | ("\{\{Box|\n ", "\{\{x}}}}")        | ("\{\{Box}}<pre>\n ", "</pre>")
}

type Standing = sure | doubtful | quoted
data Line { thing: Text, doubt: Doubt, standing: Standing }

fn page_of(lines: [Line]) -> Text {
  lines
    .map(line => {
      (opening, closing) = match line.standing {
        :sure => line.doubt.sure
        :doubtful => line.doubt.doubtful
        :quoted => line.doubt.quoted
      }

      "{opening};{line.thing};{closing}\n"
    })
    .join("")
}

type Job = rename | swap | move | set | set_in_row | add

fn changes_for(job: Job) -> List<Change> {
  match job {
    :rename => [a_to_b()]
    :swap => [rename_link("A", "T"), rename_link("B", "A"), rename_link("T", "B")]
    :move => [move_category("A", "B")]
    :set => [set("2")]
    :set_in_row => [set_in("a", "3")]
    :add => [set_value("T", "x", "4").or_add()]
  }
}

fn Queue.work_on_lines(edit self, edit lines: List<Line>, job: Job) {
  parts = @work_on(changes_for(job)).text.split(';').map(part => copy part)
  for at, edit line in lines { line.thing = parts[2 * at + 1] }
  expect @text() == page_of(lines)
}

test "an edit that only clears up doubt is never a revert" (
  drawn: List<(Thing, Doubt, Standing, Standing)>,
  jobs: List<Job>,
) {
  var lines =
    drawn.map(((thing, doubt, standing, _)) => Line { thing: thing.text, doubt, standing })
  var queue = Queue { history: [page_of(lines)] }
  for job in jobs { queue.work_on_lines(edit lines, job) }
  for half in 0..2 {
    for at, edit line in lines {
      if at % 2 == half and line.standing is :doubtful { line.standing = drawn[at].3 }
    }

    queue.history.push(page_of(lines))
  }

  _ = queue.work_on([])
  expect queue.watch.reverts.is_empty()
}

test "an edit that undoes a change is a revert, whatever it does to doubt" (
  thing: Thing,
  doubt: Doubt,
  is_undone_in_doubt: Bool,
  others: List<(Thing, Doubt, Standing?)>,
) {
  for job in Job.all {
    var lines = [Line { thing: thing.text, doubt, standing: :sure }]
      + others.map(((other, its_doubt, _)) => Line {
        thing: other.text,
        doubt: its_doubt,
        standing: :doubtful,
      })

    var queue = Queue { history: [page_of(lines)] }
    queue.work_on_lines(edit lines, job)
    if lines[0].thing == thing.text { continue }

    // The other lines are cleared up, left, or deleted if they don't hold what's brought back in
    // doubt.
    lines[0] = Line {
      thing: thing.text,
      doubt,
      standing: if is_undone_in_doubt { :doubtful } else { :sure },
    }

    for at, (_, _, standing) in reverse others {
      if is_undone_in_doubt and standing != :sure { continue }
      if standing is some(next) { lines[at + 1].standing = next } else { lines.remove(at + 1) }
    }

    queue.history.push(page_of(lines))
    lines[0].standing = :sure
    queue.history.push(page_of(lines))
    queue.work_on_lines(edit lines, job)
    expect lines[0].thing == thing.text
  }
}

test "clearing up doubt inside a call is no revert, though it changes what the call seems to have" {
  (before, after) = each(
    (`row=a|x=5 <code>y}}`, `row=a|x=5 <code>y</code>}}`),
    (`row=a|y=<code>a|x=5}}`, `row=a|y=<code>a|x=5</code>}}`),
    (`row=a|y=<nowiki>[[|x=5}}`, `row=a|y=<nowiki>[[</nowiki>|x=5}}`),
    (`row=a|x=<youtube>abc|300</youtube>}}`, `row=a|x={{#tag:youtube|abc|300}}}}`),
    (`row=a|y=<map>{"a":{"b":1}}</map>|x=5}}`, `row=a|y=<map>{"a":{"b":1} }</map>|x=5}}`),
    (`x=5|row=a<noinclude>|y</noinclude>}}`, `x=5|row=a|y}}`),
  )
  plain = set_value("T", "x", "6")
  change = each(copy plain, plain.or_add(), plain.only_where([("row", "a")]))
  (first, changed) = (`{{T|row=a|x=1}} {{T|`, `{{T|row=a|x=6}} {{T|`)
  expect reverts_after(first + before, [:queue(change, changed + before), :person(changed + after)])
    == ""
}

test "a chain of renames is undone, though the edit deletes a doubtful link that looks the same" {
  renames: [Event] = [
    :queue(a_to_b(), "[[B]]\n [[A]]"),
    :queue(rename_link("B", "C"), "[[C]]\n [[A]]"),
  ]
  expect reverts_after("[[A]]\n [[A]]", renames + [:person("[[A]]")]) == "B@4 C@4"
}

test "a tag that's left open and then closed reverts nothing, but a rollback under it does" {
  values: [Event] = [:queue(set("2"), `{{T|2}}`), :queue(set("3"), `{{T|3}}`)]
  expect reverts_after(
    `{{T|1}}`,
    values + [:person(`<code>{{T|3}}`), :person(`<code></code>{{T|3}}`)],
  ) == ""

  renames: [Event] = [:queue(a_to_b(), "[[B]]"), :queue(rename_link("B", "C"), "[[C]]")]
  expect reverts_after("[[A]]", renames + [:person("<code>[[A]]"), :person("[[A]]")]) == "B@4 C@4"
  expect reverts_after("[[A]]", renames + [:person("[[C]]\n [[A]]"), :person("[[C]]\n[[A]]")]) == ""
}

test "once a link is cleared up, the page can be edited as usual until the rename is sent again" {
  edited = each("[[B]] [[B]] [[A]]", "[[A]] [[A]]", "[[A]] [[B]] [[A]]", "[[B]] [[A]] [[A]] [[B]]")
  edits: [Event] = [:queue(a_to_b(), "[[B]]\n [[A]] [[A]]"), :person("[[B]]\n[[A]] [[A]]")]
  expect reverts_after("[[A]]\n [[A]] [[A]]", edits + [:person(edited)]) == ""
}

test "a swap that's undone under an open tag stays undone once that's closed" {
  var queue = Queue { history: ["[[A]] [[B]]"] }
  _ = queue.work_on(changes_for(:swap))
  queue.history.extend(["<code>[[A]] [[B]]", "<code></code>[[A]] [[B]]"])
  expect not queue.work_on(changes_for(:swap)).needs_save()
}
