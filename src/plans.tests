import ./changes { move_category, rename_link, set_value }
import ./helpers { for_each_list_of, requests_for }
import ./rows_model { Field, Order, Word }
import ./sheets { Ask, Link, Sheet, Title }

fn plan_for(text: Str, changes: [Change]) -> Plan {
  combine(text, requests_for(changes), [], Disputes.new(), 1)
}

fn plan_after_revert(text: Str, reverted: Change, changes: [Change]) -> Plan {
  reverts = [Revert { change: reverted, revision: 9, user: "Pat" }]
  combine(text, requests_for(changes), reverts, Disputes.new(), 1)
}

fn damage(value: Str) -> Change { set_value("Item", "damage", value) }

test "each request sees what the earlier ones did" {
  plan = plan_for(`[[A]] {{Item|damage=1}}`, [
    rename_link("A", "B"),
    rename_link("A", "B"),
    damage("[[B]]"),
    rename_link("B", "C"),
    set_value("Item", "weight", "1"),
  ])
  expect plan.text == `[[C]] {{Item|damage=[[C]]}}`
  expect plan.verdicts == [:applied, :nothing_to_change, :applied, :applied, :no_such_parameter]
}

test "a value that never reaches the wiki isn't reported as applied" {
  plan = plan_for(`{{Item|damage=1}}`, [damage("2"), damage("3"), damage("4|")])
  expect plan.text == `{{Item|damage=3}}`
    and plan.verdicts == [:superseded, :applied, :breaks_markup]
}

test "requests that cancel out leave the page as it was spelled" {
  plan = plan_for("[[a]]", [rename_link("A", "B"), rename_link("B", "A")])
  expect plan.text == "[[a]]" and plan.verdicts == [:superseded, :nothing_to_change]

  circle = plan_for("[[A]]", [rename_link("A", "B"), rename_link("B", "C"), rename_link("C", "A")])
  expect not circle.needs_save()
}

test "a change that a later one wipes out is unnecessary, even if the page is saved" {
  move = move_category("C", "D")
  page = `[[a]] {{Item|damage=[[X]]}} [[Category:C]]`
  wiped_out = each(
    requests_for([rename_link("A", "B"), rename_link("B", "C"), rename_link("C", "A"), move]),
    requests_for([damage("[[Y]]"), rename_link("Y", "X"), move]),
    requests_for([rename_link("X", "Y"), damage("[[X]]"), move]),
  )
  plan = combine(page, wiped_out, [], Disputes.new(), 1)
  expect plan.text == `[[a]] {{Item|damage=[[X]]}} [[Category:D]]`
  expect plan.verdicts.count(verdict => verdict.outcome() is :unnecessary) == wiped_out.size - 1
}

test "a rename is applied only if some of it survives" {
  changes = [rename_link("A", "B"), damage("5")]
  expect plan_for(`{{Item|damage=[[A]]}}`, changes).verdicts == [:superseded, :applied]
  expect plan_for(`[[A]] {{Item|damage=[[A]]}}`, changes).verdicts == [:applied, :applied]
}

test "a value gets its own spelling, though renames that cancel out had given it that" {
  changes = [rename_link("A", "B"), rename_link("B", "A"), damage("[[A]]")]
  plan = plan_for(`{{Item|damage=[[a]]}}`, changes)
  expect plan.text == `{{Item|damage=[[A]]}}` and plan.verdicts[2] is :applied

  crossed = [rename_link("A", "B"), damage("[[A]]"), rename_link("B", "A")]
  expect plan_for(`[[B]] {{Item|damage=[[a]]}}`, crossed).text == `[[A]] {{Item|damage=[[A]]}}`
}

test "two titles can swap by way of a third" {
  plan =
    plan_for("[[A]] [[B]]", [rename_link("A", "T"), rename_link("B", "A"), rename_link("T", "B")])
  expect plan.text == "[[B]] [[A]]" and plan.verdicts == [:applied, :applied, :applied]
}

test "swapping twice needs no save" {
  swap = [rename_link("A", "T"), rename_link("B", "A"), rename_link("T", "B")]
  expect plan_for("[[A]] [[B]]", swap[..] + swap).verdicts == List.filled(6, Verdict.superseded)
}

test "if an edit makes no revision, nothing in it is applied, and each refusal keeps its reason" {
  plan = plan_for("[[A]]", [rename_link("A", "B"), rename_link("A", "B"), damage("1")])
  spam: Verdict = :wiki_refused("spamblacklist")
  expect plan.verdicts_without_save(spam) == [spam, spam, :no_such_parameter]
}

test "a request isn't judged early if one before it may make it necessary" {
  changes = [rename_link("X", "Y"), rename_link("A", "B"), rename_link("B", "C")]
  expect verdicts_before_any_change("[[A]]", requests_for(changes), Disputes.new())
    == [:nothing_to_change]
}

test "doubtful places are counted at each request's turn" {
  page = "[[A]] \{\{Item|damage=<ref>\n [[A]]\n</ref>}}"
  rename = rename_link("A", "B")
  twice = plan_for(page, [rename, rename])
  expect twice.verdicts == [:applied, :only_doubtful] and twice.left == [1, 1]

  // The first value takes the doubtful link away, though that value is left out in the end.
  replaced = plan_for(page, [damage("1"), rename, rename, damage("2")])
  expect replaced.verdicts == [:superseded, :applied, :nothing_to_change, :applied]
  expect replaced.left == [0, 0, 0, 0] and replaced.text == `[[B]] {{Item|damage=2}}`
}

test "a rename that only undoes another is refused if a doubtful place needs it" {
  plan = plan_for("[[A]]\n [[B]]", [rename_link("A", "B"), rename_link("B", "A")])
  expect plan.verdicts == [:superseded, :only_doubtful]
}

test "a doubtful value that's already right needs no change" {
  page = "\{\{Item|damage=7}}\n \{\{Item|damage=7}}"
  expect plan_for(page, [damage("7")]).verdicts == [:nothing_to_change]
}

test "a redirect is judged at each request's turn" {
  circle = [rename_link("A", "B"), rename_link("B", "C"), rename_link("C", "A")]
  expect plan_for("#REDIRECT [[A]]", circle).verdicts
    == [:superseded, :nothing_to_change, :nothing_to_change]
  expect plan_for("#REDIRECT [[A]]", [circle[0], circle[0], damage("7")]).verdicts
    == [:applied, :nothing_to_change, :redirect("B")]
}

test "a reverted change is refused however it's spelled or reached, and the rest go ahead" {
  reverts =
    [rename_link("A", "B"), damage("2")].map(change => Revert { change, revision: 9, user: "Pat" })
  changes = [
    rename_link("a", "b_"),
    rename_link("A", "T"),
    rename_link("T", "B"),
    damage("3"),
    damage(" 2"),
  ]
  plan = combine(`[[A]] {{Item|damage=1}}`, requests_for(changes), reverts, Disputes.new(), 1)
  refused: Verdict = :reverted(9, "Pat")
  expect plan.verdicts == [refused, :applied, refused, :applied, refused]
  expect plan.text == `[[T]] {{Item|damage=3}}`
}

test "a value may keep a link that was reverted elsewhere, but may not add one" {
  changes = [damage("2 [[B]]"), damage("[[B]] [[b]]")]
  plan = plan_after_revert(`[[A]] {{Item|damage=1 [[B]]}}`, rename_link("A", "B"), changes)
  expect plan.verdicts == [:applied, :reverted(9, "Pat")]
}

test "a reverted value isn't set again as a part of another, or a part at a time" {
  inner = set_value("Loot", "chance", "2")
  outer = damage(`{{Loot|chance=2}}`)
  (reverted, other) = each((inner, outer), (outer, inner))
  expect plan_after_revert(`{{Item|damage={{Loot|chance=1}}}}`, reverted, [other]).verdicts
    == [:reverted(9, "Pat")]
}

test "leaving out renames that cancel out doesn't bring back a reverted value" {
  changes = [rename_link("A", "B"), rename_link("B", "A"), rename_link("C", "D")]
  plan = plan_after_revert(`{{Item|damage=[[a]] [[C]]}}`, damage("[[a]] [[D]]"), changes)
  expect plan.text == `{{Item|damage=[[A]] [[D]]}}`
}

test "a value that's right at its turn isn't called reverted when an earlier change is left out" {
  page = `{{Item|damage=7}} {{Box|x={{Item|damage=5}}}}`
  changes = [set_value("Box", "x", "1"), damage("7"), set_value("Box", "x", "2")]
  plan = plan_after_revert(page, damage("7"), changes)
  expect plan.verdicts == [:superseded, :nothing_to_change, :applied]
  expect plan.text == `{{Item|damage=7}} {{Box|x=2}}`
}

// ## Picking calls

const two_rows = `{{Item|id=1|name=Axe|damage=5}} {{Item|id=2|name=Pick|damage=3}}`

fn damage_of(name: Str, value: Str) -> Change { damage(value).only_where([("name", name)]) }

fn in_row(id: Int, parameter: Str, value: Str) -> Change {
  set_value("Item", parameter, value).only_where([("id", "{id}")])
}

test "a value is only superseded by one for the same call, however that's picked" {
  apart = plan_for(two_rows, [damage_of("Axe", "7"), damage_of("Pick", "9")])
  expect apart.verdicts == [:applied, :applied]
  expect apart.text == two_rows.replace("5", "7").replace("3", "9")

  first = damage_of("Axe", each("77", ""))
  same =
    plan_for(two_rows.replace("5", " 5 "), [first, each(in_row(1, "damage", "9"), damage("9"))])
  expect same.verdicts == [:superseded, :applied] and same.text.contains("damage= 9 }")
}

test "a value for every call is superseded once each call has another" {
  changes = [damage("77"), damage_of("Axe", "8"), damage_of("Pick", "999")]
  expect plan_for(two_rows, changes[..2]).verdicts == [:applied, :applied]
  expect plan_for(two_rows, changes).verdicts == [:superseded, :applied, :applied]
}

test "a value isn't superseded by a later request that finds it right" {
  expect plan_for(two_rows, [damage_of("Axe", "7"), damage("7")]).verdicts == [:applied, :applied]
}

test "a rename inside a value is only superseded if that call is picked" {
  page = two_rows.replace("5", "[[A]]")
  expect plan_for(page, [rename_link("A", "B"), damage_of("Axe", "1")]).verdicts[0] is :superseded
  expect plan_for(page, [rename_link("A", "B"), damage_of("Pick", "1")]).verdicts[0] is :applied
}

test "a call is picked by the name that it has at the request's turn" {
  (last, verdict) = each(("Cleaver", Verdict.applied), ("Axe", Verdict.nothing_to_change))
  plan = plan_for(two_rows, [
    in_row(1, "name", "Hatchet"),
    damage_of("Axe", "6"),
    damage_of("Hatchet", "7"),
    in_row(1, "name", last),
  ])
  expect plan.verdicts == [:superseded, :no_matching_call, :applied, verdict]
  expect plan.text == two_rows.replace("Axe", last).replace("5", "7")
}

test "two requests with the same where may be for different calls" {
  plan = plan_for(two_rows, [
    damage_of("Axe", "7"),
    in_row(1, "name", "Hatchet"),
    in_row(2, "name", "Axe"),
    damage_of("Axe", "9"),
  ])
  expect plan.verdicts == List.filled(4, Verdict.applied)
  expect plan.text == `{{Item|id=1|name=Hatchet|damage=7}} {{Item|id=2|name=Axe|damage=9}}`
}

test "renames that cancel out keep their spelling, though a call was picked by one" {
  plan = plan_for(`{{Item|name=[[a]]|damage=5}}`, [
    rename_link("A", "B"),
    damage_of("[[B]]", "7"),
    rename_link("B", "A"),
  ])
  expect plan.verdicts == [:superseded, :applied, :nothing_to_change]
  expect plan.text == `{{Item|name=[[a]]|damage=7}}`
}

test "a superseded value that holds calls doesn't put a later request in the wrong row" {
  (inner, outer) = each((`{{Item}}`, "1"), ("1", `{{Item}}`))
  plan = plan_for("\{\{Box|x={inner}}} {two_rows}", [
    set_value("Box", "x", outer),
    damage_of("Axe", "7"),
    set_value("Box", "x", "2"),
  ])
  expect plan.verdicts == [:superseded, :applied, :applied]
  expect plan.text == `{{Box|x=2}} ` + two_rows.replace("5", "7")
}

test "a stray tag that a superseded value took away doesn't pair with a later one" {
  plan = plan_for(two_rows.replace("5", "<ref>"), [
    damage_of("Axe", "1"),
    damage_of("Pick", "</ref>"),
    in_row(2, "name", "Saw"),
    damage_of("Axe", "2"),
  ])
  expect plan.verdicts == [:superseded, :applied, :applied, :applied]
  expect plan.text == `{{Item|id=1|name=Axe|damage=2}} {{Item|id=2|name=Saw|damage=</ref>}}`
}

test "an added parameter stays where it was put, though its value is superseded" {
  speed = in_row(1, "speed", "2")
  plan = plan_for(two_rows, [
    in_row(1, "speed", each("1", "")).or_add(),
    in_row(1, "tier", "").or_add(),
    each(copy speed, speed.or_add(), set_value("Item", "speed", "2")),
  ])
  expect plan.verdicts == [:superseded, :applied, :applied]
  expect plan.text == two_rows.replace("5", "5|speed=2|tier=")
}

test "an added value is superseded, though the last request writes it again" {
  changes = [in_row(1, "speed", "1").or_add(), in_row(1, "speed", "2"), in_row(1, "speed", "1")]
  expect plan_for(two_rows, changes).verdicts == [:superseded, :superseded, :applied]
}

test "a value for every call isn't superseded by the same one, if that only rewrites some" {
  speed = set_value("Item", "speed", "1")
  plan = plan_for(two_rows, [
    Change { ..speed, text: "2" }.or_add(),
    speed,
    in_row(1, "speed", "2"),
    speed,
  ])
  expect plan.verdicts == [:superseded, :applied, :superseded, :applied]
}

test "a value that was right at its turn only takes over from a rename that's left out" {
  changes = [
    damage("7"),
    damage_of("Axe", "7"),
    damage("1"),
    in_row(1, "name", "Hatchet"),
    damage_of("Hatchet", "7"),
  ]
  expect plan_for(two_rows, changes).verdicts
    == [:superseded, :nothing_to_change, :applied, :applied, :applied]

  circle = [rename_link("A", "B"), rename_link("B", "A"), damage_of("Axe", "[[A]]")]
  plan = plan_for(two_rows.replace("5", "[[a]]"), circle)
  expect plan.text == two_rows.replace("5", "[[A]]") and plan.verdicts[2] is :applied
}

test "a revert holds for the calls that its request picks, however they're picked later" {
  changes = [damage_of("Axe", "7"), in_row(1, "damage", "7"), damage("7"), damage_of("Pick", "7")]
  refused: Verdict = :reverted(9, "Pat")
  expect plan_after_revert(two_rows, changes[0], changes).verdicts
    == [refused, refused, refused, :applied]
  expect plan_after_revert(two_rows, damage("7"), changes).verdicts == List.filled(4, refused)
}

test "a reverted value doesn't get in by way of another name, or of a call inside that parameter" {
  detour = [in_row(1, "name", "X"), damage_of("X", "7"), in_row(1, "name", "Axe")]
  plan = plan_after_revert(two_rows, damage_of("Axe", "7"), detour)
  expect plan.verdicts[1] is :reverted(_, _) and plan.text == two_rows

  other_row = [damage_of("Pick", "7"), in_row(2, "name", "Axe")]
  expect plan_after_revert(two_rows, damage_of("Axe", "7"), other_row).verdicts
    == [:applied, :reverted(9, "Pat")]

  nested = `{{Item|damage={{Item|name=Axe|damage=5}}}}`
  expect plan_after_revert(nested, damage("7"), [damage_of("Axe", "7")]).verdicts
    == [:reverted(9, "Pat")]
}

test "a revert follows its row through an edit that adds or removes calls above it" {
  (inner, outer) = each((`{{Item}}`, "1"), ("1", `{{Item}}`))
  plan = plan_after_revert("\{\{Box|x={inner}}} {two_rows}", damage_of("Axe", "7"), [
    set_value("Box", "x", outer),
    in_row(1, "name", "X"),
    damage_of("X", "7"),
    damage_of("Pick", "7"),
  ])
  expect plan.verdicts == [:applied, :applied, :reverted(9, "Pat"), :applied]
}

// ## Stand-ins

// Lists the `where` of each stand-in.
fn stand_ins_of(text: Str, changes: [Change]) -> Text {
  plan_for(text, changes).stand_ins
    .map(change => change.conditions().map(each => "{each.name}={each.value}").join("&"))
    .join(" ")
}

test "a value needs no stand-in if its where outlasts the edit" {
  expect stand_ins_of(two_rows, [damage_of("Axe", "7"), in_row(2, "name", "Saw")]) == ""
}

test "a stand-in picks a row as its bot did, or else by what sets it apart" {
  review = set_value("Item", "status", "review")
  set = damage("9").only_where([("status", "review")])
  (rows, picking, expected) = each(
    ("kind=axe|id=1|status=live", review.only_where([("id", "1")]), "id=1"),
    ("status=live|id=1 status=live|id=2", copy review, "id=1 id=2"),
    ("a=1|b=1|status=x a=1|b=2 a=2|b=1", copy review, "a=1&b=1"),
    ("a=1|status=x a=1", copy review, "status=x status=review"),
  )
  page = rows.words().map(row => "\{\{Item|{row}|damage=5}}").join("")
  expect stand_ins_of(page, [picking, set]) == expected
}

test "a row that's picked by a renamed link, or was written in the same edit, has a stand-in" {
  linked = [rename_link("A", "B"), damage_of("[[B]]", "7"), rename_link("B", "A")]
  expect stand_ins_of(two_rows.replace("Axe", "[[A]]"), linked) == "id=1"

  written = [
    set_value("Box", "x", `{{Item|id=3|name=Saw|damage=1}}`),
    damage_of("Saw", "7"),
    in_row(3, "name", "Rasp"),
  ]
  expect stand_ins_of(`{{Box|x=}}` + two_rows, written) == "id=3"
}

// ## One edit, against separate ones

type Action = rename(Title, Title) | set(Title)

fn page_with(links: [Title]) -> Text {
  names = links.map(title => title.name.upper_ascii())
  "[[{names[0]}]] [[{names[1]}|x]] \{\{Item|damage=[[{names[2]}]]}}"
}

test "one combined edit ends where separate edits would" (
  start: [Title; 3],
  actions: List<Action>,
) {
  var links = copy start, changes = List<Change>()
  for action in actions {
    match action {
      :rename(from, to) => if from != to {
        changes.push(rename_link(from.name, to.name.upper_ascii()))
        for edit link in links {
          if link == from { link = to }
        }
      }
      :set(title) => {
        changes.push(damage("[[{title.name.upper_ascii()}]]"))
        links[2] = title
      }
    }
  }

  plan = plan_for(page_with(start), changes)
  expect plan.text == page_with(links)
  expect plan.needs_save() == (links != start)
}

// ## Outcomes, against a plain model

fn check_outcomes(start: Sheet, asks: [Ask], reverted: [Ask]) {
  reverts = reverted.map(ask => Revert { change: ask.change(), revision: 9, user: "Pat" })
  plan =
    combine(start.text(), requests_for(asks.map(ask => ask.change())), reverts, Disputes.new(), 1)

  // What's settled without waiting for a turn to save is what the edit would have said.
  early = verdicts_before_any_change(
    start.text(),
    requests_for(asks.map(ask => ask.change())),
    Disputes.new(),
  )
  expect early == plan.verdicts[..early.size] and not early.has(:applied)

  var separately = copy start, allowed = List<Bool>(), applied = List<Ask>()
  for index, ask in asks {
    allowed.push(not reverted.any(other => ask.is_barred_by(other, separately)))
    if allowed[index] { separately = separately.after([ask]) }
    if plan.verdicts[index] is :applied { applied.push(ask) }
  }

  // The text has the applied changes and no others, and ends where separate edits would.
  end = start.after(applied)
  expect plan.text == end.text() and end.reads_as(separately)

  // Each of them changed the page at its turn. A rename still makes a difference at the end, beyond
  // spelling, and so does a value unless it's there just as it was asked for.
  for index, ask in applied {
    expect start.after(applied[..=index]) != start.after(applied[..index])
    without = start.after(applied[..index] + applied[index + 1..])
    if ask is :rename(_, _) | :move(_, _) {
      expect not without.reads_as(end)
    } else {
      expect without != end or end.after([ask]) == end
    }
  }

  for index, ask in asks {
    is_allowed = allowed[index] and not ask.is_impossible()
    match plan.verdicts[index].outcome() {
      :applied => expect is_allowed
      :refused => expect not is_allowed
      :unnecessary => {
        expect not ask.is_impossible()

        // The page has what it asks for, unless it was brought back by a later request.
        expect end.after([ask]) == end or allowed[index + 1..].has(true)
        if separately.after([ask]) == separately and is_allowed { expect end.after([ask]) == end }
      }
    }
  }
}

test "each outcome is true of the edit's text" (start: Sheet, asks: List<Ask>, reverted: Ask?) {
  reverts: List<Ask> = if reverted is some(ask) and ask.is_valid() { [ask] } else { [] }
  check_outcomes(start, asks.filter(ask => ask.is_valid()), reverts)
}

// Draws seldom line up four requests that touch the same places.
test "each outcome is true, for any four renames and values" {
  (first, second) =
    each((Title.a, Title.a), (Title.a, Title.b), (Title.b, Title.b), (Title.b, Title.c))
  links = [
    Link { title: first },
    Link { title: second },
    Link { title: :a, is_small: each(false, true) },
  ]
  start = Sheet { links, category: :a, chance: :a }
  for_each_list_of(
    4,
    sheets.asks_about_links(),
    asks => check_outcomes(start, asks + [:move(:a, :b)], []),
  )
}

// ## Aimed values, against a plain model

fn check_orders(start: [(Word, Word?)], orders: [Order]) {
  original = rows_model.rows_of(start)
  waiting = orders.map(order => order.request())
  plan = combine(rows_model.text_of(original), waiting, [], Disputes.new(), 1)

  // The edit ends where separate edits would, and refuses what they would.
  var rows = copy original, writers = Map<(Int, Field), List<Int>>()
  var at_turns = List<List<rows_model.Row>>()
  for index, order in orders {
    at_turns.push(rows)
    alone = order.verdict(rows)
    if alone.outcome() is :refused {
      expect plan.verdicts[index] == alone
      continue
    }

    expect plan.verdicts[index].outcome() is not :refused
    for id in order.targets(rows) { writers.get_or_insert((id, order.field), []).push(index) }
    order.write(edit rows)
  }

  expect plan.text == rows_model.text_of(rows) and plan.needs_save() == (rows != original)

  // Each value that differs in the end is owed to an applied request that picked its row. Each of
  // those has one of its values there.
  for (id, field), _ in writers {
    value = rows[id].value_of(field)
    if value == original[id].value_of(field) { continue }
    expect List
      .filled_by(orders.size, i => i)
      .any(
        i => plan.verdicts[i] is :applied
          and orders[i].field == field
          and orders[i].value == value
          and orders[i].picks(at_turns[i], id)
      )
  }

  for index, order in orders {
    if plan.verdicts[index] is :applied {
      expect rows.any(row => row.value_of(order.field) == order.value)
    }

    // One isn't applied if later ones overwrote all that it wrote.
    written = writers.filter((_, all) => all.has(index))
    if not written.is_empty() and written.all((_, all) => all.last() != index) {
      expect plan.verdicts[index] is not :applied
    }
  }
}

test "aimed values in one edit agree with a plain model" (
  start: [(Word, Word?); 3],
  orders: List<Order>,
) {
  valid = orders.filter(order => order.is_valid())
  check_orders(start, valid)

  // Most drawn expectations fail, which would leave few requests to overwrite each other.
  check_orders(start, valid.map(order => Order { ..order, expected: none }))
}

test "aimed values agree with the model, for any four of those that meet in a row" {
  order = Order {
    field: :damage,
    value: :long,
    pick: :by_name(:short),
    expected: none,
    adds: false,
  }

  choices = [
    copy order,
    Order { ..order, pick: :by_name(:long), value: :empty, adds: true },
    Order { ..order, pick: :by_id(1), value: :short, adds: true },
    Order { ..order, pick: :by_id(0), value: :short, expected: :long },
    Order { ..order, pick: :all },
    Order { ..order, pick: :all, value: :empty, adds: true },
    Order { ..order, field: :speed, pick: :all, value: :empty, adds: true },
    Order { ..order, field: :name, pick: :by_id(0) },
    Order { ..order, field: :name, pick: :all, value: :short },
  ]
  for_each_list_of(4, choices, orders => {
    check_orders([(:short, :short), (:long, none), (:short, :empty)], orders)
  })
}

test "aimed values agree with the model where leaving out one changes what the others write" {
  order = Order { field: :damage, value: :empty, pick: :all, expected: none, adds: false }
  check_orders(List.filled(3, (Word.empty, each(some(Word.short), none))), [
    Order { ..order, adds: true },
    Order { ..order, field: :name, value: :long },
    Order { ..order, value: :long },
    Order { ..order, value: :long, pick: :by_id(0) },
    Order { ..order, pick: :by_name(:long) },
    Order { ..order, value: :long, pick: :by_id(0) },
  ])
}

test "aimed values agree with the model where an applied one takes over a row from a later one" {
  order = Order { field: :damage, value: :long, pick: :by_name(:long), expected: none, adds: false }
  check_orders(
    [(:empty, none), (:empty, :short), (:empty, :short)],
    [
      Order { ..order, field: :name, pick: :by_id(1) },
      copy order,
      Order { ..order, pick: :all },
      Order { ..order, value: :empty, pick: :by_id(1) },
      Order { ..order, field: :name, pick: :all },
      Order { ..order, adds: true },
      Order { ..order, value: :empty, pick: :by_id(0) },
    ],
  )
}

// ## Aimed values among renames and nested calls

table Content | text: Str {
  empty       | ""
  link_a      | "[[A]]"
  link_b      | "[[B]]"
  bare_call   | `{{Item|name=[[B]]}}`
  full_call   | `{{Item|name=[[A]]|damage=[[B]]}}`
}

type Mixed = a_to_b | b_to_a | set(Field, Content, name: Content?, adds: Bool)

fn change_for(mixed: Mixed) -> Change {
  :set(field, value, name, adds) = mixed else {
    return if mixed is :a_to_b { rename_link("A", "B") } else { rename_link("B", "A") }
  }

  var change = set_value("Item", field.name, value.text)
  if name is some(wanted) and field is not :name {
    change = change.only_where([("name", wanted.text)])
  }

  if adds { change.or_add() } else { change }
}

test "an edit that mixes them ends where separate edits would" (
  start: [(Content, Content); 3],
  mixed: List<Mixed>,
) {
  original =
    start[..].map(((name, value)) => "\{\{Item|name={name.text}|damage={value.text}\n}}").join("")
  changes = mixed.map(change_for)
  plan = plan_for(original, changes)
  var text = copy original
  for index, change in changes {
    alone = plan_for(text, [change])
    expect (plan.verdicts[index].outcome() is :refused) == (alone.verdicts[0].outcome() is :refused)
    text = alone.text
  }

  expect plan.text == text
}
