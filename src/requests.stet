// What bots send: one JSON object on each line.
import json
import ./changes { Change }
import ./titles

// One of a bot's jobs, such as "update the stats for patch 1.6". Many requests come from one rule.
pub data Rule { bot: Text, name: Text }

pub fn Rule.describe(self) -> Text { "{@bot}/{@name}" }

// `id` is the bot's own label, which comes back in the report. `page` is a canonical title.
// `expected` is the only value that the change may replace. It's no part of the change, so it makes
// no difference to what counts as a revert or a redo.
pub data Request { id: Text, rule: Rule, page: Text, change: Change, expected: Text? = none }

pub data Malformed { reason: Text }

pub fn parse(line: [u8]) -> Request {
  read_request(json.parse(line).root()) catch e {
    fail Malformed {
      reason: match e {
        Malformed(malformed) => malformed.reason
        json.Error(error) => "{error}"
        changes.Invalid(invalid) => invalid.message
      },
    }
  }
}

fn read_request(fields: json.Node) -> Request {
  change = read_change(fields)
  Request {
    id: fields.at("id").text(),
    rule: Rule { bot: fields.at("bot").text(min: 1), name: fields.at("rule").text(min: 1) },
    page: titles.canonical(fields.at("page").text()) else fail changes.Invalid.not_a_title,
    change,
    expected: read_expect(fields),
  }
}

fn read_change(fields: json.Node) -> Change {
  match fields.at("action").text() {
    "rename_link" => {
      allow_only(fields, ["from", "to"])
      changes.rename_link(fields.at("from").text(), fields.at("to").text())
    }
    "move_category" => {
      allow_only(fields, ["from", "to"])
      changes.move_category(fields.at("from").text(), fields.at("to").text())
    }
    "set_value" => {
      allow_only(fields, ["template", "parameter", "value", "where", "expect", "add"])
      read_set_value(fields)
    }
    else => fail Malformed { reason: "action must be rename_link, move_category or set_value" }
  }
}

fn read_set_value(fields: json.Node) -> Change {
  template = fields.at("template").text()
  var change = changes.set_value(template, fields.at("parameter").text(), fields.at("value").text())
  if fields.get("where") is some(values) { change = change.only_where(read_where(values)) }
  flag = fields.get("add") else return change
  adds = flag.as_bool() else fail flag.error("must be true or false")
  if adds { change.or_add() } else { change }
}

fn read_expect(fields: json.Node) -> Text? {
  value = try fields.get("expect")
  changes.as_compared(value.as_text() else fail value.error("must be a string"))
}

fn read_where(values: json.Node) -> List<(Text, Text)> {
  var pairs = List<(Text, Text)>()
  for member in values.as_object() else fail changes.Invalid.bad_where {
    pairs.push((member.name, member.value.as_text() else fail changes.Invalid.bad_where))
  }

  pairs
}

// A field that we don't know may be a condition that the bot relies on, so it isn't ignored.
fn allow_only(fields: json.Node, names: [Str]) {
  for member in fields.entries() {
    name = member.name
    if name is not "id" | "bot" | "rule" | "page" | "action" and not names.has(name) {
      fail Malformed { reason: "this action has no field {name}" }
    }
  }
}
