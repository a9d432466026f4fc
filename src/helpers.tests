// What the tests of several modules share. Each request comes from the rule "main" of its bot.
import json
import ./changes { Change }
import ./requests { Request, Rule }

// Calls `check` with every list of this many of the choices, repeats included.
pub fn for_each_list_of<T: Copy>(size: Size, choices: [T], check: fn([T])) {
  for number in 0..choices.size.pow(size) {
    check(List.filled_by(size, at => copy choices[number / choices.size.pow(at) % choices.size]))
  }
}

// For a test in which only the change matters, and perhaps who asks for it.
pub fn request_for(change: Change, bot: Str = "Ann") -> Request {
  Request { id: "", rule: Rule { bot, name: "main" }, page: "P", change }
}

pub fn requests_for(changes: [Change]) -> List<Request> {
  changes.map(change => request_for(change))
}

// ## Lines, as a bot would write them

pub fn request(id: Str, bot: Str, page: Str, fields: [(Str, Str)]) -> Text {
  var line = json.object().put("id", id).put("bot", bot).put("rule", "main").put("page", page)
  for (name, value) in fields { line = line.put(name, value) }
  "{line.finish()}\n"
}

pub fn rename(id: Str, page: Str, from: Str, to: Str, bot: Str = "Links") -> Text {
  request(id, bot, page, [("action", "rename_link"), ("from", from), ("to", to)])
}

pub fn move(id: Str, page: Str, from: Str, to: Str) -> Text {
  request(id, "Categories", page, [("action", "move_category"), ("from", from), ("to", to)])
}

pub fn set_damage(id: Str, page: Str, value: Str, bot: Str = "Stats") -> Text {
  set_in_item(id, page, "damage", value, bot)
}

pub fn set_in_item(id: Str, page: Str, parameter: Str, value: Str, bot: Str = "Stats") -> Text {
  request(id, bot, page, [
    ("action", "set_value"),
    ("template", "Item"),
    ("parameter", parameter),
    ("value", value),
  ])
}

// Adds members, such as `"add":true`, to a request's line.
pub fn with_fields(line: Str, members: Str) -> Text {
  if members.is_empty() { line } else { "{line.trim_suffix("}\n")},{members}}\n" }
}

// Shortens report lines to "id:outcome id:outcome", sorted.
pub fn outcomes(lines: Str) -> Text {
  var pairs = List<Text>()
  for line in lines.lines() {
    report = json.parse(line)
    pairs.push("{report.at("id").text()}:{report.at("outcome").text()}")
  }

  pairs.sorted().join(" ")
}
