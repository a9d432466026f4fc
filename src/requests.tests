fn line(action: Str) -> Text {
  `{"id":"7","bot":"Ann","rule":"links","page":"iron_sword",` + action + "}"
}

fn complaint(text: Str) -> Text {
  _ = parse(text) catch e { return e.reason }
  "none"
}

test "each action is read" {
  expect parse(line(`"action":"rename_link","from":"A","to":"B"`)) == Request {
    id: "7",
    rule: Rule { bot: "Ann", name: "links" },
    page: "Iron sword",
    change: changes.rename_link("A", "B"),
  }

  expect parse(line(`"action":"move_category","from":"A","to":"B"`)).change
    == changes.move_category("A", "B")
  expect parse(line(`"action":"set_value","template":"T","parameter":"a","value":"1"`)).change
    == changes.set_value("T", "a", "1")
}

test "a malformed request says what's wrong" {
  expect complaint(line(`"action":"delete"`)).contains("must be rename_link")
  expect complaint(line(`"action":"rename_link","from":"A"`)).contains("to")
  expect complaint(line(`"action":"rename_link","from":"A","to":"B","only_if":"C"`))
    .contains("only_if")
  expect complaint(line(`"action":"rename_link","from":"A","to":"a"`)).contains("same title")
  expect complaint("rename A to B") != "none"
}

fn set_a(more: Str) -> Text {
  line(`"action":"set_value","template":"T","parameter":"a","value":"1",` + more)
}

test "where is an object of one or more strings, under other parameters' names" {
  expect parse(set_a(`"where":{"b":"x","1":""}`)).change
    == changes.set_value("T", "a", "1").only_where([("1", ""), ("b", "x")])

  wrong = each("null", `["b"]`, `{"b":null}`, `{"b":"x","c":true}`, `{"":"x"}`, `{"a":"x"}`)
  expect complaint(set_a("\"where\":{wrong}"))
    == "where must give text for one or more other parameters"
}

test "expect is a string, less the spaces and comments around it" {
  expect parse(set_a(`"expect":" 5 <!-- 1.6 -->"`)).expected == "5"
  expect parse(set_a(`"expect":""`)).expected == ""
  expect complaint(set_a("\"expect\":{each("5", "null")}")) == `"expect": must be a string`
}

test "add is true or false, and false is the same as leaving it out" {
  plain = changes.set_value("T", "a", "1")
  expect parse(set_a(`"add":false`)).change == plain
  expect parse(set_a(`"add":true,"where":{"b":"x"}`)).change
    == plain.or_add().only_where([("b", "x")])
  expect complaint(set_a("\"add\":{each("1", "null")}")) == `"add": must be true or false`
}
