import ./attempts { attempt_change }

// Returns the changed text, or else the verdict.
fn after(change: Change, text: Str) -> Text {
  (verdict, changed) = attempt_change(change, Outline.of(text))
  if changed is some(page) { page.text } else { "({verdict})" }
}

test "a rename keeps a link's section, label and spacing" {
  rename = rename_link("old sword", "iSword")
  expect after(rename, "[[ Old_sword#Stats |it]]\r\n[[old sword]]s")
    == "[[ iSword#Stats |it]]\r\n[[iSword]]s"
  expect after(rename, "<nowiki>[[Old sword]]</nowiki>") == "(nothing_to_change)"
}

test "a move keeps the sort key, and leaves links to the category" {
  expect after(move_category("Old", "Category:New"), "[[:Category:Old]] [[category:Old|*]]")
    == "[[:Category:Old]] [[category:New|*]]"
}

test "a value is set in every call that has the parameter" {
  set = set_value("Item", "damage", " 12 ")
  expect after(set, `{{Item|damage = 10 <!--x-->|drop={{item|damage=}}}}{{Item}}`)
    == `{{Item|damage = 12 <!--x-->|drop={{item|damage=12}}}}{{Item}}`
  expect after(set, `{{Item|damage=12}}`) == "(nothing_to_change)"
  expect after(set, `{{Item|drop={{Other|damage=1}}}}`) == "(no_such_parameter)"
}

test "a value may have markup of its own, but can't spill out of its place" {
  page = `{{T|a=1|b=2}} <nowiki>x</nowiki> <!-- y -->`
  expect after(set_value("T", "a", `{{U|[[V|v]]}}`), page).starts_with(`{{T|a={{U|[[V|v]]}}|b=2}}`)

  stray = each("1|b=3", "1}}", `{{U`, "[[V", "1<nowiki>", "1<!--", "<code>1")
  expect after(set_value("T", "a", stray), page) == "(breaks_markup)"
  expect after(set_value("T", "1", "x=y"), `{{T|z}}`) == "(breaks_markup)"
}

test "no kind of change reaches into any kind of quoted code" {
  tag = each(
    "nowiki",
    "pre",
    "syntaxhighlight",
    "source",
    "templatedata",
    "math",
    "chem",
    "ce",
    "score",
    "graph",
    "timeline",
    "html",
    "code",
    "tt",
    "kbd",
    "samp",
  )
  live = `[[A]] [[Category:A]] {{T|a=1}}`
  quoted = each(
    "<{tag}>{live}</{tag}>",
    "<{tag.upper_ascii()} class=x>\n{live}\n</{tag} >",
    "\{\{#tag:{tag}|{live}}}",
    "<ref><{tag}>{live}</{tag}></ref>",
    "<!-- {live} -->",
    "\n {live}\n",
  )

  var page = "{live}{quoted}{live}"
  for change in [rename_link("A", "B"), move_category("A", "B"), set_value("T", "a", "2")] {
    page = after(change, page)
  }

  changed = `[[B]] [[Category:B]] {{T|a=2}}`
  expect page == "{changed}{quoted}{changed}"
}

test "a quoting template's own parameters are quoted, but a value that holds it can be replaced" {
  name = each(QuotingTemplate.all).name
  call = "\{\{{name}|a={each("1", "")}}}"
  expect after(set_value(name, "a", "2"), call) == "(no_such_parameter)"
  expect after(set_value("T", "a", "2"), "\{\{T|a={call}}}") == `{{T|a=2}}`
  expect after(set_value("T", "a", call), `{{T|a=2}}`) == "\{\{T|a={call}}}"
}

test "no other template quotes code" {
  name = each("Codex", "CODE", "Source", "Tt", "Code/doc", ":Code", "User:Code")
  expect after(rename_link("A", "B"), "\{\{{name}|[[A]]}}") == "\{\{{name}|[[B]]}}"
}

test "a change that makes no sense is turned down" {
  expect rename_link("A", "B|C") fails :not_a_title
  expect rename_link("A b", "a_b") fails :same_title
  expect rename_link("A", each("Image:B", "category:B")) fails :changes_kind
  expect move_category("A", "Category:A") fails :same_title
  expect set_value("T", each(" ", "a=b"), "1") fails :not_a_parameter
  expect set_value("T", "a", each("~~~~", `{{SUBST:U}}`)) fails :expanded_value
}

fn set_in_axe(value: Str) -> Change { set_value("T", "a", value).only_where([("name", "Axe")]) }

test "a value with an aim is only set in the calls that it picks" {
  set = set_in_axe("2")
  expect after(set, `{{T|name=Axe|a=1|a= 3 }}{{T|name=Pick|a=1}}{{T|name=Axe}}`)
    == `{{T|name=Axe|a=2|a= 2 }}{{T|name=Pick|a=1}}{{T|name=Axe}}`
  expect after(set, `{{T|name=Axe|a=2}}{{T|name=Pick|a=1}}`) == "(nothing_to_change)"
  expect after(set, `{{T|name=axe|a=1}}`) == "(no_matching_call)"
  expect after(set, `{{T|name=Axe}}{{T|name=Pick|a=1}}`) == "(no_matching_parameter)"
  expect after(set_in_axe("2|name=Pick"), `{{T|name=Axe|a=1}}`) == "(breaks_markup)"
}

test "a call is picked inside the same parameter of another, unless that's replaced" {
  set = set_in_axe("2")
  expect after(set, `{{T|a={{T|name=Axe|a=1}}}}`) == `{{T|a={{T|name=Axe|a=2}}}}`
  expect after(set, `{{T|name=Axe|a={{T|name=Axe|a=1}}}}`) == `{{T|name=Axe|a=2}}`
}

test "only the doubtful places of picked calls are left" {
  page = Outline.of(` {{T|name=Axe|a=1}} {{T|name=Axe|a=2}} {{T|name=Pick|a=1}}`)
  expect set_in_axe("2").left_in_doubt(page) == 1 and not set_in_axe("2").is_needed(page)
  expect after(set_in_axe("2"), ` {{T|name=Axe|a=2}}`) == "(nothing_to_change)"
}

test "a missing parameter is added before the closing braces, or above them" {
  (before, added) = each(
    (`{{T}}`, `{{T|a=2}}`),
    (`{{T|x <!-- c --> }}`, `{{T|x <!-- c --> |a=2}}`),
    ("\{\{T\n|b=\n}}", "\{\{T\n|b=\n|a=2\n}}"),
    ("\{\{T\n | b = 1\n \t}}", "\{\{T\n | b = 1\n|a=2\n \t}}"),
    ("\{\{T\n<!-- c -->}}", "\{\{T\n<!-- c -->|a=2}}"),
    (`{{T|b={{T}}}} {{T|a={{T}}}} {{T|a=}}`, `{{T|b={{T|a=2}}|a=2}} {{T|a=2}} {{T|a=2}}`),
  )
  expect after(set_value("T", "a", "2").or_add(), before) == added
}

test "an empty value can be added, and one that would spill can't" {
  expect after(set_value("T", "a", "").or_add(), `{{T}}`) == `{{T|a=}}`
  expect after(set_value("T", "a", each("1|b=2", "1}")).or_add(), `{{T}}`) == "(breaks_markup)"
  expect after(set_value("T", "a<!--", "1").or_add(), `{{T}}`) == "(breaks_markup)"
  expect after(set_value("T", "<noinclude>", "1").or_add(), `{{T}}`) == "(breaks_markup)"
  expect set_value("T", "~~~~", "1").or_add() fails :not_a_parameter
}

test "nothing is added to a call that may be quoted code" {
  page = Outline.of(each(` {{T}}`, " \{\{T|\n b=1\n }}", " \{\{T|b=1\n}}", `<pre>{{T}}`))
  add = set_value("T", "a", "2").or_add()
  expect not add.is_needed(page) and add.left_in_doubt(page) == 1
}

test "an aim is the same however it's written" {
  set = set_value("T", "a", "1")
  expect set.only_where([(" b ", " x <!-- c -->"), ("1", "e\u{301}")])
    == set.only_where([("1", "é"), ("b", "x")])
  expect set.only_where([]) fails :bad_where
  expect set.only_where([("b", "x"), (each(" a ", " ", "b|c"), "x")]) fails :bad_where
}

// A generated page is a tree, so the test knows what's live in it without parsing.
type Piece =
  | old_link
  | other_link
  | damage
  | prose
  | in_template(List<Piece>)
  | in_caption(List<Piece>)
  | in_code(List<Piece>)
  | in_nowiki(List<Piece>)
  | in_quoting_template(QuotingTemplate, Spelling, List<Piece>)

type QuotingTemplate = code | pre | nowiki | syntaxhighlight
type Spelling = small | capital | with_namespace | padded

fn spelled(name: Str, spelling: Spelling) -> Text {
  match spelling {
    :small => name
    :capital => "{name[..1].upper_ascii()}{name[1..]}"
    :with_namespace => "template:{name}"
    :padded => " <!-- x --> {name}_ <!-- y -->\n"
  }
}

fn render(pieces: [Piece], title: Str, damage: Str) -> Text {
  var text = ""
  for piece in pieces {
    text.add(match piece {
      :old_link => "[[{title}|x]]"
      :other_link => "[[Older]]"
      :damage => "\{\{Item\n | damage = {damage} \n}}"
      :prose => "\r\nOld é damage=10\t"
      :in_template(inner) => "\{\{Box|damage={render(inner, title, damage)}}}"
      :in_caption(inner) => "[[File:A.png|{render(inner, title, damage)}]]"
      :in_code(inner) => "<code>{render(inner, "Old", "10")}</code>"
      :in_nowiki(inner) => "<nowiki>{render(inner, "Old", "10").replace("<", "&lt;")}</nowiki>"
      :in_quoting_template(template, spelling, inner) =>
        "\{\{{spelled(template.name, spelling)}|{render(inner, "Old", "10")}}}"
    })
  }

  text
}

test "only the requested places change, however they're nested" (pieces: List<Piece>) {
  var page = Outline.of(render(pieces, "Old", "10"))
  for change in [rename_link("Old", "Newer"), set_value("Item", "damage", "7")] {
    if change.apply(page) is some(changed) { page = changed }
  }

  expect page.text == render(pieces, "Newer", "7")
}

const tokens: List<Text> = [
  `{{`,
  `{{T|`,
  "}}",
  "}",
  "[[",
  "[[A",
  "]]",
  "|",
  "a=",
  "=",
  "\n",
  " ",
  "é",
  ":",
  "#",
  "<ref>",
  "</ref>",
  "<code>",
  "</code>",
  "<!--",
  "-->",
  "<pre",
  ">",
  "Category:",
]

test "in broken markup, a second try has nothing left to change" (choices: List<u8>) {
  page = Outline.of(choices.map(choice => tokens[Int(choice) % tokens.size]).join(""))
  for change in [
    rename_link("A", "B"),
    set_value("T", "a", "1"),
    set_value("T", "1", ""),
    set_value("T", "a", "").or_add(),
  ] {
    if change.apply(page) is some(changed) {
      expect change.apply(changed) is none and not change.is_needed(changed)
      expect not change.results(changed).is_empty()
    }
  }
}

// Bits of Lua, JSON, shell, HTML and wikitext. A line that starts with a pipe is drawn apart.
const code_words: List<Text> = [
  "[[A]]",
  "[[Category:A]]",
  `{{T|a=1}}`,
  `{{`,
  "}}",
  `{`,
  "}",
  "[[",
  "]]",
  "A",
  "x |",
  "a=",
  "!",
  "</tt>",
  "\n",
  "\n",
]

type Quoting = indented | in_code | in_pre | in_tag_call
data CodeLine { starts_with_pipe: Bool, words: List<u8> }

fn quote(lines: [CodeLine], quoting: Quoting) -> Text {
  var code = ""
  for line in lines {
    // Inside two braces, a line that starts with a pipe is a template's parameter.
    code.add(if line.starts_with_pipe and not code.contains(`{{ `) { "\n | " } else { "\n " })
    for choice in line.words {
      word = code_words[Int(choice) % code_words.size]

      // A call can only hold brackets that are paired.
      if quoting is :in_tag_call and word.size <= 2 and word.find_in(brackets) is not none {
        continue
      }

      code.add("{word} ")
    }
  }

  match quoting {
    :indented => code
    :in_code => "<code>{code.replace("\n ", "\n")}</code>"
    :in_pre => "<pre>{code}</pre>"
    :in_tag_call => "\{\{ <!-- x --> #tag: <!-- y --> pre|{code}}}"
  }
}

const brackets = ascii_set(`{}[]`)

test "whatever code is quoted, it's kept, and the text on both sides is changed" (
  lines: List<CodeLine>,
  quoting: Quoting,
) {
  table_above = "\{|\n | [[A]]\n |}\n"
  live = "\n[[A]] [[Category:A]] \{\{T\n |a=1\n}}\n"
  code = quote(lines, quoting)
  var page = table_above + live + code + live
  add = set_value("T", "b", "3").or_add()
  for change in [rename_link("A", "B"), move_category("A", "B"), set_value("T", "a", "2"), add] {
    page = after(change, page)
  }

  changed = live.replace("A", "B").replace("1", "2\n|b=3")
  expect page == table_above.replace("A", "B") + changed + code + changed
}

// ## Typos above code

// Each is written without one of its closing brackets, or without both.
table Typo | text: Str              | closing: Str {
  link     | "[[Axe"                | "]]"
  labeled  | "[[Axe|the axe"        | "]]"
  picture  | "[[File:Axe.png|[[Z]]" | " ]]"
  call     | `{{Stub`               | "}}"
  dated    | `{{Stub|date=May`      | "}}"
  function | `{{DEFAULTSORT:Axe`    | "}}"
}

test "a call that lacks a brace doesn't take in the code below as its value" {
  page = Outline.of("\{\{T|a=1}\n\n t = \{b=\{\n   2\n {each("", "|| 3")}}}")
  change = set_value("T", each("a", "c"), "2").or_add()
  expect not change.is_needed(page) and change.left_in_doubt(page) == 1
}

type Code = link | call | line_break | index(List<Code>) | lua_table(List<Code>)

fn code_of(parts: [Code]) -> Text {
  parts
    .map(part => match part {
      :link => copy `"[[A]]"`
      :call => `"{{T|a=1}}"`
      :line_break => "\n "
      :index(inner) => "t[i{code_of(inner)}]"
      :lua_table(inner) => "\{a={code_of(inner)}}"
    })
    .join("")
}

test "whatever lacks a bracket above it, indented code is kept, and real calls are still edited" (
  typos: List<(Typo, Bool)>,
  parts: List<Code>,
) {
  prose = typos.map(((typo, lacks_both)) => {
    "{typo.text}{if lacks_both { "" } else { typo.closing[..typo.closing.size - 1] }} and more.\n"
  })

  live = "\{\{T\n | a = 1\n | b = :} [[File:Z.png|\n [[A]]]]\n}}\n"
  code = "\n {code_of([:link, :call, :index([:index(parts)]), :lua_table([:lua_table(parts)])])}\n"
  var page = prose.join("") + live + code + live
  for change in [rename_link("A", "B"), set_value("T", "a", "2")] { page = after(change, page) }

  changed = live.replace("A", "B").replace("1", "2")
  expect page == prose.join("") + changed + code + changed
}

// ## Tags of any name

table AnyTag | opening: Str                   | closing: Str {
  video      | "<youtube>"                    | "</youtube>"
  map        | `<MapFrame text="a|b" zoom=5>` | "</mapframe >"
  heading    | "<h2>"                         | "</h2>"
  prefixed   | "<x:page-list_2\n>"            | "</X:page-list_2>"
  hidden     | "<noinclude>"                  | "</noinclude>"
}

// The test builds values from these, so it knows where each really ends.
type Filling =
  | word
  | pipe
  | parameter
  | json
  | line_break
  | quoted_end
  | tagged(AnyTag, List<Filling>)

type Tagged = List<(AnyTag, List<Filling>)> where it.size <= 2

fn in_tag(tag: AnyTag, fillings: [Filling]) -> Text {
  content = fillings.map(filling => match filling {
    :word => copy "x"
    :pipe => "|"
    :parameter => "|b=1"
    :json => `{"a":{"b":1}}`
    :line_break => "<br>"
    :quoted_end => "<!-- {tag.closing} --><code>{tag.closing}</code>"
    :tagged(inner, rest) => in_tag(inner, rest)
  })

  "{tag.opening}{content.join("")}{tag.closing}"
}

fn call_with(values: Map<Text, Text>) -> Text {
  "<div>\{\{T{values.map((name, value) => "|{name}={value}").join("")}}}</div>"
}

test "whatever a tag is called or holds, a value replaces all of it or none" (drawn: [Tagged; 2]) {
  var values = Map<Text, Text>()
  for at, tags in drawn {
    values[["a", "c"][at]] = tags.map(((tag, fillings)) => in_tag(tag, fillings)).join("5")
  }

  page = call_with(values)
  is_plain = not page.contains(`{"a"`)
  for name in ["a", "b", "c", "d"] {
    change = set_value("T", name, "7").or_add()
    var wanted = copy values
    wanted[name] = "7"
    if change.apply(Outline.of(page)) is some(changed) {
      expect changed.text == call_with(wanted)
    } else {
      // It's only left if a tag's content could be taken for the call's own.
      expect change.left_in_doubt(Outline.of(page)) > 0
      expect not is_plain
        or (values.get(name) is some(value) and value.has('|'))
        or (name == "b" and page.contains("|b="))
    }
  }
}

type Inclusion = includeonly | noinclude | onlyinclude
type ValuePart = opens(Inclusion) | closes(Inclusion) | empty(Inclusion) | other_tag
type Cover = bare | shouted | in_nowiki | in_comment | in_code | in_template

test "a value is written just when its inclusion tags are paired, outside quoted code" (
  parts: List<(ValuePart, Cover)>,
) {
  var value = "x", open = List<Inclusion>(), is_paired = true
  for (part, cover) in parts {
    tag = match part {
      :opens(name) => "<{name}>"
      :closes(name) => "</{name}>"
      :empty(name) => "<{name} />"
      :other_tag => "<noincludes>"
    }

    value.add(match cover {
      :bare => tag
      :shouted => tag.upper_ascii()
      :in_nowiki => "<nowiki>{tag}</nowiki>"
      :in_comment => "<!--{tag}-->x"
      :in_code => "<code>{tag}</code>"
      :in_template => "\{\{code|{tag}}}"
    })

    if cover is not :bare | :shouted { continue }
    if part is :opens(name) { open.push(name) }
    if part is :closes(name) {
      if open.find(name) is some(at) { open.remove(at) } else { is_paired = false }
    }
  }

  expect after(set_value("T", "a", value), `{{T|a=1}}`)
    == if is_paired and open.is_empty() { "\{\{T|a={value}}}" } else { "(breaks_markup)" }
}
