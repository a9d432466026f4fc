import ./spans { Span }

fn spans_of(text: Str, subject: Subject, certainty: places.Certainty) -> List<Span> {
  Outline.of(text)
    .places_of(subject)
    .filter(place => place.counts_as(certainty))
    .map(place => place.span)
}

// Returns the text with «» around each sure place of the subject.
fn marked(text: Str, subject: Subject) -> Text {
  var result = copy text
  for span in reverse spans_of(text, subject, :sure) {
    result.insert(span.end, "»")
    result.insert(span.start, "«")
  }

  result
}

// Checks that the places are just those that are marked.
fn check_places(subject: Subject, expected: Str) {
  expect marked(expected.replace("«", "").replace("»", ""), subject) == expected
}

test "a link's place is its title" {
  check_places(
    :link("Old sword"),
    each(
      "[[«Old sword»]]s [[ «old_sword» #Stats|it]] [[:«Old sword»]] [[Old swords]] Old sword",
      `{{Box|a=[[«Old sword»{{!}}it]]}} [[Old sword{{S}}]] [[«Old sword»#{{S}}]]`,
      "[[File:A.png|[[«Old sword»<!-- sic -->]]]] [[A|Old sword]]",
    ),
  )
}

test "a link to a category isn't a membership" {
  check_places(:category("Category:Old"), "[[category: «old» |key]] [[:Category:Old]] [[Old]]")
  check_places(:link("Category:Old"), "[[Category:Old]] [[:«Category:Old»]]")
}

test "quoted code has no places" {
  check_places(:link("A"), "<code>[[A]]</code>[[«A»]]<pre>[[A]]</pre>\n s = [[A]]\n[[«A»]]")
  check_places(
    :parameter("Template:T", "a"),
    each(
      `<code>{{T|a=1}}</code> {{T|a=«<code>1</code>»}}`,
      `{{T|a=<code>x|y</code>}} {{T|b=<code>x|a=y</code>}}`,
    ),
  )
}

test "quoted code stays quoted, though parts of it look like markup" {
  code = each(
    " !give [[A]]",
    " found = is_new\n   || name == [[A]]",
    " drops = \{\{id=1, link=[[A]]},\n   \{id=2, link=[[A]]}}",
    " name = [[\n A\n ]]",
    "<code>\{\{</code>\n s = [[A]]\n<code>}}</code>",
    "<code>x</tt> [[A]]</code>",
    `{{<!-- Lua -->#tag:pre|[[A]]}}`,
  )
  check_places(:link("A"), "[[«A»]]\n{code}\n[[«A»]]")
}

fn doubtful(text: Str, subject: Subject) -> Text {
  spans_of(text, subject, :doubtful).map(span => span.of(text)).join(",")
}

test "a link is doubtful if only an indent or a stray tag hides it" {
  text = each(
    "[[«A»]]\n [[a]] <tt>[[A]]</tt>\n[[«A»]]",
    "[[«A»]] <nowiki> [[a]] <!-- [[A]] --> <pre>[[A]]</pre> \{\{pre|[[A]]}}",
    "[[«A»]] <code> [[a]] <code>[[A]]</code>",
    "[[«A»]] <pre [[a]] <br>",
    "[[«A»]] [[a|<nowiki>]]",
    "\{\{T|[[«A»]]\n |[[a]]|<nowiki>}}",
    "\{\{code|[[A]] <nowiki>}} [[a]]",
  )
  check_places(:link("A"), text)
  expect doubtful(text.replace("«", "").replace("»", ""), :link("A")) == "a"
}

test "of two values where one holds the other, only the outer one is listed, doubtful or not" {
  subject: Subject = :parameter("Template:T", "a")
  expect doubtful("\{\{T|a=<ref>\n \{\{T|a=2}}\n</ref>}}", subject) == ""

  holder = " \{\{T|a=1\n\{\{T|a=2}}}}"
  check_places(subject, holder)
  expect doubtful(holder, subject) == "1\n\{\{T|a=2}}"
}

test "a parameter's place is its value, without the space and comments around it" {
  check_places(
    :parameter("Template:T", "a"),
    each(
      "\{\{ t\n | a = «1 2» <!-- checked -->\n | A = 3\n}}",
      "\{\{T\n|a = «»\n|a=«»<!-- none -->}}",
      `{{Template:T<!-- c -->|<!-- c -->a=«x=y»}} {{T2|a=1}} {{{T|a=1}}}`,
    ),
  )
}

test "a parameter belongs to the innermost template" {
  check_places(
    :parameter("Template:T", "a"),
    each(
      `{{T|b={{U|a=1}}|a=«{{U|a=2}}»}}`,
      `{{U|a={{#if:x|{{T|a=«1»}}}}}}`,
      `{{T|a=«1»|b={{T|a=«2»}}}}`,
      `{{T|a=«{{T|a=2}}»}}`,
    ),
  )
}

test "parameters without names are counted" {
  check_places(:parameter("Template:T", "2"), `{{T|x|a=1| «y» |z}} {{T|2=«y»}} {{T|x}}`)
}

// Returns the calls of T that meet the conditions.
fn picked(text: Str, conditions: [(Str, Str)]) -> Text {
  page = Outline.of(text)
  found = page.matching("Template:T", conditions.map(((name, value)) => Condition { name, value }))
  found.map(at => page.calls_of("Template:T")[at].span.of(text)).join(" ")
}

test "a call is picked by its own values, less the spaces and comments around them" {
  call = each(`{{T|a=x}}`, "\{\{ t\n | a = <!-- c --> x <!-- d -->\n}}", `{{T|a=y|a=x|a=x}}`)
  other = each(
    `{{T}}`,
    `{{T|a=X}}`,
    `{{T|A=x}}`,
    `{{T|x}}`,
    `{{T|a=x|a=y}}`,
    `{{U|a=x}}`,
    `{{T|b={{U|a=x}}}}`,
    `{{T|b=<code>|a=x|</code>}}`,
    `<code>{{T|a=x}}</code>`,
    `{{code|{{T|a=x}}}}`,
  )
  expect picked("{other} {call} \{\{T|a=y|b={call}}}", [("a", "x")]) == "{call} {call}"
}

test "a missing parameter isn't an empty one" {
  expect picked(`{{T}} {{T|a=}}`, [("a", "")]) == `{{T|a=}}`
}

test "a call is picked by the number of a parameter with no name" {
  expect picked(`{{T|x|y}} {{T|a=1|y|x}} {{T|2=x}}`, [("2", "x")]) == `{{T|a=1|y|x}} {{T|2=x}}`
}

type Word = a | b | c

// The long values share a key.
test "the index finds the calls that a look at each would" (
  rows: List<List<(Word, Word)>>,
  wanted: List<(Word, Word)>,
) {
  start = each("", "x".repeat(300))
  var text = "", expected = List<Size>()
  for at, row in rows {
    text.add(`{{T` + row.map(((name, value)) => "|{name}={start}{value}").join("") + "}}")
    last = Map.of_pairs(row)
    if wanted.first_items(2).all(((name, value)) => last.get(name) == value) { expected.push(at) }
  }

  conditions = wanted.first_items(2)
    .map(((name, value)) => Condition { name: name.name, value: "{start}{value}" })
  expect Outline.of(text).matching("Template:T", conditions) == expected
}

test "a value is doubtful if it starts or ends in a tag that opens in its call" {
  (text, in_doubt) = each(
    (`{{T|b=<x>|a=1|</x>|a=«2»}}`, "1"),
    (`{{T|a=<x>1<x>2</x>|3</x>}}`, "<x>1<x>2</x>"),
    (`{{T|b=<x><y></x>|a=1|</y>|a=«2»}}`, "1"),
    (`{{T|b={{U|<карта>}}|a=1}} </карта>`, "1"),
    (`{{T|a=<x y="1|2"/>}}`, `<x y="1`),
    (`{{T|a=<x y="<b>">1|2</x>}}`, `<x y="<b>">1`),
    (`<x>{{T|a=«1»|b=<y>{{T|a=«2»}}</y>}}</x>`, ""),
    (`{{T|b=<x>|a=«1 < 2»}} <x>3</x> </y>`, ""),
    (`{{T|b=<x/>|a=«1»}} </x>`, ""),
    (`{{T|b=<code><x></code>|a=«1»|c=</x>}}`, ""),
  )
  subject: Subject = :parameter("Template:T", "a")
  check_places(subject, text)
  expect doubtful(text.replace("«", "").replace("»", ""), subject) == in_doubt
}
