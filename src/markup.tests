fn links(text: Str) -> Text {
  scan(text).links.filter(link => not link.is_doubtful).map(link => link.target.of(text)).join(",")
}

fn listed(stretches: [Span], text: Str) -> Text {
  spans.outermost(stretches).map(span => span.of(text)).join(",")
}

fn quoted(text: Str) -> Text { listed(scan(text).quoted, text) }
fn doubtful(text: Str) -> Text { listed(scan(text).doubtful, text) }

// Writes each call as name(argument;argument), in the order that they close.
fn calls(text: Str) -> Text {
  scan(text).calls
    .map(
      call => "{call.name.of(text)}({call.arguments.map(field => field.span.of(text)).join(";")})"
    )
    .join(" ")
}

test links {
  "[[A]] [[B|b]] [C] [[D]"                   => "A,B"
  "[[File:A.png|thumb|See [[B]]]]"           => "B,File:A.png"
  "[[[A]]]"                                  => "A"
  "<!-- [[A]] --> [[B]] <!-- [[C]]"          => "B"
  "<NoWiki>[[A]]</nowiki > <nowiki /> [[B]]" => "B"
  `<syntaxhighlight lang="lua">s = [[A]]</pre></syntaxhighlight>[[B]]` => "B"
  "<pre>[[A]]"                               => ""
  "<present> [[A]] <pre-release> [[B]]"      => "A,B"
  "<ref name=a>[[A]]</ref> <ref>[[B]]"       => "A,B"
  "é[[É]]"                                   => "É"
}

test calls {
  `{{A|x=1|{{B|y}}}}`                    => `B(y) A(x=1;{{B|y}})`
  `{{A|[[B|b]]|c}}`                      => `A([[B|b]];c)`
  `{{A|{{{1|x}}}}}`                      => `A({{{1|x}}})`
  `{{{{A}}|x}}`                          => `A() {{A}}(x)`
  `{{A|<nowiki>|}}</nowiki>|<!--|-->}}`  => `A(<nowiki>|}}</nowiki>;<!--|-->)`
  `{{A|<gallery>a.png|{{B}}</gallery>}}` => `B() A(<gallery>a.png|{{B}}</gallery>)`
  `{{A|<code>a|b</code>}}`               => `A(<code>a;b</code>)`
  `{{A|[[B}}`                            => ""
  `{{ {{A}} }`                           => "A()"
  "\{\{A|\n== a|b ==\n}}"                => "A(\n== a|b ==\n)"
}

test quoted {
  `{{#tag: Pre|[[A]]}} {{#tag:ref|[[A]]}}`  => "#tag: Pre|[[A]]"
  "a <code>b <tt>c</tt></code> d"           => "<code>b <tt>c</tt></code>"
  "<code>a <code>b</code> <pre> <tt>c</tt>" => "<code>b</code>,<tt>c</tt>"
  "</code> <kbd>a\n b"                      => ""
}

test doubtful {
  "<code>a</code> <pre>b</pre> <!-- <pre>"           => ""
  "<ref>a <pre>b</ref> c <ref d"                     => "<pre>b,<ref d"
  "\{\{A\n |x=<pre>}}"                               => " |x=<pre>}}"
  "</code> <kbd>a"                                   => "<kbd>a"
  " a\nb\n c"                                        => " a, c"
  "\{\{A\n |x=\n   y\n}}"                            => ""
  "\{\{A\n y"                                        => " y"
  "\{|\n | cell\n |}"                                => ""
  ":\{|\n\{|\n|}\n|\{\{A\n|}}\n ! cell\n|}\n ! code" => " ! code"
  "  \{\{A\n  |x=\n    y\n  }}"                      => "  \{\{A"
}

test "a tag is only known by its whole name, and if that ends in the usual way" {
  text = each("<pre2>", "<pre-x>", "<preé>", "<pre\u{c}>", "<pre")
  expect doubtful(text) == "" and scan(text).other_tags.size == 1
}

test "indented lines are code if the brackets around them seem to be a typo's" {
  (opening, closing) = each(
    (`{{A}`, `{B}}`),
    (`[[A:b]`, "[B]]"),
    ("[[A or", "]]"),
    ("\{\{A\nor\n|x", "}}"),
    (`{{A|x}`, "<tt>}}</tt>"),
    (`{{A|x`, `<tt>{a={1}}</tt>`),
    ("\{\{A\n|x\n}", `{a={b={1}}}`),
  )
  expect doubtful("{opening}\n code\n{closing}") == " code"
}

test "a real call's lines aren't, though it has odd brackets" {
  text = each(
    "\{\{A\n |x=:}\n }}",
    "\{\{A|:}\n y\n}}",
    "\{\{A|:\{\n y}}",
    "\{\{A|\n \{a=\{1} }}}",
    "\{\{A\n |x=1\n |y=<m>\{a=\{1}}</m>\n}}",
    "\{\{A|\n \{\{\{!}}\n \{\{!}}}\n }}",
    "\{\{\n A\n <!-- x -->\n |y\n }}",
    "\{\{#if:a\n b|c}}",
    "\{\{A\n \{\{B}}|c}}",
    "[[File:A.png|\n [//b c]]]",
  )
  expect doubtful(text) == ""
}

test "an argument's name ends at its own first equals sign" {
  arguments = scan(`{{A|x=y=z|[[B|=]]|<ref name=a/>}}`).calls[0].arguments
  expect arguments.map(field => field.equals) == [some(5), none, none]
}
