// Quoted code is left alone, and places that may be code are left and reported.
import server/scenarios { Peers, run_command }
import ../fake_wiki { FakeWiki }
import ../helpers { move, set_damage, set_in_item, with_fields }
import ../main {
  Kind, add, aim, answer_to, applied, axe, check_aim, doubtful, expect_5, list, list_with,
  rename_mine, report_of, submit_all, unnecessary, with_queue, work_of, work_on,
}
import ../passages { Passage }

with scenarios, Peers = FakeWiki {}

const indented_table = "\n<table>\n  <tr><td>[[Old mine]]</td><td>[[old_mine]]</td></tr>\n</table>"
const breaks_markup = `"refused","reason":"the new text would break the markup around it"`

// ## Quoted code

test "a link in a template that quotes code is left alone" {
  with_queue(() => {
    Peers.write("Axe", `{{code|s = [[Old mine]]}} [[Old mine]]`)
    expect answer_to(rename_mine()) == `"applied","revision":2`
    expect Peers.text("Axe") == `{{code|s = [[Old mine]]}} [[Deep mine]]`
  })
}

test "what's surely quoted isn't doubtful, even if it's indented" {
  with_queue(() => {
    Peers.write("Axe", "<pre>\n [[Old mine]]\n</pre>\n <!-- [[Old mine]] -->")
    expect answer_to(rename_mine()) == unnecessary
  })
}

// ## Doubtful places

test "a request that only doubtful places need is refused" {
  with_queue(() => {
    (text, line) = each(
      ("An axe.\n [[Category:Tools]]", move("", "Axe", "Tools", "Weapons")),
      ("Use <nowiki> here. [[Old mine]]", rename_mine()),
      ("\{\{Item|damage=7}}\n<div>\n  \{\{Item|damage=5}}\n</div>", set_damage("", "Axe", "7")),
      ("<references>\n <ref name=a>[[Old mine]]</ref>\n</references>", rename_mine()),
      (`{{Item|damage=5|notes=Use <nowiki> here.}}`, set_damage("", "Axe", "7")),
    )
    Peers.write("Axe", text)
    expect answer_to(line) == doubtful and Peers.save_times.is_empty()
  })
}

test "a typo further up doesn't let the queue into indented code" {
  with_queue(() => {
    (typo, code) = each(("[[Axe]", "print(t[ids[1]])"), (`{{Stub}`, `t = {a={1}}`))
    Peers.write("Axe", "See {typo} for more.\n\n local s = \"[[Old mine]]\"\n {code}")
    expect answer_to(rename_mine()) == doubtful and Peers.save_times.is_empty()
  })
}

test "an applied request says how many doubtful places it left" {
  with_queue(() => {
    Peers.write("Axe", "[[Old mine]]{indented_table}")
    expect answer_to(rename_mine()) == `"applied","revision":2,"left":2`
    expect Peers.text("Axe") == "[[Deep mine]]{indented_table}"
  })
}

test "whatever a page is made of, each place is changed, reported or surely quoted" (
  page: List<Passage>,
  kind: Kind,
) {
  (outdated, up_to_date, line) = work_of(kind)
  (sure, left) = (passages.count(page, :sure), passages.count(page, :doubtful))
  with_queue(() => {
    Peers.write("Axe", "{up_to_date}\n{passages.render(page, outdated, up_to_date, false)}")
    expect answer_to(line) == match (sure, left) {
      (0, 0) => unnecessary
      (0, _) => doubtful
      (_, 0) => `"applied","revision":2`
      else => `"applied","revision":2,"left":` + "{left}"
    }

    expect Peers.text("Axe") == "{up_to_date}\n{passages.render(page, outdated, up_to_date, true)}"
  })
}

test "picked calls in doubtful places are left and counted, whatever is expected" {
  indented = "\n \{\{Item|name=Axe|damage=9}} \{\{Item|name=Pick|damage=9}}"
  saved = list_with("12", "3") + indented
  check_aim(list + indented, "{axe},{expect_5}", applied + `,"left":1`, saved)
}

test "whatever fails, the report says how many places were left" {
  with_queue(() => {
    Peers.write("Axe", "[[Old mine]]{indented_table}")
    submit_all([rename_mine()])
    _ = simulate(() => run_command("run q --until-idle --gather 0s --saves-per-minute 60"))
    _ = work_on([])
    expect run_command("report q").stdout.ends_with(`"applied","revision":2,"left":2}` + "\n")
  })
}

test "if a person makes the sure part of a change first, the doubtful part is still reported" {
  with_queue(() => {
    Peers.write("Axe", "[[Old mine]]{indented_table}")
    Peers.interruptions = ["[[Deep mine]]{indented_table}"]
    expect answer_to(rename_mine()) == doubtful
  })
}

// ## Tags in a call

test "a value or a gap that's partly inside a tag is doubtful" {
  (page, parameter, members) = each(
    (`{{Item|map=<mapframe>{"a":{"b":1}}</mapframe>|damage=5}}`, "damage", add),
    (`{{Item|video=<youtube>abc|300</youtube>|damage=5}}`, "video", ""),
    (`{{Item|damage=5<noinclude>|x=1</noinclude>}}`, "damage", ""),
  )
  with_queue(() => {
    Peers.write("List", page)
    expect answer_to(with_fields(set_in_item("", "List", parameter, "6"), members)) == doubtful
    expect Peers.save_times.is_empty()
  })
}

test "a value beside a tag, around one, or in a call inside one is set" {
  page = each(
    `{{Item|video=<youtube>abc|300</youtube>|damage=5}}`,
    `{{Box|text=<div>{{Item|damage=5}}</div>}}`,
    `{{Item|damage=<b>5</b>}}`,
  )
  check_aim(page, "", applied, page.replace("<b>5</b>", "5").replace("=5", "=12"))
}

test "a value with an unpaired inclusion tag waits, and is refused at its turn" {
  (value, answer) = each(
    ("5<noinclude>x</noinclude>", applied),
    ("5<br>6", applied),
    ("<nowiki><includeonly></nowiki>", applied),
    ("<youtube>abc</youtube>", applied),
    ("<includeonly>x", breaks_markup),
    ("x</noinclude>", breaks_markup),
  )
  with_queue(() => {
    Peers.write("List", `{{Item|damage=5}}`)
    line = aim(value, each("", add))
    expect run_command("submit q", input: line).stdout == report_of(line, `"waiting"`)
    expect run_command("run q --until-idle").stdout == report_of(line, answer)
    expect Peers.text("List") == "\{\{Item|damage={if answer == applied { value } else { "5" }}}}"
  })
}
