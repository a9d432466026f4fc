// A plain model of what's sure on a page, what's quoted and what's in doubt. It parses nothing.

pub type Standing = sure | doubtful | quoted

// What a passage has around the one thing in it that a request may be about.
pub table Setting | opening: Str           | closing: Str            | standing: Standing {
  bare            | ""                     | ""                      | :sure
  in_reference    | "<ref>"                | "</ref>"                | :sure
  in_call         | "\{\{Box\n | x = "     | "\n}}"                  | :sure
  in_row          | "\{|\n | "             | "\n|}"                  | :sure
  indented        | " "                    | ""                      | :doubtful
  in_list         | "<references>\n <ref>" | "</ref>\n</references>" | :doubtful
  in_html_table   | "<table>\n  <tr><td>"  | "</td></tr>\n</table>"  | :doubtful
  after_open_tag  | "<ref><math>"          | "</ref>"                | :doubtful
  in_comment      | " <!-- "               | " -->"                  | :quoted
  in_pre          | "<pre>\n "             | "\n</pre>"              | :quoted
  in_code         | " <code>"              | "</code>"               | :quoted
  in_tt           | "<tt>"                 | "</tt>"                 | :quoted
  in_tag_call     | " \{\{#tag:pre|"       | "}}"                    | :quoted
  in_template     | " \{\{code|1="         | "}}"                    | :quoted
}

// A tag that's never closed puts the rest of the page in doubt.
pub table StrayTag | text: Str {
  nowiki           | "<nowiki>"
  source           | "<source lang=lua>"
  code             | "<code>"
  kbd              | "<KBD>"
  unfinished       | "<chem is wrong"
}

pub type Passage = outdated(Setting) | up_to_date(Setting) | stray(StrayTag)

// `is_edited` says that the sure passages have been brought up to date.
pub fn render(passages: [Passage], outdated: Str, up_to_date: Str, is_edited: Bool) -> Text {
  var text = ""
  for at, passage in passages {
    match passage {
      :outdated(setting) | :up_to_date(setting) => {
        is_new = passage is :up_to_date(_) or (is_edited and standing_of(passages, at) == :sure)
        text.add("{setting.opening}{if is_new { up_to_date } else { outdated }}{setting.closing}\n")
      }
      :stray(tag) => text.add("{tag.text}\n")
    }
  }

  text
}

// Counts the passages with this standing that are out of date.
pub fn count(passages: [Passage], standing: Standing) -> Int {
  List.filled_by(passages.size, at => standing_of(passages, at)).count(each => each == standing)
}

// It's none if the passage needs no change.
fn standing_of(passages: [Passage], at: Size) -> Standing? {
  :outdated(setting) = passages[at] else return none
  is_after_stray = passages[..at].any(earlier => earlier is :stray(_))
  if setting.standing is :sure and is_after_stray { :doubtful } else { setting.standing }
}
