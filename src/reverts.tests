import ./changes { rename_link, set_value }

type Edit = queue(Change, Str) | person(Str) | hidden | deleted(Change)

// Plays the edits after revision 1, and lists the reverts as "what the change wrote@revision".
fn reverts_after(first: Str, edits: [Edit]) -> Text {
  var watch = Watch.new(), history: List<Revision> = [revision_with(1, first)]
  for index, each_edit in edits {
    id = index + 2
    if each_edit is :queue(change, _) | :deleted(change) { watch.note_save([change], 1, id) }
    match each_edit {
      :queue(_, text) | :person(text) => history.push(revision_with(id, text))
      :hidden => history.push(revision_with(id, none))
      :deleted(_) => {}
    }
  }

  var review = Review.new(watch)
  for revision in reverse history { review.add_older(revision) }
  reverts = review.finish(history.last()?.text else "")
  reverts.map(revert => "{revert.change.text}@{revert.revision}").sorted().join(" ")
}

fn revision_with(id: Int, text: Text?) -> Revision {
  Revision { id, user: "Pat", summary: none, text }
}

fn a_to_b() -> Change { rename_link("A", "B") }
fn set(value: Str) -> Change { set_value("T", "1", value) }

test "a revert counts even if it's partial, done in steps, or taken back" {
  expect reverts_after("[[A]] [[A]]", [:queue(a_to_b(), "[[B]] [[B]]"), :person("[[B]] [[a|x]]")])
    == "B@3"
  expect reverts_after("[[A]]", [:queue(a_to_b(), "[[B]]"), :person(""), :person("[[A]]")]) == "B@4"
  expect reverts_after("[[A]]", [:queue(a_to_b(), "[[B]]"), :person("[[A]]"), :person("[[B]]")])
    == "B@3"
}

test "other edits aren't reverts" {
  edited = each("[[B]] more", "", "[[Z]]", "[[B]] <code>[[A]]</code>")
  expect reverts_after("[[A]]", [:queue(a_to_b(), "[[B]]"), :person(edited)]) == ""
}

test "the queue's own edits aren't reverts, and nor is an edit that came first" {
  expect reverts_after("[[A]]", [:queue(a_to_b(), "[[B]]"), :queue(rename_link("B", "A"), "[[A]]")])
    == ""
  expect reverts_after("[[A]]", [:person("[[A]] [[A]]"), :queue(a_to_b(), "[[B]] [[A]]")]) == ""
}

test "a rollback reverts all the edits that it spans" {
  edits: [Edit] = [:queue(set("2"), `{{T|2}}`), :queue(set("3"), `{{T|3}}`)]
  expect reverts_after(`{{T|1}}`, edits + [:person(`{{T|1}}`)]) == "2@4 3@4"
  expect reverts_after(`{{T|1}}`, edits + [:person(`{{T|2}}`)]) == "3@4"

  renames: [Edit] = [:queue(a_to_b(), "[[B]]"), :queue(rename_link("B", "C"), "[[C]]")]
  expect reverts_after("[[A]]", renames + [:person("[[A]]")]) == "B@4 C@4"
}

test "hiding or deleting revisions doesn't hide a revert" {
  expect reverts_after("[[A]]", [:queue(a_to_b(), "[[B]]"), :hidden, :person("[[A]]")]) == "B@4"
  expect reverts_after("[[A]]", [:queue(a_to_b(), "[[B]]"), :hidden, :person("[[B]]")]) == ""
  expect reverts_after("[[A]]", [:deleted(a_to_b())]) == "B@1"
}
