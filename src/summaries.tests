import ./helpers { request_for, requests_for }

test "a summary lists the changes that were applied" {
  all = [
    changes.rename_link("A", "B"),
    changes.move_category("C", "D"),
    changes.set_value("T", "a", "1"),
  ]
  expect describe(requests_for(all), [:applied, :nothing_to_change, :applied])
    == "link A → B (Ann/main); a in Template:T (Ann/main)"
}

test "a summary says which calls were picked" {
  change = changes.set_value("T", "a", "1").only_where([("name", "Axe"), ("tier", "2")])
  expect describe([request_for(change)], [:applied])
    == "a in Template:T where name=Axe and tier=2 (Ann/main)"
}

test "a long summary counts what it leaves out" {
  summary = describe(
    List.filled(100, request_for(changes.move_category("C", "D"))),
    List.filled(100, Verdict.applied),
  )
  expect summary.size < 450 and summary.ends_with("Category:C → D (Ann/main); 87 unlisted changes")
}
