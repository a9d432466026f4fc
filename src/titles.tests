test canonical {
  "iron_sword"             => "Iron sword"
  " Iron \u{a0} sword_"    => "Iron sword"
  "Iron Sword"             => "Iron Sword"
  "e\u{301}p\u{e9}e"       => "Épée"
  "CATEGORY : old_weapons" => "Category:Old weapons"
  "image:map.png"          => "File:Map.png"
  "Doom: the mod"          => "Doom: the mod"
}

test "some texts aren't titles" {
  expect canonical(each("", " _ ", ":A", "A|B", "A#B", "A]]", "A\nB", "A~~~", "Category: ")) is none
}

test "a name may leave out its namespace" {
  expect canonical_in("Template", each("infobox", "template:Infobox")) == "Template:Infobox"
}

test "a canonical title is its own canonical form" (written: Text) {
  if canonical(written) is some(title) { expect canonical(title) == title }
}
