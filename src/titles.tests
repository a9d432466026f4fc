test canonical {
  "iron_sword"             => "Iron sword"
  " Iron \u{a0} sword_"    => "Iron sword"
  "Iron Sword"             => "Iron Sword"
  "e\u{301}p\u{e9}e"       => "Épée"
  "CATEGORY : old_weapons" => "Category:Old weapons"
  "image:map.png"          => "File:Map.png"
  "Doom: the mod"          => "Doom: the mod"
}

test "some texts aren't titles" {
  expect canonical(each("", " _ ", ":A", "A|B", "A#B", "A]]", "A\nB", "A~~~", "Category: ")) is none
}

test "a title's name has at most 255 bytes, after any namespace" {
  longest = each("", "Category:", "Guide:") + "É".repeat(127) + "x"
  expect canonical(longest + " _") == longest and canonical(longest + "x") is none
}

test "a name may leave out its namespace" {
  expect canonical_in("Template", each("infobox", "template:Infobox")) == "Template:Infobox"
}

test "a canonical title is its own canonical form" (written: Text) {
  if canonical(written) is some(title) { expect canonical(title) == title }
}

// These are what MediaWiki reads as a space in a title, and what it drops from one.
const spaces =
  " _\u{a0}\u{1680}\u{180e}\u{2000}\u{2003}\u{200a}\u{2028}\u{2029}\u{202f}\u{205f}\u{3000}"

const dropped = "\u{200e}\u{200f}\u{202a}\u{202b}\u{202c}\u{202d}\u{202e}"

fn some_of(chars: Str, choices: [u8]) -> Text {
  all = chars.char_list()
  choices.map(choice => "{all[Int(choice) % all.size]}").join("")
}

test "every spelling that the wiki takes for a title is that title" (
  gaps: [List<u8>; 5],
  inside_words: [List<u8>; 2],
) {
  gap = gaps.map(choices => some_of(spaces + dropped, choices))
  inside = inside_words.map(choices => some_of(dropped, choices))
  written = "{gap[0]}cate{inside[0]}gory{gap[1]}:{gap[2]}o{inside[1]}ld {gap[3]}tools{gap[4]}"
  expect canonical(written) == "Category:Old tools"
}
