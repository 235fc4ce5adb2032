test "spaces at a name's ends are dropped, and an empty one is no name" {
  expect name_in(" Sam ") == "Sam" and name_in("\u{3000}Mary Ann\u{a0}") == "Mary Ann"
  expect name_in("") is none and name_in("   ") is none
}

test "a name has up to twenty characters, however each is encoded" {
  character = each("W", "ë", "e\u{308}", "星", "🚀", "👩‍🚀")
  twenty = character.repeat(20)
  expect name_in("  {twenty} ") == twenty and name_in(character.repeat(21)) == twenty
}

test "a name that's cut short doesn't end in a space" {
  expect name_in("Wolfeschlegelsteinh Jr") == "Wolfeschlegelsteinh"
}

test "a name that's been saved loads as the same name" (typed: Text) {
  name = name_in(typed) else return
  expect name_in(name) == name and unicode.grapheme_count(name) <= 20
}
