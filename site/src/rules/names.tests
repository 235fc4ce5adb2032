test "spaces at a name's ends are dropped, and an empty one is no name" {
  expect name_in(" Sam ") == "Sam" and name_in("\u{3000}Mary Ann\u{a0}") == "Mary Ann"
  expect name_in("") is none and name_in("   ") is none
}

test "a name has up to twenty characters, however each is encoded" {
  character = each("W", "ë", "e\u{308}", "星", "🚀", "👩‍🚀")
  twenty = character.repeat(20)
  expect name_in("  {twenty} ") == twenty and name_in(character.repeat(21)) == twenty
}

test "a name that's cut short doesn't end in a space" {
  expect name_in("Wolfeschlegelsteinh Jr") == "Wolfeschlegelsteinh"
}

test "a name that's been saved loads as the same name" (typed: Text) {
  name = name_in(typed) else return
  expect name_in(name) == name and unicode.grapheme_count(name) <= 20
}

// Unicode's own lists of the characters that are spaces, or are default ignorable.
fn unseen_characters() -> List<Char> {
  var characters = List<Char>()
  for property in ["White_Space", "Default_Ignorable_Code_Point"] {
    ranges = unicode.property_ranges(property) else panic("Unicode has that property")
    for range in ranges.chunks(2) {
      for code in range[0]..=range[1] { characters.push(Char(code)) }
    }
  }

  characters
}

test "no run of spaces and ignorable characters is a name, and anything with more in it is kept" {
  unseen = unseen_characters()
  for i, character in unseen {
    run = "{character} {unseen[i * 7 % unseen.size]}"
    expect name_in("{character}") is none and name_in(run) is none
    for typed in ["{run}S", "S{run}", "{run}\u{308}", "👩{character}🚀"] {
      expect name_in(typed) == unicode.trim(typed)
    }
  }
}

test "a name that's cut short to nothing that shows is no name" {
  expect name_in("\u{200b}".repeat(20) + "Sam") is none
}
