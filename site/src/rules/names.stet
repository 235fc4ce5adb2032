// What the pilot may be called.
import unicode

// Characters are counted as a reader sees them, so an accented letter or an emoji is one.
pub const longest_name = 20

pub type Name = Text where not is_invisible(it)

fn is_invisible(text: Str) -> Bool {
  unicode.trim_where(text, c => c.is_space() or unicode.is_default_ignorable(c)).is_empty()
}

// The name in what was typed, if there is one.
pub fn name_in(typed: Str) -> Name? { Name.of(unicode.trim(cut_to_fit(typed))) }

// Spaces at the ends don't count, and are left for whoever is still typing.
pub fn cut_to_fit(typed: Str) -> Str {
  name = unicode.trim(typed)
  kept = unicode.first_graphemes(name, longest_name)
  if kept == name { typed } else { kept }
}
