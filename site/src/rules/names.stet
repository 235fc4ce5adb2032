// What the pilot may be called.
import unicode

// Characters are counted as a reader sees them, so an accented letter or an emoji is one.
pub const longest_name = 20

pub type Name = Text where not it.is_empty()

// The name in what was typed, if there is one. A name that's too long is cut short.
pub fn name_in(typed: Str) -> Name? {
  Name.of(unicode.trim(unicode.first_graphemes(unicode.trim(typed), longest_name)))
}
