// The places where the pilot gives a name.
import ../rules/names { cut_to_fit, longest_name, name_in }
import ../session

pub view LaunchDayName() {
  var typed = ""

  fn rename(text: Str) {
    @typed = text
    session.rename(text)
  }

  // The field keeps the spaces that were typed, unless the name has been changed elsewhere.
  <NameField
    text={if name_in(@typed) == session.name { @typed } else { session.name else "" }}
    on.input={rename(value)}
  />
}

// There's no `maxlength`, which would count an emoji as two or more, and the spaces at the ends.
view NameField(text: Str, on.input: Text) {
  <label>
    "Your name"
    <input
      autocomplete="off"
      spellcheck="false"
      placeholder="Optional, up to {longest_name} characters"
      value={text}
      on.input={on.input(cut_to_fit(value))}
    />
  </label>
}
