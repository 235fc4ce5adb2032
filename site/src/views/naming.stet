// The places where the pilot gives a name.
import widgets/dialog
import ../rules/names { cut_to_fit, longest_name, name_in }
import ../session

pub view LaunchDayName() {
  var typed = ""

  fn rename(text: Str) {
    @typed = text
    session.rename(text)
  }

  // The field keeps the spaces that were typed, unless the name has been changed elsewhere.
  <NameField
    text={if name_in(@typed) == session.name { @typed } else { session.name else "" }}
    on.input={rename(value)}
  />
}

pub view Renamer() {
  if session.is_renaming {
    <dialog.Dialog class="renamer" aria-label="Change your name" on.close={session.stop_renaming()}>
      <Form/>
    </dialog.Dialog>
  }
}

view Form() {
  var typed: Text = session.name else ""

  fn save() {
    session.rename(@typed)
    session.stop_renaming()
  }

  <form on.submit={save()}>
    <h2>"Change your name"</h2>
    <NameField text={@typed} on.input={@typed = value}/>
    <p class="who-hears muted">{who_hears()}" Letters that are already written won’t change."</p>
    <footer>
      <button type="button" class="ghost" on.click={session.stop_renaming()}>"Cancel"</button>
      <button class="primary">"Save"</button>
    </footer>
  </form>
}

fn who_hears() -> Text {
  has_died = session.known_death is not none
  listener = if has_died { "The family" } else { session.cast.twin }
  if session.game.is_home() { return "{listener} will know at once." }
  if has_died { return "{listener} won’t know until you’re home." }
  "{listener} won’t know until your next letter arrives, or you do."
}

// There's no `maxlength`, which would count an emoji as two or more, and the spaces at the ends.
view NameField(text: Str, on.input: Text) {
  <label>
    "Your name"
    <input
      autocomplete="off"
      spellcheck="false"
      placeholder="Optional, up to {longest_name} characters"
      value={text}
      on.input={on.input(cut_to_fit(value))}
    />
  </label>
}
