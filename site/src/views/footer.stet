// The explanation of the rules, and the ways to start over.
import widgets/dialog
import ../session

pub view Footer() {
  <footer class="colophon">
    <details>
      <summary>"How it works"</summary>
      <Explanation twin={session.cast.twin}/>
    </details>
    <div class="row">
      <button
        class="ghost"
        disabled={not session.has_begun}
        on.click={start_over(is_same_twin: true)}
      >
        "Try this life again"
      </button>
      <button class="ghost" on.click={start_over(is_same_twin: false)}>"New twin"</button>
    </div>
  </footer>
  <dialog.ConfirmDialog/>
}

action start_over(is_same_twin: Bool) {
  skip if running

  if session.has_begun {
    detail = "Your voyages and all your letters will be lost."
    if not await dialog.confirm(
      "Go back to launch day?",
      detail,
      accept: "Start over",
      is_destructive: true,
    ) {
      return
    }
  }

  session.start_over(is_same_twin)
  Window.focus("desk")
}

view Explanation(twin: Str) {
  <p>
    <strong>"Speed slows your clock. "</strong>
    "At 80% of light speed, you live three years for every five of {twin}’s. At 99.9%, you live one in 22."
  </p>
  <p>
    <strong>"Letters are light. "</strong>
    "They struggle to catch you on the way out, and come in a flood on the way home. {twin} writes on days that you agreed before you left, so you know which letters are on their way, though not what they say."
  </p>
  <p>
    <strong>"Write to who your twin will be. "</strong>
    "Advice is weighed on the day that it arrives. It counts for more if you’ve kept in touch, and for less if it’s early or doesn’t suit how life is going. Once a matter is settled, it counts for nothing. From far away, you’ll have to answer questions before they’re asked."
  </p>
}
