// The explanation of the rules, and the ways to start over.
import widgets/dialog
import ../session

pub view Footer() {
  <footer class="colophon">
    <details>
      <summary>"How it works"</summary>
      <Explanation twin={session.cast.twin}/>
    </details>
    <div class="row">
      <button
        class="ghost"
        disabled={not session.has_begun}
        on.click={start_over(is_same_twin: true)}
      >
        "Try this life again"
      </button>
      <button class="ghost" on.click={start_over(is_same_twin: false)}>"New twin"</button>
    </div>
  </footer>
  <dialog.ConfirmDialog/>
}

action start_over(is_same_twin: Bool) {
  skip if running

  if session.has_begun {
    detail = "Your voyages and all your letters will be lost."
    if not await dialog.confirm(
      "Go back to launch day?",
      detail,
      accept: "Start over",
      is_destructive: true,
    ) {
      return
    }
  }

  session.start_over(is_same_twin)
  Window.focus("desk")
}

view Explanation(twin: Str) {
  <p>
    <strong>"Speed slows your clock. "</strong>
    "At 80% of light speed, you live three years for every five of {twin}’s. At 99.9%, you live one in 22."
  </p>
  <p>
    <strong>"Letters are light. "</strong>
    "They struggle to catch you on the way out, and come in a flood on the way home. {twin} writes on days that you agreed before you left, so you know which letters are on their way, though not what they say."
  </p>
  <p>
    <strong>"Write to who your twin will be. "</strong>
    "Advice is weighed on the day that it arrives. It counts for more if you’ve kept in touch, and for less if it’s early or doesn’t suit how life is going. Once a matter is settled, it counts for nothing. From far away, you’ll have to answer questions before they’re asked."
  </p>
  <p>
    <strong>"Be there with a card. "</strong>
    "Any letter can enclose one, with your own line inside, and it counts even if your advice is too late. A card for an illness adds to {twin}’s health, one for hard times to money, and one for a loss or a joy to company. Those stop at 100, and can tip a decision or lengthen a life."
  </p>
  <p>
    <strong>"A sealed card waits for its day. "</strong>
    "It goes in a drawer, and when news of its kind next happens, {twin} opens the oldest such card for 8 points. The drawer holds three, so a fourth has the oldest opened early, for nothing."
  </p>
  <p>
    <strong>"An answer is opened on arrival. "</strong>
    "You can answer each piece of big news once, after you’ve been told it. That adds 4 points if the news is under ten years old by then, and otherwise 2, or nothing if a sealed card was opened for it. No card is opened after a death."
  </p>
}
