// The dialog that shows an old letter again, or two that crossed.
import widgets/dialog
import ../rules/calendar { year_of }
import ../rules/post { LetterId }
import ../session
import ../words/letters { pilots_letter }
import ./paper { Paper, QuayLetter, TwinsLetter }

pub view Reader() {
  if session.rereading is some(shown) {
    title = if shown.from_twin is none or shown.from_pilot is none {
      "From the mailbag"
    } else {
      "These two crossed"
    }
    <dialog.Dialog class="reader" aria-label={title} on.close={session.stop_rereading()}>
      <div class="row">
        <h2>{title}</h2>
        <button class="end" on.click={session.stop_rereading()}>"Close"</button>
      </div>
      <div class="sheets">
        if shown.from_twin is some(id) { <TwinsLetter id={id}/> }
        if shown.from_pilot is some(id) { <PilotsLetter id={id}/> }
        if shown.by_hand is some(id) and session.quay_letters.get(id) is some(news) {
          <QuayLetter news={news}/>
        }
      </div>
    </dialog.Dialog>
  }
}

view PilotsLetter(id: LetterId) {
  letter = session.game.from_pilot.letters.get(id) else return
  arrival = letter.arrived.map(mark => "arrived in {year_of(mark.day)}") else "still traveling"

  <Paper
    class="pilot"
    prose={pilots_letter(session.game.copies[id], session.cast)}
    postmark="Sent in {year_of(letter.sent.day)} · {arrival}"
  />
}
