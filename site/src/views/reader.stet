// The dialog that shows an old letter again, or two that crossed.
import widgets/dialog
import ../rules/calendar { year_of }
import ../rules/mail { Mail }
import ../rules/post { LetterId }
import ../session
import ../words/letters { pilots_letter }
import ./paper { Paper, QuayLetter, TwinsLetter }

pub view Reader() {
  if session.rereading is some(shown) {
    title = if shown is :pair(_) { "These two crossed" } else { "From the mailbag" }
    <dialog.Dialog class="reader" aria-label={title} on.close={session.stop_rereading()}>
      <div class="row">
        <h2>{title}</h2>
        <button class="end" on.click={session.stop_rereading()}>"Close"</button>
      </div>
      <div class="sheets">
        match shown {
          :letter(letter) => <OldLetter letter={letter}/>
          :pair(crossing) => {
            <TwinsLetter id={crossing.from_twin}/>
            <PilotsLetter id={crossing.from_pilot}/>
          }
        }
      </div>
    </dialog.Dialog>
  }
}

view OldLetter(letter: Mail) {
  match letter {
    :from_twin(id) => <TwinsLetter id={id}/>
    :from_pilot(id) => <PilotsLetter id={id}/>
    :by_hand(id) => if session.quay_letters.get(id) is some(news) { <QuayLetter news={news}/> }
  }
}

view PilotsLetter(id: LetterId) {
  letter = session.game.from_pilot.letters.get(id) else return
  arrival = letter.arrived.map(mark => "arrived in {year_of(mark.day)}") else "still traveling"

  <Paper
    class="pilot"
    prose={pilots_letter(session.game.copies[id], session.cast)}
    postmark="Sent in {year_of(letter.sent.day)} · {arrival}"
  />
}
