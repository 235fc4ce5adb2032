// The table of every letter, delivered or still traveling.
import fields
import extra/data_table
import ../rules/calendar { year_of }
import ../rules/mail { Mail }
import ../rules/post { Letter }
import ../session
import ../words/card_words { cover, fate_text }
import ../words/subjects { pilots_subject, twins_subject }

// A letter that's still traveling sorts after all those that have arrived.
const still_traveling = 1_000_000_000

data Line { letter: Mail, subject: Text, writer: Text, sent: Int, arrived: Int }

pub Line is fields.Fields

live lines = (twins_lines() + pilots_lines() + quay_lines()).sorted_by(line => line.sent)

fn twins_lines() -> List<Line> {
  letters = session.game.from_twin.letters
  List.filled_by(letters.size, id => {
    subject = if letters[id].open() is some(news) {
      twins_subject(news, :by_post(id), session.cast)
    } else {
      "Sealed"
    }

    line_for(:from_twin(id), letters[id], subject)
  })
}

fn pilots_lines() -> List<Line> {
  letters = session.game.from_pilot.letters
  readings = session.news.flat_map(news => news.readings)
  List.filled_by(letters.size, id => {
    verdict = readings.first_where(reading => reading.letter == id)?.verdict
    line_for(:from_pilot(id), letters[id], pilots_subject(session.game.copies[id], verdict))
  })
}

fn quay_lines() -> List<Line> {
  List.filled_by(session.quay_letters.size, id => {
    news = session.quay_letters[id]
    Line {
      letter: :by_hand(id),
      subject: twins_subject(news, :by_hand, session.cast),
      writer: writer_of(:by_hand(id)),
      sent: news.twin.day,
      arrived: news.twin.day,
    }
  })
}

fn line_for<T>(letter: Mail, posted: Letter<T>, subject: Str) -> Line {
  Line {
    letter,
    subject,
    writer: writer_of(letter),
    sent: posted.sent.day,
    arrived: posted.arrived?.day else still_traveling,
  }
}

fn writer_of(letter: Mail) -> Str {
  if letter is :from_pilot(_) { "You" } else { "Home" }
}

pub view Mailbag() {
  live columns = [
    data_table.column("subject", "Letter", sortable: false),
    data_table.column("writer", "From"),
    data_table.column("sent", "Sent"),
    data_table.column("arrived", "Arrived"),
    data_table.column("crossed", "Crossed letters of", sortable: false, has_data: false),
  ]
  live letters = data_table.table(@lines, line => "{line.letter}", @columns, default_sort: "sent")

  <div class="mailbag">
    <data_table.Table table={@letters} label="Every letter" empty="Nobody has written yet.">
      view cell(line, field) { <Cell line={line} field={field}/> }
    </data_table.Table>
    <data_table.Footer table={@letters}/>
  </div>
}

view Cell(line: Line, field: Str) {
  match field {
    "subject" => <Subject line={line}/>
    "writer" => "{line.writer}"
    "sent" => <span class="sent">"{year_of(line.sent)}"</span>
    "arrived" if line.arrived == still_traveling => <em class="arrived">"Still traveling"</em>
    "arrived" => <span class="arrived">"{year_of(line.arrived)}"</span>
    else => <Crossed line={line}/>
  }
}

view Subject(line: Line) {
  <span class="about">
    <button
      class="link subject {if line.letter is :from_pilot(_) { "pilot" } else { "twin" }}"
      on.click={session.reread(:letter(line.letter))}
    >
      {line.subject}
    </button>
    if line.letter is :by_hand(_) { <span class="by-hand badge">"Handed over"</span> }
    if line.letter is :from_pilot(id)
        and session.cards.first_where(it => it.letter == id) is some(sent) {
      <small class="enclosed">
        <span class="cover">"Card: {cover(sent.card, session.cast)}"</span>
        if fate_text(sent.fate, session.cast) is some(text) {
          <span class="card-fate">{text}</span>
        }
      </small>
    }
  </span>
}

view Crossed(line: Line) {
  if line.letter is :by_hand(_) { return }

  <span class="crossed">
    for crossing in session.crossings key (crossing.from_twin, crossing.from_pilot) {
      if not line.letter.is_in(crossing) { continue }
      (from_twin, from_pilot) = session.game.postmarks(crossing)
      other = if line.letter is :from_twin(_) { from_pilot } else { from_twin }
      <button class="link" on.click={session.reread(:pair(crossing))}>
        "{year_of(other.day)}"
      </button>
    }
  </span>
}

pub view Tally() {
  live delivered = session.game.from_twin.delivered_count()
    + session.game.from_pilot.delivered_count()
    + session.quay_letters.size
  live traveling =
    session.game.from_twin.traveling_count() + session.game.from_pilot.traveling_count()

  <p class="tally muted">
    "{@delivered.with_noun("letter")} delivered · {@traveling} still traveling"
  </p>
}
