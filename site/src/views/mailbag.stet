// The table of every letter, delivered or still traveling.
import fields
import extra/data_table
import ../rules/calendar { year_of }
import ../rules/post { Letter, LetterId }
import ../session
import ../words/card_words { cover, fate_text }
import ../words/subjects { pilots_subject, twins_subject }

// A letter that's still traveling sorts after all those that have arrived.
const still_traveling = 1_000_000_000

// Each of these numbers its own letters.
table Source | writer: Str | tone: Literal {
  from_twin  | "Home"      | "twin"
  from_pilot | "You"       | "pilot"
  by_hand    | "Home"      | "twin"
}

data Line { id: LetterId, source: Source, subject: Text, writer: Text, sent: Int, arrived: Int }

pub Line is fields.Fields

live lines = (twins_lines() + pilots_lines() + quay_lines()).sorted_by(line => line.sent)

fn twins_lines() -> List<Line> {
  letters = session.game.from_twin.letters
  List.filled_by(letters.size, id => {
    subject = if letters[id].open() is some(news) {
      twins_subject(news, id, session.cast)
    } else {
      "Sealed"
    }

    line_for(letters[id], id, :from_twin, subject)
  })
}

fn pilots_lines() -> List<Line> {
  letters = session.game.from_pilot.letters
  readings = session.news.flat_map(news => news.readings)
  List.filled_by(letters.size, id => {
    verdict = readings.first_where(reading => reading.letter == id)?.verdict
    line_for(letters[id], id, :from_pilot, pilots_subject(session.game.copies[id], verdict))
  })
}

fn quay_lines() -> List<Line> {
  List.filled_by(session.quay_letters.size, id => {
    news = session.quay_letters[id]
    Line {
      id,
      source: :by_hand,
      subject: twins_subject(news, none, session.cast),
      writer: Source.by_hand.writer,
      sent: news.twin.day,
      arrived: news.twin.day,
    }
  })
}

fn line_for<T>(letter: Letter<T>, id: LetterId, source: Source, subject: Str) -> Line {
  Line {
    id,
    source,
    subject,
    writer: source.writer,
    sent: letter.sent.day,
    arrived: letter.arrived?.day else still_traveling,
  }
}

pub view Mailbag() {
  live columns = [
    data_table.column("subject", "Letter", sortable: false),
    data_table.column("writer", "From"),
    data_table.column("sent", "Sent"),
    data_table.column("arrived", "Arrived"),
    data_table.column("crossed", "Crossed letters of", sortable: false, has_data: false),
  ]
  live letters =
    data_table.table(@lines, line => "{line.source.name} {line.id}", @columns, default_sort: "sent")

  <div class="mailbag">
    <data_table.Table table={@letters} label="Every letter" empty="Nobody has written yet.">
      view cell(line, field) { <Cell line={line} field={field}/> }
    </data_table.Table>
    <data_table.Footer table={@letters}/>
  </div>
}

view Cell(line: Line, field: Str) {
  match field {
    "subject" => <Subject line={line}/>
    "writer" => "{line.writer}"
    "sent" => <span class="sent">"{year_of(line.sent)}"</span>
    "arrived" if line.arrived == still_traveling => <em class="arrived">"Still traveling"</em>
    "arrived" => <span class="arrived">"{year_of(line.arrived)}"</span>
    else => <Crossed line={line}/>
  }
}

view Subject(line: Line) {
  fn reread() {
    match line.source {
      :from_twin => session.reread(from_twin: line.id)
      :from_pilot => session.reread(from_pilot: line.id)
      :by_hand => session.reread(by_hand: line.id)
    }
  }

  <span class="about">
    <button class="link subject {line.source.tone}" on.click={reread()}>{line.subject}</button>
    if line.source == :by_hand { <span class="by-hand badge">"Handed over"</span> }
    if line.source == :from_pilot
        and session.cards.first_where(it => it.letter == line.id) is some(sent) {
      <small class="enclosed">
        <span class="cover">"Card: {cover(sent.card, session.cast)}"</span>
        if fate_text(sent.fate, session.cast) is some(text) {
          <span class="card-fate">{text}</span>
        }
      </small>
    }
  </span>
}

view Crossed(line: Line) {
  if line.source == :by_hand { return }

  is_from_twin = line.source == :from_twin

  <span class="crossed">
    for crossing in session.crossings key (crossing.from_twin, crossing.from_pilot) {
      if line.id != if is_from_twin { crossing.from_twin } else { crossing.from_pilot } { continue }
      (from_twin, from_pilot) = session.game.postmarks(crossing)
      other = if is_from_twin { from_pilot } else { from_twin }
      <button class="link" on.click={session.reread(crossing.from_twin, crossing.from_pilot)}>
        "{year_of(other.day)}"
      </button>
    }
  </span>
}

pub view Tally() {
  live delivered = session.game.from_twin.delivered_count()
    + session.game.from_pilot.delivered_count()
    + session.quay_letters.size
  live traveling =
    session.game.from_twin.traveling_count() + session.game.from_pilot.traveling_count()

  <p class="tally muted">
    "{@delivered.with_noun("letter")} delivered · {@traveling} still traveling"
  </p>
}
