// A letter, laid out on paper.
import ../rules/calendar { age_after, year_of }
import ../rules/post { LetterId }
import ../rules/twin { News, Snapshot }
import ../session
import ../words/letters { Prose, twins_letter }
import ../words/units { time_span }
import ./face { Mood, Portrait }

// The children go in the corner, where a stamp would.
pub view Paper(prose: Prose, postmark: Str, children: view() = view() {}, ...article) {
  <article class="paper" ...>
    children()
    <p class="postmark">{postmark}</p>
    <p class="greeting">{prose.greeting}</p>
    for i, paragraph in prose.paragraphs key i {
      <p class="paragraph {paragraph.kind.name}">{paragraph.text}</p>
    }
    <p>{prose.closing} <span class="signature">{prose.signature}</span></p>
  </article>
}

pub view TwinsLetter(id: LetterId) {
  letter = session.game.from_twin.letters.get(id) else return

  if letter.arrived is none {
    <p class="paper twin">
      "This letter left Earth in {year_of(letter.sent.day)}, and is still traveling."
    </p>
  }

  news = letter.open() else return
  arrival = letter.arrived else return
  age = age_after(letter.sent.day)

  <Paper
    class="twin"
    prose={twins_letter(news, :by_post(id), session.cast)}
    postmark="Sent in {year_of(letter.sent.day)} · {time_span(arrival.day - letter.sent.day)} on the way"
  >
    if news.twin.died_on is none {
      <figure class="photo">
        <Portrait
          looks={session.cast.looks}
          age={age}
          mood={mood_of(news.twin)}
          label="A photograph"
        />
        <figcaption>"Me at {age}"</figcaption>
      </figure>
    }
  </Paper>
}

pub view QuayLetter(news: News) {
  <Paper
    class="twin"
    prose={twins_letter(news, :by_hand, session.cast)}
    postmark="Never sent · handed to you on the quay"
  />
}

fn mood_of(twin: Snapshot) -> Mood {
  if twin.fortunes.health < 40 or twin.fortunes.company < 30 { return :grave }
  if twin.closeness >= 85 { :joyful } else { :calm }
}
