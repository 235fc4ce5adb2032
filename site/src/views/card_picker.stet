// The part of the form in which the pilot chooses a card.
import ../rules/big_news { NewsKind, big_days }
import ../rules/calendar { year_of }
import ../rules/cards { Card }
import ../session { Draft }
import ../words/card_words { cover, fortune_name, inscription, news_title }

pub view CardPicker() {
  live on_desk = session.unread_letter.map(
    id => big_days(session.game.from_twin.letters[id].open()?.entries else [])
  ) else []
  live answerable = session.game.unanswered().sorted_by(it => (not @on_desk.has(it), -it.day))

  <div class="picker">
    if session.known_death is not none {
      <p class="muted">"A card would never be opened now."</p>
    }
    <section aria-label="Sealed cards">
      <h3>"Seal a card for later"</h3>
      <div class="options kinds">
        for kind in NewsKind.all {
          <Option card={:sealed(kind)} title={inscription(kind)} detail="for {fortune_name(kind)}"/>
        }
      </div>
      <Drawer/>
    </section>
    <section aria-label="Answers">
      <h3>"Or answer big news"</h3>
      if @answerable.is_empty() {
        <p class="muted">"There’s no big news waiting for an answer."</p>
      }
      <div class="options answers">
        for big_day in @answerable {
          <Option
            card={:answer(big_day.news)}
            title={news_title(big_day.news, session.cast)}
            detail="{year_of(big_day.day)}{if @on_desk.has(big_day) { " · in this letter" } else { "" }}"
          />
        }
      </div>
    </section>
  </div>
}

view Option(card: Card, title: Str, detail: Str) {
  live is_chosen = session.draft.card == card

  <button
    type="button"
    aria-pressed={@is_chosen}
    on.click={session.revise(Draft {
      ..session.draft,
      card: if @is_chosen { none } else { some(card) },
    })}
  >
    <span>{title}</span>
    " "
    <small>{detail}</small>
  </button>
}

view Drawer() {
  live last_heard = session.news.last()?.twin
  live kept = @last_heard?.drawer.map(it => it.card) else []
  live sent_since =
    session.cards.filter(it => it.fate == :unheard and it.card is :sealed(_)).map(it => it.card)

  <dl class="drawer-cards">
    <dt>"The drawer holds three. In {year_of(@last_heard?.day else 0)} it had"</dt>
    <dd class="kept">{listed(@kept)}</dd>
    if not @sent_since.is_empty() {
      <dt>"Sent since"</dt>
      <dd class="sent-since">{listed(@sent_since)}</dd>
    }
  </dl>
}

fn listed(cards: [Card]) -> Text {
  if cards.is_empty() { return "No cards" }
  cards.map(card => cover(card, session.cast)).join(" · ")
}
