// Turns the contents of a letter into the words on its page.
import ../rules/big_news { big_news_in }
import ../rules/calendar { year_of, age_after }
import ../rules/life { Entry, Influence }
import ../rules/matters { Choice }
import ../rules/names { Name }
import ../rules/pact { last_letter_day }
import ../rules/twin { News, Note, Postcard, Reading, Snapshot, Verdict }
import ./card_words { enclosed_text, opening_text, put_away_text }
import ./cast { Cast }
import ./fillers { memory, small_talk }
import ./happening_words { happening_text }
import ./matter_words { advice_text, decision, label, question }
import ./silence { silence_text }

pub type Kind = story | question | decision | reply | enclosure
pub data Paragraph { kind: Kind = :story, text: Text }
pub data Prose { greeting: Text, paragraphs: List<Paragraph>, closing: Text, signature: Text }

pub fn pilots_letter(note: Note, cast: Cast) -> Prose {
  var texts = List<Text>()
  if note.postcard is some(postcard) { texts.push(postcard_text(postcard)) }
  texts.push(
    note.advice.map(advice => advice_text(advice, note.has_met_child))
      else "I have no advice today. I only wanted you to hear from me."
  )
  var paragraphs = texts.map(text => Paragraph { text })
  if note.card is some(card) {
    paragraphs.push(Paragraph { kind: :enclosure, text: enclosed_text(card, note.own_words, cast) })
  } else if not note.own_words.is_empty() {
    paragraphs.push(Paragraph { text: note.own_words })
  }

  Prose {
    greeting: "Dear {cast.twin},",
    paragraphs,
    closing: "From a long way off,",
    signature: note.signed.map(name => "{name}, your slower twin") else "Your slower twin",
  }
}

fn postcard_text(postcard: Postcard) -> Text {
  star = postcard.star.title
  match postcard.scene {
    :lifeless => "Here’s a picture of {star}, from my window."
    :discovery => "There’s life at {star}! Here’s a picture. I’m telling you before anyone."
    :known_life => "Here’s a picture of the life at {star}. The reefs still turn to follow my lamp."
  }
}

// A letter that's posted is filled out, in a way that depends on how many were posted before it.
// One that's handed over on the quay has only the news.
pub type Delivery = by_post(number: Int) | by_hand

pub fn twins_letter(news: News, delivery: Delivery, cast: Cast) -> Prose {
  if news.twin.died_on is some(day) { return survivors_letter(news, delivery, day, cast) }
  var paragraphs = twins_paragraphs(news, cast)
  if delivery is :by_post(number) {
    if paragraphs.size < 2 {
      paragraphs.insert(0, Paragraph { text: small_talk(number, news.twin.past_homecomings) })
    }

    if silence_text(news.twin, number) is some(text) { paragraphs.push(Paragraph { text }) }
  }

  (greeting, closing) = manners(news.twin.closeness, news.twin.pilots_name)
  Prose { greeting, paragraphs, closing, signature: cast.twin }
}

table manners(closeness: Int, name: Name?) -> (Text, Str) {
  0..=24  | _ => ("To the pilot,", "As promised,")
  25..=54 | _ => ("{name else "Dear twin"},", "Yours,")
  55..=84 | _ => ("Dear {name else "Slowpoke"},", "With love,")
  _       | _ => ("My dearest {name else "Slowpoke"},", "With all my love, at the speed of light,")
}

fn survivors_letter(news: News, delivery: Delivery, died_on: Int, cast: Cast) -> Prose {
  var paragraphs = List<Paragraph>()
  if news.entries.any(entry => entry.event == :died) {
    paragraphs.push(Paragraph {
      kind: :decision,
      text: "I’m so sorry. {cast.twin} died in {year_of(died_on)}, aged {age_after(died_on)}, in a chair by the window, with the curtains open. We’ll keep up the letters.",
    })

    if not news.twin.drawer.is_empty() {
      paragraphs.push(Paragraph { kind: :enclosure, text: left_sealed_text(news.twin.drawer.size) })
    }
  } else if delivery is :by_post(number) {
    paragraphs.push(Paragraph { text: memory(number, cast.twin, news.twin.past_homecomings) })
  }

  unread = news.readings.filter(reading => reading.verdict == :unread)
  if not unread.is_empty() {
    paragraphs.push(Paragraph { kind: :reply, text: unread_text(unread, cast.twin) })
  }

  unfinished = twins_paragraphs(news, cast)
  if not unfinished.is_empty() {
    paragraphs.push(Paragraph {
      text: "This was on the desk, unfinished: “{unfinished.map(it => it.text).join(" ")}”",
    })
  }

  Prose {
    greeting: "Dear {news.twin.pilots_name else "pilot"},",
    paragraphs,
    closing: "For {cast.twin},",
    signature: if news.twin.day > last_letter_day {
      "The town archivist"
    } else {
      cast.companion(news.twin.children)
    },
  }
}

table left_sealed_text(cards: Int) -> Str {
  1    => "One card of yours is still sealed, in the drawer. We’ll leave it that way."
  2    => "Two cards of yours are still sealed, in the drawer. We’ll leave them that way."
  else => "Three cards of yours are still sealed, in the drawer. We’ll leave them that way."
}

fn unread_text(unread: [Reading], twin: Str) -> Text {
  year = year_of(unread[0].day)
  if unread.size == 1 {
    return "A letter from you came in {year}, too late for {twin}. We’ve left it sealed."
  }

  "{unread.size} letters from you have come since {year}, too late for {twin}. We’ve left them sealed."
}

// Events and replies are told in the order that they happened, each with the card that it opened.
fn twins_paragraphs(news: News, cast: Cast) -> List<Paragraph> {
  var dated = List<(Int, Paragraph)>()
  for entry in news.entries {
    if tell(entry, cast, news.twin) is some(told) { dated.push((entry.day, told)) }

    big_news = big_news_in(entry.event) else continue
    for opening in news.openings.filter(it => it.occasion == :on_the_day(big_news)) {
      text = opening_text(opening, cast, news.twin.past_homecomings)
      dated.push((opening.day, Paragraph { kind: :enclosure, text }))
    }
  }

  for reading in news.readings.filter(it => it.verdict != :unread) {
    dated.push((reading.day, Paragraph { kind: :reply, text: reply(reading) }))
    if card_reply(reading, news, cast) is some(text) {
      dated.push((reading.day, Paragraph { kind: :enclosure, text }))
    }
  }

  dated.sorted_by(((day, _)) => day).map(((_, paragraph)) => paragraph)
}

fn tell(entry: Entry, cast: Cast, twin: Snapshot) -> Paragraph? {
  companion = cast.companion(twin.children)
  match entry.event {
    :asked(matter, closes) => Paragraph {
      kind: :question,
      text: "{question(matter, cast, companion)} I’ll wait for your answer until the start of {year_of(closes)}.",
    }
    :settled(matter, outcome) => Paragraph {
      kind: :decision,
      text: decision(Choice { matter, is_yes: outcome.is_yes }, cast, companion)
        + credit(outcome.influence),
    }
    :happened(happening) => Paragraph {
      text: happening_text(happening, entry.day, cast, twin.past_homecomings),
    }
    :died => none
  }
}

table credit(influence: Influence) -> Str {
  :unadvised => ""
  :agreed    => " It helped to know that you thought so too."
  :decisive  => " I’d have gone the other way, if it weren’t for your letter."
  :overruled => " I know that it isn’t what you told me. I did listen."
}

fn reply(reading: Reading) -> Text {
  var text = "A letter from you came in {year_of(reading.day)}."
  if reading.note.postcard is some(postcard) {
    star = postcard.star.title
    text += match postcard.scene {
      :lifeless => " I’ve pinned {star} up over the sink."
      :discovery =>
        " Life, at {star}! They rang every bell in town, and I told strangers that I’m your twin."
      :known_life =>
        " It’s good to see your reefs at {star} doing so well. I’ve pinned them up over the sink."
    }
  }

  if reading.note.advice is some(advice) { text += " “{label(advice)},” you say." }
  text += " {reaction(reading.verdict)}"
  if reading.note.card is none and not reading.note.own_words.is_empty() {
    text += " I keep going back to where you wrote, “{reading.note.own_words}”"
  }

  text
}

// What the twin did with a letter's card when it came.
fn card_reply(reading: Reading, news: News, cast: Cast) -> Text? {
  (openings, past) = (news.openings, news.twin.past_homecomings)
  match try reading.note.card {
    :sealed(kind) => {
      ousted = openings.first_where(it => it.occasion == :making_room(reading.letter))
      put_away_text(kind) + (ousted.map(it => " {opening_text(it, cast, past)}") else "")
    }
    :answer(_) => opening_text(
      try openings.first_where(it => it.enclosure.letter == reading.letter),
      cast,
      past,
    )
  }
}

table reaction(verdict: Verdict) -> Str {
  :welcomed            => "With things as they are here, that makes a lot of sense."
  :doubted             => "That’s hard to square with how things stand here now, but I’ll think about it."
  :saved               => "That hasn’t come up yet, but I’ve pinned it over the desk for when it does."
  :too_early           => "How old do you think I am? I’ll have forgotten that long before I need it."
  :too_late(true)      => "It’s already done, and just that way. You do know me."
  :too_late(false)     => "Oh, my dear. That was already settled, and I won’t reopen it."
  :greeting or :unread => "I read it standing in the hall, with my coat on."
}
