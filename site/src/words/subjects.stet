// A few words that say what a letter is about.
import ../rules/big_news { big_days }
import ../rules/life { Event }
import ../rules/twin { News, Note, Verdict }
import ./card_words { news_title }
import ./cast { Cast }
import ./letters { Delivery, twins_letter }
import ./matter_words { label, topic }

pub fn twins_subject(news: News, delivery: Delivery, cast: Cast) -> Text {
  big_news = big_days(news.entries).map(it => news_title(it.news, cast))
  if news.entries.any(entry => entry.event == :died) {
    return (["Sad news"] + big_news).join(" · ")
  }

  if news.twin.died_on is not none and delivery is :by_post(_) { return "A memory" }
  headlines = big_news + news.entries.filter_map(entry => headline(entry.event))
  if not headlines.is_empty() { return headlines.join(" · ") }
  if not news.readings.is_empty() { return "A reply" }
  opening_words(twins_letter(news, delivery, cast).paragraphs[0].text)
}

fn opening_words(text: Str) -> Text {
  words = text.split(' ').list()
  words[..min(words.size, 6)].join(" ").cut('.').0.cut(',').0 + "…"
}

fn headline(event: Event) -> Text? {
  match event {
    :asked(matter, _) => "Asks about {topic(matter).lower_ascii()}"
    :settled(matter, _) => "Decides about {topic(matter).lower_ascii()}"
    else => none
  }
}

// The verdict is none until word of it has reached the pilot.
pub fn pilots_subject(note: Note, verdict: Verdict?) -> Text {
  subject = note.advice.map(advice => "“{label(advice)}”")
    else note.postcard.map(postcard => "A picture of {postcard.star.title}")
    else "A greeting"
  subject + (verdict.map(fate) else "")
}

table fate(verdict: Verdict) -> Text {
  :greeting    => ""
  :welcomed    => " · welcomed"
  :doubted     => " · doubted"
  :saved       => " · saved for later"
  :too_early   => " · too early"
  :too_late(_) => " · too late"
  :unread      => " · never read"
}
