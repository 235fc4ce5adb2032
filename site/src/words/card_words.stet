// What's said about big news, and about the cards that are sent for it.
import ../rules/big_news { BigNews, NewsKind }
import ../rules/calendar { days_per_year, year_of }
import ../rules/card_fates { Fate }
import ../rules/cards { Card, Hindsight, Opening }
import ../rules/past_homecomings { PastHomecomings }
import ./cast { Cast }

// This is how it reads in the middle of a sentence.
pub fn news_name(news: BigNews, cast: Cast) -> Text {
  match news {
    :pneumonia => "the pneumonia"
    :heart => "the heart diagnosis"
    :broken_hip => "the broken hip"
    :mom_dies => "Mom’s death"
    :dog_dies => "{cast.dog}’s death"
    :widowed => "{cast.partner}’s death"
    :funerals => "the three funerals"
    :flood => "the flood"
    :bank_fails => "the bank’s failure"
    :wedding => "the wedding"
    :first_child => "{cast.child}’s birth"
    :second_child => "{cast.second_child}’s birth"
    :grandchild => "the grandchild’s birth"
    :first_boat => "the first boat"
    :harbor_master => "becoming harbor master"
  }
}

pub fn news_title(news: BigNews, cast: Cast) -> Text {
  name = news_name(news, cast)
  name[..1].upper_ascii() + name[1..]
}

pub table inscription(kind: NewsKind) -> Str {
  :illness    => "Open when you’re ill"
  :loss       => "Open when you’ve lost someone"
  :hard_times => "Open when times are hard"
  :joy        => "Open when there’s joy"
}

// How the pilot's letter introduces its card.
pub fn enclosed_text(card: Card, line: Str, cast: Cast) -> Text {
  cover = match card {
    :sealed(kind) => "I’m enclosing a sealed card, marked “{inscription(kind)}”."
    :answer(news) => "I’m enclosing a card about {news_name(news, cast)}."
  }

  if line.is_empty() { cover } else { "{cover} Inside, it says, “{line}”" }
}

pub fn put_away_text(kind: NewsKind) -> Text {
  aside = match kind {
    :illness => "I hope that it gets very dusty."
    :loss => "I didn’t like to look at it for long."
    :hard_times => "It’s suspiciously thick."
    :joy => "I’ll try to give it a reason."
  }

  "Your card marked “{inscription(kind)}” went into the drawer, still sealed. {aside}"
}

pub fn opening_text(opening: Opening, cast: Cast, past: PastHomecomings) -> Text {
  text = match opening.occasion {
    :on_the_day(news) =>
      "I opened the card marked “{inscription(news.kind)}”, {on_the_day(news, cast)}"
    :making_room(_) => "The drawer only holds three, so I opened the oldest early, the one marked “{cover(opening.enclosure.card, cast)}”. It isn’t the same without the occasion."
    :answered(late) => answer_text(late, opening.day, cast, past)
  }

  line = opening.enclosure.line
  if line.is_empty() { text } else { "{text} Inside, you’d written, “{line}”" }
}

// What's on the front of a card.
pub fn cover(card: Card, cast: Cast) -> Text {
  match card {
    :sealed(kind) => inscription(kind)
    :answer(news) => "About {news_name(news, cast)}"
  }
}

fn on_the_day(news: BigNews, cast: Cast) -> Text {
  match news {
    :pneumonia => "in bed, with the fever at its worst. I ate something that evening."
    :heart => "in the corridor outside the heart clinic. My hands had stopped shaking by the end."
    :broken_hip => "on the ward. The next morning I stood up, to spite the hip."
    :mom_dies => "on the night that Mom died. For a minute there were two of us in that kitchen."
    :dog_dies => "when I’d put {cast.dog}’s bowl away. The house was a little less quiet."
    :widowed => "on the first night without {cast.partner}. It got me as far as the morning."
    :funerals => "after the third funeral. It was good to hear from someone who’s still there."
    :flood => "standing in the flood, and found your pay in it. It bought a dry floor."
    :bank_fails =>
      "on the steps of the locked bank, and found your pay in it. It kept the lights on."
    :wedding =>
      "at the wedding, and stood it on your chair. It was the shortest speech, and the best."
    :first_child => "with one hand, since {cast.child} was in the other."
    :second_child => "on {cast.second_child}’s first night, and let {cast.child} keep the envelope."
    :grandchild => "beside the new baby’s crib, and couldn’t see it for a while."
    :first_boat => "on the slipway, as she touched the water."
    :harbor_master => "at the harbor master’s desk, wearing the hat."
  }
}

fn answer_text(late: Hindsight, day: Int, cast: Cast, past: PastHomecomings) -> Text {
  ago = if late.days_since < days_per_year {
    late.days_since.with_noun("day")
  } else {
    (late.days_since / days_per_year).with_noun("year")
  }

  text = "I opened your card about {news_name(late.news, cast)}, which was {ago} ago. {looking_back(late, day, ago, cast, past)}"
  if late.was_helped {
    "{text} You’d already been there on the day, with the card from the drawer."
  } else {
    text
  }
}

// A baby is as old as the news.
fn looking_back(late: Hindsight, day: Int, age: Str, cast: Cast, past: PastHomecomings) -> Text {
  is_infant = late.days_since < days_per_year
  aged = if is_infant { "{age} old" } else { "{late.days_since / days_per_year}" }
  match late.news {
    :pneumonia => "It’s never too late to be told to wrap up warm."
    :heart => "It’s still beating, and it went a little faster for your handwriting."
    :broken_hip => "I read it twice, holding on to the rail."
    :mom_dies if past.has_been_home_since(day - late.days_since) => "I’m glad that you’ve been home since, and we could miss her together. She was yours too, and I’m so sorry."
    :mom_dies => "I keep forgetting that it’s new to you. She was yours too, and I’m so sorry."
    :dog_dies if past.has_met_dog => "{cast.dog} did like you, and would have eaten the card."
    :dog_dies => "{cast.dog} would have liked you, and eaten the card."
    :widowed => "I still listen for that laugh. Thank you for writing the name."
    :funerals => "It’s a comfort that someone else remembers them."
    :flood => "Your pay was inside. I’ve put it on a high shelf."
    :bank_fails => "Your pay was inside. I won’t be taking it to a bank."
    :wedding if late.is_widowed =>
      "{cast.partner} has died since, but for a moment it was that morning again."
    :wedding => "{cast.partner} says that it’s the best excuse for lateness that we’ve had."
    :first_child => "{cast.child} is {aged} as I read it, and still has our ears."
    :second_child =>
      "{cast.second_child} is {aged} as I read it, and has never been sent anything from so far."
    :grandchild if past.has_met_grandchild =>
      "{cast.child}’s baby is {aged} as I read it, and can already boast of having met you."
    :grandchild => "{cast.child}’s baby is {aged} as I read it, and will hear all about you."
    :first_boat => "It’s good to have her blessed by the original."
    :harbor_master => "I got out the hat to read it."
  }
}

// Returns none until word of the card has come back.
pub fn fate_text(fate: Fate, cast: Cast) -> Text? {
  match fate {
    :unheard => none
    :in_drawer => "In the drawer"
    :left_in_drawer => "Left sealed in the drawer"
    :came_after_death => "Left sealed, as it came after the death"
    :opened(opening) => {
      year = year_of(opening.day)
      match opening.occasion {
        :on_the_day(news) =>
          "Opened for {news_name(news, cast)} in {year}, and {gain_text(opening, news.kind)}"
        :making_room(_) => "Opened early in {year} to make room, and added nothing"
        :answered(late) if late.was_helped =>
          "Opened in {year}, and added nothing, as a sealed card had been opened for it"
        :answered(late) => "Opened in {year}, and {gain_text(opening, late.news.kind)}"
      }
    }
  }
}

fn gain_text(opening: Opening, kind: NewsKind) -> Text {
  text = "added {opening.added.with_noun("point")} of {fortune_name(kind)}"
  if opening.added < opening.occasion.worth() { "{text}, which stops at 100" } else { text }
}

pub table fortune_name(kind: NewsKind) -> Str {
  :illness      => "health"
  :hard_times   => "money"
  :loss or :joy => "company"
}
