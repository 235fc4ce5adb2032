// What the pilot has heard from home, by post and in person.
part of game

// What the pilot has been told, oldest first.
pub fn Game.news(self) -> List<News> {
  // The pilot has no news of any day whose light hasn't reached the ship.
  claim every news in result { in_light_cone(origin(news), @ship.now) }

  // Nothing that has reached the pilot is left out.
  claim every letter in @from_twin.letters { letter.arrived is none or result.has(letter.says()) }
  claim every news in @homecoming_news { result.has(news) }

  // Nothing else is in it.
  claim every news in result { @has_been_handed(news) }

  // Nothing is listed twice, and the last of it is the latest.
  claim result.size
    == @from_twin.letters.count(letter => letter.arrived is not none) + @homecoming_news.size
  claim every i in 1..result.size { result[i - 1].twin.day <= result[i].twin.day }

  by_post = @from_twin.letters.filter_map(letter => copy letter.open())
  (by_post + @homecoming_news).sorted_by(news => news.twin.day)
}

spec fn Game.has_been_handed(self, news: News) -> Bool {
  @homecoming_news.has(news)
    or any letter in @from_twin.letters { letter.arrived is not none and letter.says() == news }
}

// A homecoming brings a letter by hand if anything has happened since the last one was posted.
pub fn Game.quay_letters(self) -> List<News> {
  // Each homecoming that had news has just one letter, with that news, and there are no others.
  claim every news in result { @homecoming_news.has(news) }
  claim every news in @homecoming_news {
    result.count(it => it.twin.day == news.twin.day)
      == if news.entries.size + news.readings.size > 0 { 1 } else { 0 }
  }

  @homecoming_news.filter(news => not news.is_empty())
}

spec fn origin(news: News) -> Mark { Mark { day: news.twin.day, place: earth } }

spec fn are_on_separate_days(reports: [News]) -> Bool {
  every news in reports { reports.count(it => it.twin.day == news.twin.day) == 1 }
}
