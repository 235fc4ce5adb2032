// What has become of the pilot's cards, as far as the pilot has heard.
import ./cards { Card, Opening }
import ./post { LetterId }
import ./twin { News, Note }

pub type Fate = unheard | in_drawer | opened(Opening) | left_in_drawer | came_after_death
pub data SentCard { key letter: LetterId, card: Card, fate: Fate }

// `copies` are the pilot's letters, and `heard` is the news, oldest first.
pub fn card_fates(copies: [Note], heard: [News]) -> List<SentCard> {
  var fates = Map<LetterId, Fate>()
  for news in heard {
    for reading in news.readings {
      if reading.verdict == :unread { fates[reading.letter] = :came_after_death }
    }

    for kept in news.twin.drawer {
      fates[kept.letter] = if news.twin.died_on is none { :in_drawer } else { :left_in_drawer }
    }

    for opening in news.openings { fates[opening.enclosure.letter] = :opened(opening) }
  }

  var sent = List<SentCard>()
  for letter, note in copies {
    card = note.card else continue
    sent.push(SentCard { letter, card, fate: fates.get(letter) else :unheard })
  }

  sent
}
