// What goes into the pilot's letter besides what the pilot chose, which is mostly its picture.
part of game

// A letter that's written at a star has a picture of it.
pub fn Game.draft(self, advice: Choice?, own_words: Str, card: Card? = none) -> Note {
  // The living star's shows the life. That's news just if no letter has shown it, and the pilot
  // hasn't been home since finding it.
  spec found = @survey.visits.first_where(visit => visit.finding == :life)
  claim result.postcard?.star == @ship.port()
  claim if result.postcard is some(picture) {
    if found is some(visit) and visit.star == picture.star {
      was_shown = any note in @copies { note.postcard is some(it) and it.scene != :lifeless }
      was_told = @homecoming_news.last() is some(latest) and latest.twin.day >= visit.day
      picture.scene == if was_shown or was_told { Scene.known_life } else { Scene.discovery }
    } else {
      picture.scene == :lifeless
    }
  }

  postcard = @ship.port().map(star => Postcard { star, scene: @scene_at(star) })
  has_met_child = @twin.past_homecomings.has_met_child
  Note { advice, postcard, own_words, card, signed: @pilots_name, has_met_child }
}

fn Game.scene_at(self, star: Star) -> Scene {
  found = @survey.discovery() else return :lifeless
  if found.star != star { return :lifeless }
  is_known = @twin.past_homecomings.has_been_home_since(found.day)
    or @copies.any(note => note.postcard?.scene is some(:discovery | :known_life))
  if is_known { :known_life } else { :discovery }
}
