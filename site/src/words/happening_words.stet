// How the twin tells of the things that just happen.
import ../rules/happenings { Happening }
import ../rules/past_homecomings { PastHomecomings }
import ./cast { Cast }
import ./silence { was_home_lately }

pub fn happening_text(happening: Happening, day: Int, cast: Cast, past: PastHomecomings) -> Text {
  match happening {
    :empty_room => "I finally cleared out your room. You left a library book, and I’ve decided to let the fine run."
    :telescope => "I’ve bought a telescope. I know that I can’t see you with it. I look anyway."
    :promotion =>
      "I’ve been promoted, and am now in charge of the tide tables. The tides haven’t noticed."
    :flooded_flat => "A spring storm came through my apartment at knee height. It took my savings and our school photos."
    :dog => "A dog followed me home from the fish dock. The name is {cast.dog}, and there was no discussion."
    :dog_dies if past.has_met_dog =>
      "{cast.dog} died, very old, in a patch of sun. I’m glad that the two of you met."
    :dog_dies => "{cast.dog} died, very old, in a patch of sun. It seems unfair that you never met."
    :pneumonia => "I had pneumonia, and lost most of a spring. They tell me that I kept asking what time it was where you are."
    :choir =>
      "I’ve joined a choir. You know our voice, so you know that they must have been desperate."
    :legacy => "Aunt Odile has left me her money, “as the one who stayed”. I feel rich and slightly insulted."
    :bank_fails =>
      "The Coastal Bank has failed, with my money in it. I’m learning a great deal about lentils."
    :gray_hair => "I’m going gray. It starts above the left ear, so now you know where to look."
    :swimming =>
      "I’ve taken to swimming in the sea every morning. It’s horrible, and I’ve never felt better."
    :school_visit =>
      "A school had me in to talk. We’re a homework problem now. Most of them got my age wrong."
    :forgot_voice if was_home_lately(day, past) => "It isn’t so long since you were here, but I lost the sound of you, and panicked. Then I said something aloud, and there it was."
    :forgot_voice => "I couldn’t remember your voice last week, and panicked. Then I said something aloud, and there it was."
    :broken_hip => "I slipped on the harbor steps and broke my hip. Watch out for those steps when you’re my age."
    :funerals =>
      "There were three funerals this winter. Hardly anyone is left who could never tell us apart."
    :pear_tree => "I’ve planted a pear tree. They take years to fruit, so think of it as yours."
    :dream =>
      "I dreamed that we were six, under the table, playing rockets. This time you let me drive."
    :first_boat =>
      "I’ve launched my first boat. She’s named after you, since she left as soon as she could."
    :full_order_book =>
      "The boatyard has a waiting list three years long. Apparently I’m a success."
    :harbor_master => "I’ve been made harbor master. There’s a hat."
    :anniversary => "{cast.partner} and I have had our twentieth anniversary. We spent it arguing happily about a shelf."
    :widowed => "{cast.partner} has died. I keep making two cups of tea. I’ve had practice at missing someone, and it doesn’t help."
    :long_walk =>
      "I walked the whole coast by myself, over five months. I turn out to be good company."
    :first_child => "{cast.child} has been born, furious and perfect, with our ears. I held the baby up to the window so that you could see."
    :second_child => "There’s a second one! This is {cast.second_child}. {cast.child} has asked whether we can send the baby to you."
    :child_asks if past.has_met_child => "{cast.child} tells everyone at school about having met you, and asked when you’re coming again. I said soon, by your clock."
    :child_asks => "{cast.child} asked whether you’re real, or more like the tooth fairy. I said that you’re real, but slower."
    :grandchild => "{cast.child} has had a baby. That makes me a grandparent, and you something that there isn’t a word for."
    :apprentice => "I’ve half adopted {cast.friend}, the child next door, who comes for help with sums and stays for supper."
    :lighthouse => "With the money from the house, I’ve bought the lighthouse keeper’s cottage. You can’t miss it."
    :doorframe => "I found our heights penciled on the pantry door, under the paint. We were level all the way up."
    :wall_holds => "The great storm came, and my wall held. Nine towns slept through it."
    :painting => "I spend my free evenings painting the harbor, badly. I’ve never been so content."
    :hill => "I climbed Beacon Hill without stopping, ticking all the way."
    :stairs =>
      "I have to rest halfway up the stairs these days. I’ve put a chair there, and a book."
    :bees => "I keep bees now. They go a long way off and then come back, and I find that restful."
  }
}
