// How the twin tells of the things that just happen.
import ../rules/calendar { days_per_year }
import ../rules/happenings { Happening }
import ../rules/past_homecomings { PastHomecomings }
import ./cast { Cast }
import ./letters { long_silence_years }

pub fn happening_text(happening: Happening, day: Int, cast: Cast, past: PastHomecomings) -> Text {
  was_home_lately = past.has_been_home_since(day - long_silence_years * days_per_year + 1)
  match happening {
    :empty_room => "I finally cleared out your room. You left a library book, and I’ve decided to let the fine run."
    :telescope => "I’ve bought a telescope. I know that I can’t see you with it. I look anyway."
    :promotion =>
      "I’ve been promoted, and am now in charge of the tide tables. The tides haven’t noticed."
    :flooded_flat => "A spring storm came through my apartment at knee height. It took my savings and our school photos."
    :dog => "A dog followed me home from the fish dock. The name is {cast.dog}, and there was no discussion."
    :dog_dies if past.has_met_dog =>
      "{cast.dog} died, very old, in a patch of sun. I’m glad that the two of you met."
    :dog_dies => "{cast.dog} died, very old, in a patch of sun. It seems unfair that you never met."
    :pneumonia => "I had pneumonia, and lost most of a spring. They tell me that I kept asking what time it was where you are."
    :choir =>
      "I’ve joined a choir. You know our voice, so you know that they must have been desperate."
    :legacy => "Aunt Odile has left me her money, “as the one who stayed”. I feel rich and slightly insulted."
    :bank_fails =>
      "The Coastal Bank has failed, with my money in it. I’m learning a great deal about lentils."
    :gray_hair => "I’m going gray. It starts above the left ear, so now you know where to look."
    :swimming =>
      "I’ve taken to swimming in the sea every morning. It’s horrible, and I’ve never felt better."
    :school_visit =>
      "A school had me in to talk. We’re a homework problem now. Most of them got my age wrong."
    :forgot_voice if was_home_lately => "It isn’t so long since you were here, but I lost the sound of you, and panicked. Then I said something aloud, and there it was."
    :forgot_voice => "I couldn’t remember your voice last week, and panicked. Then I said something aloud, and there it was."
    :broken_hip => "I slipped on the harbor steps and broke my hip. Watch out for those steps when you’re my age."
    :funerals =>
      "There were three funerals this winter. Hardly anyone is left who could never tell us apart."
    :pear_tree => "I’ve planted a pear tree. They take years to fruit, so think of it as yours."
    :dream =>
      "I dreamed that we were six, under the table, playing rockets. This time you let me drive."
    :first_boat =>
      "I’ve launched my first boat. She’s named after you, since she left as soon as she could."
    :full_order_book =>
      "The boatyard has a waiting list three years long. Apparently I’m a success."
    :harbor_master => "I’ve been made harbor master. There’s a hat."
    :anniversary => "{cast.partner} and I have had our twentieth anniversary. We spent it arguing happily about a shelf."
    :widowed => "{cast.partner} has died. I keep making two cups of tea. I’ve had practice at missing someone, and it doesn’t help."
    :long_walk =>
      "I walked the whole coast by myself, over five months. I turn out to be good company."
    :first_child => "{cast.child} has been born, furious and perfect, with our ears. I held the baby up to the window so that you could see."
    :second_child => "There’s a second one! This is {cast.second_child}. {cast.child} has asked whether we can send the baby to you."
    :child_asks if past.has_met_child => "{cast.child} tells everyone at school about having met you, and asked when you’re coming again. I said soon, by your clock."
    :child_asks => "{cast.child} asked whether you’re real, or more like the tooth fairy. I said that you’re real, but slower."
    :grandchild => "{cast.child} has had a baby. That makes me a grandparent, and you something that there isn’t a word for."
    :apprentice => "I’ve half adopted {cast.friend}, the child next door, who comes for help with sums and stays for supper."
    :lighthouse => "With the money from the house, I’ve bought the lighthouse keeper’s cottage. You can’t miss it."
    :doorframe => "I found our heights penciled on the pantry door, under the paint. We were level all the way up."
    :wall_holds => "The great storm came, and my wall held. Nine towns slept through it."
    :painting => "I spend my free evenings painting the harbor, badly. I’ve never been so content."
    :hill => "I climbed Beacon Hill without stopping, ticking all the way."
    :stairs =>
      "I have to rest halfway up the stairs these days. I’ve put a chair there, and a book."
    :bees => "I keep bees now. They go a long way off and then come back, and I find that restful."
  }
}

// This fills out a letter that has little news. Three of the remarks suppose that the pilot has
// never been back.
pub fn small_talk(number: Int, past: PastHomecomings) -> Text {
  match number % remarks.size {
    9 if past.has_been_home() => "The swifts are back. I’ve worked out that these are many generations on from the ones that we watched as children."
    15 if past.has_been_home() => "I’ve now lived about as long since the launch as before it. It doesn’t feel like half, perhaps because you’ve been back."
    22 if past.has_been_home() => "Doors have changed since you were last home. I won’t explain. You should have something to look forward to."
    at => remarks[at]
  }
}

// There's one for each letter of the longest life.
const remarks: List<Text> = [
  "I watched until you were a spark, and then until you were a thing that I was pretending to see. Then I couldn’t find the car.",
  "People keep calling me by your name, and then looking as if they’d dropped something.",
  "I made a whole cake for our birthday, out of habit. Your half is in the freezer.",
  "The ferry has been painted green, and nobody talks about anything else.",
  "I still buy the licorice that only you like. I have a drawer of it.",
  "I started to tell you something on the bus today. I’d got as far as turning my head.",
  "It’s rained for nineteen days. I expect you’d give a lot for some, so I’m trying to enjoy it.",
  "I threw out your half of the cake. I’m sorry. It had become geology.",
  "There’s a new kind of music. You’re well out of it.",
  "The swifts are back. I’ve worked out that these are many generations on from the ones you saw.",
  "I’ve finally read that library book of yours. You stopped just before it got good.",
  "They’ve pulled down our school. I took a brick, and now I don’t know what to do with it.",
  "I caught sight of myself in a shop window, and thought, so that’s what you’re going to look like.",
  "I hold the newspaper farther away each year. Soon it’ll be out where you are.",
  "Whales have come back to the bay. Everyone stood on the pier and said nothing.",
  "I’ve now been without you for about as long as I was with you. It doesn’t feel like half.",
  "We had snow, for the first time since we were twelve. I threw some at the sky for you.",
  "I make a noise when I sit down now. I don’t know who taught me.",
  "It was me who broke your model of Saturn. It seems safe to say so from this distance.",
  "It’s been an ordinary couple of years. I used to think that those were the gaps between things.",
  "The tomatoes did well. I realize that this is an expensive way to tell you.",
  "I was born eleven minutes after you, and you never let me forget it. Who’s the eldest now?",
  "Nobody uses doors the way we did. I won’t explain. You should have something to look forward to.",
  "I sat out late, and the sky was so clear that I said good night to it.",
  "Someone offered me a seat on the ferry. I looked behind me to see who it was for.",
  "I’ve paid the fine on your library book. They’re naming a shelf after us.",
  "Your ship is on a stamp. I’ve explained to several people what a stamp is.",
  "I found your old mittens, still on their string. I can’t think why they made me cry.",
  "The ferry is blue again. The young people say that it will never catch on.",
  "I’ve started telling the same stories twice. You’re the only one who gets them just once.",
  "I wake at five now, for no reason. It’s a good hour for looking in your direction.",
  "The museum has a kitchen just like ours, behind a rope. They’ve put the spoons in the wrong drawer.",
  "I’ve shrunk by an inch. You’ll be the tall one, and I want it noted that you cheated.",
  "They’ve stopped making your licorice. I believe that I was the whole market.",
  "A seal has taken over the harbor steps. We keep much the same hours.",
  "I’ve been putting names on the backs of photographs. With ours, I’ve had to guess.",
  "The candles on our cake set off the alarm. Two firefighters stayed for a slice.",
  "The doctor asked whether long life runs in the family. I said that you’d be hard to beat.",
  "Forgive the handwriting. It has started to wander off, as some people do.",
  "I don’t get as far as the pier these days, but they’ve moved my chair so that I can see it.",
]

// The family sends these once the twin is gone. There are enough to follow the shortest life.
pub fn memory(number: Int, twin: Str, past: PastHomecomings) -> Text {
  match number % 18 {
    0 =>
      "We found a drawer full of licorice. Nobody here can stand it, and nobody will throw it out."
    1 => "There’s a bench on the pier now, with {twin}’s name on it. It’s tilted back, to face the sky."
    2 =>
      "{twin} always set the kitchen clock a little slow, and said that it was to keep you company."
    3 => "We still make the cake on your birthday. We eat {twin}’s half, and freeze yours."
    4 => "A stranger stopped us to tell of some kindness of {twin}’s that we’d never heard about."
    5 => "We’ve found {twin}’s lists of things to tell you. One of them just says “herons”."
    6 => "{twin}’s coat is still on its hook. There was a star chart in the pocket, worn soft."
    7 =>
      "We tried to make {twin}’s soup from the recipe. Something was left out, we think on purpose."
    8 => "The ferry’s captain still slows down at the spot where {twin} used to wave."
    9 => "{twin} kept a calendar of your time, as well as ours. We’ve been turning its pages."
    10 => "A child asked which of you was in the launch photo. We had to look at the back."
    11 => "{twin}’s tomatoes have seeded themselves along the wall. Nobody has the heart to weed."
    12 if past.has_been_home() => "We’ve come across a box that {twin} left for you. It will keep until you’re next home, and we haven’t shaken it much."
    12 => "We’ve come across a box marked “For when you land”. We haven’t shaken it much."
    13 => "One of us laughed just like {twin} at supper, and we all put down our forks."
    14 => "The swifts came early this year. {twin} would have wanted you told."
    15 => "There’s a glued-up model of Saturn on the top shelf. We’re told that you’ll understand."
    16 => "We leave the porch light on, as {twin} did. We do know that you can’t see it."
    else => "There’s little to tell, but {twin} made us promise that there’d always be a letter on its way."
  }
}
