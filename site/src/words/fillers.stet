// What fills out a letter from home that has little news. The letters take these in turn.
import ../rules/past_homecomings { PastHomecomings }

// One that supposes that the pilot has never been back has other words for after a homecoming.
type Filler { text: Text, once_back: Text? }

fn Filler.new(text: Str, once_back: Text? = none) -> Filler { Filler { text, once_back } }

fn pick(fillers: [Filler], number: Int, past: PastHomecomings) -> Str {
  filler = fillers[number % fillers.size]
  if past.has_been_home() and filler.once_back is some(text) { text } else { filler.text }
}

pub fn small_talk(number: Int, past: PastHomecomings) -> Text { pick(remarks, number, past) }

pub fn memory(number: Int, twin: Str, past: PastHomecomings) -> Text {
  pick(memories, number, past).replace("TWIN", twin)
}

// There's one for each letter of the longest life.
const remarks: List<Filler> = [
  Filler(
    "I watched until you were a spark, and then until you were a thing that I was pretending to see. Then I couldn’t find the car."
  ),
  Filler("People keep calling me by your name, and then looking as if they’d dropped something."),
  Filler("I made a whole cake for our birthday, out of habit. Your half is in the freezer."),
  Filler("The ferry has been painted green, and nobody talks about anything else."),
  Filler("I still buy the licorice that only you like. I have a drawer of it."),
  Filler("I started to tell you something on the bus today. I’d got as far as turning my head."),
  Filler(
    "It’s rained for nineteen days. I expect you’d give a lot for some, so I’m trying to enjoy it."
  ),
  Filler("I threw out your half of the cake. I’m sorry. It had become geology."),
  Filler("There’s a new kind of music. You’re well out of it."),
  Filler(
    "The swifts are back. I’ve worked out that these are many generations on from the ones you saw.",
    once_back: "The swifts are back. I’ve worked out that these are many generations on from the ones that we watched as children.",
  ),
  Filler("I’ve finally read that library book of yours. You stopped just before it got good."),
  Filler(
    "They’ve pulled down our school. I took a brick, and now I don’t know what to do with it."
  ),
  Filler(
    "I caught sight of myself in a shop window, and thought, so that’s what you’re going to look like."
  ),
  Filler("I hold the newspaper farther away each year. Soon it’ll be out where you are."),
  Filler("Whales have come back to the bay. Everyone stood on the pier and said nothing."),
  Filler(
    "I’ve now been without you for about as long as I was with you. It doesn’t feel like half.",
    once_back: "I’ve now lived about as long since the launch as before it. It doesn’t feel like half, perhaps because you’ve been back.",
  ),
  Filler("We had snow, for the first time since we were twelve. I threw some at the sky for you."),
  Filler("I make a noise when I sit down now. I don’t know who taught me."),
  Filler("It was me who broke your model of Saturn. It seems safe to say so from this distance."),
  Filler(
    "It’s been an ordinary couple of years. I used to think that those were the gaps between things."
  ),
  Filler("The tomatoes did well. I realize that this is an expensive way to tell you."),
  Filler(
    "I was born eleven minutes after you, and you never let me forget it. Who’s the eldest now?"
  ),
  Filler(
    "Nobody uses doors the way we did. I won’t explain. You should have something to look forward to.",
    once_back: "Doors have changed since you were last home. I won’t explain. You should have something to look forward to.",
  ),
  Filler("I sat out late, and the sky was so clear that I said good night to it."),
  Filler("Someone offered me a seat on the ferry. I looked behind me to see who it was for."),
  Filler("I’ve paid the fine on your library book. They’re naming a shelf after us."),
  Filler("Your ship is on a stamp. I’ve explained to several people what a stamp is."),
  Filler("I found your old mittens, still on their string. I can’t think why they made me cry."),
  Filler("The ferry is blue again. The young people say that it will never catch on."),
  Filler(
    "I’ve started telling the same stories twice. You’re the only one who gets them just once."
  ),
  Filler("I wake at five now, for no reason. It’s a good hour for looking in your direction."),
  Filler(
    "The museum has a kitchen just like ours, behind a rope. They’ve put the spoons in the wrong drawer."
  ),
  Filler("I’ve shrunk by an inch. You’ll be the tall one, and I want it noted that you cheated."),
  Filler("They’ve stopped making your licorice. I believe that I was the whole market."),
  Filler("A seal has taken over the harbor steps. We keep much the same hours."),
  Filler("I’ve been putting names on the backs of photographs. With ours, I’ve had to guess."),
  Filler("The candles on our cake set off the alarm. Two firefighters stayed for a slice."),
  Filler(
    "The doctor asked whether long life runs in the family. I said that you’d be hard to beat."
  ),
  Filler("Forgive the handwriting. It has started to wander off, as some people do."),
  Filler(
    "I don’t get as far as the pier these days, but they’ve moved my chair so that I can see it."
  ),
]

// The family sends these once the twin is gone. There are enough to follow the shortest life.
// TWIN stands for the twin's name.
const memories: List<Filler> = [
  Filler(
    "We found a drawer full of licorice. Nobody here can stand it, and nobody will throw it out."
  ),
  Filler(
    "There’s a bench on the pier now, with TWIN’s name on it. It’s tilted back, to face the sky."
  ),
  Filler(
    "TWIN always set the kitchen clock a little slow, and said that it was to keep you company."
  ),
  Filler("We still make the cake on your birthday. We eat TWIN’s half, and freeze yours."),
  Filler("A stranger stopped us to tell of some kindness of TWIN’s that we’d never heard about."),
  Filler("We’ve found TWIN’s lists of things to tell you. One of them just says “herons”."),
  Filler("TWIN’s coat is still on its hook. There was a star chart in the pocket, worn soft."),
  Filler(
    "We tried to make TWIN’s soup from the recipe. Something was left out, we think on purpose."
  ),
  Filler("The ferry’s captain still slows down at the spot where TWIN used to wave."),
  Filler("TWIN kept a calendar of your time, as well as ours. We’ve been turning its pages."),
  Filler("A child asked which of you was in the launch photo. We had to look at the back."),
  Filler("TWIN’s tomatoes have seeded themselves along the wall. Nobody has the heart to weed."),
  Filler(
    "We’ve come across a box marked “For when you land”. We haven’t shaken it much.",
    once_back: "We’ve come across a box that TWIN left for you. It will keep until you’re next home, and we haven’t shaken it much.",
  ),
  Filler("One of us laughed just like TWIN at supper, and we all put down our forks."),
  Filler("The swifts came early this year. TWIN would have wanted you told."),
  Filler("There’s a glued-up model of Saturn on the top shelf. We’re told that you’ll understand."),
  Filler("We leave the porch light on, as TWIN did. We do know that you can’t see it."),
  Filler(
    "There’s little to tell, but TWIN made us promise that there’d always be a letter on its way."
  ),
]
