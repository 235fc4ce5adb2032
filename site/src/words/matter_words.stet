// What each twin says about the matters that have to be settled.
import ../rules/matters { Choice, Matter }
import ./cast { Cast }

pub table topic(matter: Matter) -> Str {
  :workshop   => "The boatyard"
  :marriage   => "Marriage"
  :child      => "Children"
  :house      => "The old house"
  :sea_wall   => "Ambition"
  :operation  => "The family heart"
  :retirement => "Retirement"
  :quarrel    => "Pride"
  :moving_in  => "Old age"
}

pub fn label(choice: Choice) -> Str {
  match (choice.matter, choice.is_yes) {
    (:workshop, true) => "Open the boatyard"
    (:workshop, false) => "Keep the steady job"
    (:marriage, true) => "Get married"
    (:marriage, false) => "Stay single"
    (:child, true) => "Have a child"
    (:child, false) => "Don’t have children"
    (:house, true) => "Sell the old house"
    (:house, false) => "Keep the old house"
    (:sea_wall, true) => "Take the big job"
    (:sea_wall, false) => "Turn the big job down"
    (:operation, true) => "Have the operation"
    (:operation, false) => "Refuse the operation"
    (:retirement, true) => "Retire early"
    (:retirement, false) => "Keep working"
    (:quarrel, true) => "Apologize first"
    (:quarrel, false) => "Stand your ground"
    (:moving_in, true) => "Let someone look after you"
    (:moving_in, false) => "Keep your own front door"
  }
}

pub fn advice_text(choice: Choice, has_met_child: Bool) -> Text {
  "{label(choice)}. {reason(choice, has_met_child)}"
}

fn reason(choice: Choice, has_met_child: Bool) -> Text {
  match (choice.matter, choice.is_yes) {
    (:workshop, true) => "You’ve been drawing hulls in your margins since we were nine."
    (:workshop, false) => "One reckless twin is enough for any family."
    (:marriage, true) =>
      "If someone good is asking, say yes. I can tell you what an empty cabin sounds like."
    (:marriage, false) =>
      "You’ve been half of a pair since before you were born. Find out who you are alone."
    (:child, true) => {
      ending = if has_met_child {
        "I’ve seen for myself how well they turn out"
      } else {
        "I’d like to meet them"
      }

      "Somebody should inherit our ears, and {ending}."
    }
    (:child, false) => "You don’t owe anyone a next generation. Your own life is enough."
    (:house, true) => "When it comes to you, don’t keep a museum for my sake. I know it by heart."
    (:house, false) =>
      "I steer by the thought of that kitchen. Let there be one door that I still know."
    (:sea_wall, true) =>
      "If they offer you something enormous, take it. I did, and mostly I’m glad."
    (:sea_wall, false) => "I know what a great undertaking costs, and who ends up paying."
    (:operation, true) =>
      "If you turn out to have Dad’s heart, let them mend it. I want you there when I land."
    (:operation, false) =>
      "If you turn out to have Dad’s heart, don’t give your good years to hospitals."
    (:retirement, true) =>
      "Stop while your knees still work. Take it from someone who thinks about time a lot."
    (:retirement, false) => "You were unbearable by the second week of every summer vacation."
    (:quarrel, true) =>
      "Whoever it is, they’re close enough to hear you the same day. Don’t waste that."
    (:quarrel, false) => "You always gave in first when we were small. You’re allowed to be right."
    (:moving_in, true) => "When the stairs get long, take the spare room. It’s your turn."
    (:moving_in, false) => "Be old the way you want to be, with your own kettle."
  }
}

pub fn question(matter: Matter, cast: Cast, companion: Str) -> Text {
  match matter {
    :workshop => "The old boatyard is standing empty, and I can’t stop walking past it. The harbor office is safe, and it’s slowly boring me to death. Should I give it up and build boats?"
    :marriage => "I’ve met someone. {cast.partner} laughs like a gate, and has asked me to marry, in my own time. I’ve never decided anything this big without you. Should I?"
    :child => "I held a neighbor’s baby for an afternoon, and my arms felt wrong for a week afterward. Should I have a child? They could be older than you by the time you met."
    :house => "Mom died, in her sleep, with your launch photo by the bed. I hate how long you’ll have gone without knowing. The house is ours now, and the roof leaks. Should I sell it?"
    :sea_wall => "They’re planning a sea wall for the whole coast, and want me to run it when the digging starts. It would take every evening I have for years. Should I do it?"
    :operation => "Don’t panic. I fainted at the market, and it turns out that I have Dad’s heart valve. They can operate, but it’s costly and I’m frightened. It can wait, though not forever. Should I let them?"
    :retirement => "I was called “an institution” at work today. I’ve started doing sums about stopping. Should I retire while there’s some of me left over?"
    :quarrel => "{companion} said that I’ve spent my life looking up, and missed the people in front of me. I said something worse. We aren’t speaking. Should I be the one to apologize?"
    :moving_in => "I spent a night on the kitchen floor, unable to get up. {companion} heard about it and, in spite of everything, has offered me the spare room. Should I go?"
  }
}

pub fn decision(choice: Choice, cast: Cast, companion: Str) -> Text {
  match (choice.matter, choice.is_yes) {
    (:workshop, true) =>
      "I’ve left the harbor office and opened the boatyard. There’s sawdust in my bed."
    (:workshop, false) =>
      "I’ve let the boatyard go, and I’m staying at the harbor office. They’ve given me a window."
    (:marriage, true) =>
      "{cast.partner} and I got married. We kept a chair for you, and a cat sat in it."
    (:marriage, false) =>
      "I told {cast.partner} no. We were both very kind about it, which was awful."
    (:child, true) => "I’m going to have a child. I’ve painted the small room yellow, twice."
    (:child, false) =>
      "I won’t be having children. I was sad for a winter, and then I found I was all right."
    (:house, true) =>
      "I’ve sold the house. I kept the kitchen doorknob, and it’s yours when you want it."
    (:house, false) =>
      "I’m keeping the house, and have moved back in. Your room is still your room."
    (:sea_wall, true) =>
      "I’ve taken on the sea wall. Four thousand people report to me, and I eat standing up."
    (:sea_wall, false) =>
      "I turned down the sea wall. Someone else will get the statue, and I’ll get my suppers."
    (:operation, true) => "I’ve had the operation. I have a scar like a zipper, and I tick."
    (:operation, false) =>
      "I’ve told the surgeons no. I’ll go on with the heart I came with, for as long as it likes."
    (:retirement, true) =>
      "I’ve retired. They gave me a clock, which I thought was tactless, considering."
    (:retirement, false) => "I’m not retiring. They’ll have to carry me out with the furniture."
    (:quarrel, true) =>
      "I went to see {companion} with a cake and an apology. We ate the whole thing on the step."
    (:quarrel, false) =>
      "I’m not going to apologize to {companion}. We nod in the street, and that’s how it will be."
    (:moving_in, true) =>
      "I’ve moved in with {companion}. The house is noisy, and I sleep better for it."
    (:moving_in, false) =>
      "I’m staying behind my own front door. I wear an alarm around my neck like a cowbell."
  }
}
