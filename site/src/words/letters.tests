import ../rules/life { Outcome }
import ../rules/matters { Matter, no }
import ../rules/pact { is_letter_day }
import ../rules/twin { Twin }

const people = Cast { ..Cast(0), twin: "Mara", partner: "Idris", child: "Lyra", friend: "Dov" }
const healthy = Twin(0).untold_news().twin

test "a letter tells a decision, and then the advice that came after it" {
  news = News {
    entries: [
      Entry {
        day: 3650,
        event: :settled(:marriage, Outcome { is_yes: true, influence: :unadvised }),
      },
    ],
    readings: [
      Reading {
        letter: 0,
        day: 4100,
        note: Note { advice: no(:marriage), own_words: "Run!" },
        verdict: :too_late(false),
      },
    ],
    twin: healthy,
  }

  expect twins_letter(news, :by_post(1), people).paragraphs.map(it => it.text) == [
    "Idris and I got married. We kept a chair for you, and a cat sat in it.",
    "A letter from you came in 2211. “Stay single,” you say. Oh, my dear. That was already settled, and I won’t reopen it. I keep going back to where you wrote, “Run!”",
  ]
}

test "the twin owns up to what the advice had to do with a decision" {
  (influence, ending) = each(
    (Influence.unadvised, "a cat sat in it."),
    (Influence.agreed, "you thought so too."),
    (Influence.decisive, "if it weren’t for your letter."),
    (Influence.overruled, "it isn’t what you told me. I did listen."),
  )
  entry = Entry { day: 3650, event: :settled(:marriage, Outcome { is_yes: true, influence }) }
  news = News { entries: [entry], readings: [], twin: healthy }
  expect twins_letter(news, :by_post(1), people).paragraphs[1].text.ends_with(ending)
}

test "the twin says what became of the advice" {
  (verdict, phrase) = each(
    (Verdict.welcomed, "makes a lot of sense"),
    (Verdict.doubted, "hard to square"),
    (Verdict.saved, "pinned it over the desk"),
    (Verdict.too_early, "I’ll have forgotten"),
    (Verdict.too_late(false), "already settled"),
    (Verdict.too_late(true), "already done"),
  )
  reading = Reading { letter: 0, day: 4100, note: Note { advice: no(:marriage) }, verdict }
  news = News { entries: [], readings: [reading], twin: healthy }
  expect twins_letter(news, :by_post(1), people).paragraphs[1].text.contains(phrase)
}

test "a twin who never hears back grows distant" {
  news = News {
    entries: [],
    readings: [],
    twin: Snapshot { ..healthy, closeness: 10, days_since_letter: 24 * 365 },
  }

  prose = twins_letter(news, :by_post(15), people)
  expect prose.greeting == "To the pilot,"
  expect prose.paragraphs[1].text.starts_with("It’s 24 years since")
}

test "the family tells of the twin's death, and doesn't answer for the twin" {
  news = News {
    entries: [Entry { day: 50 * 365, event: :died }],
    readings: [
      Reading { letter: 0, day: 51 * 365, note: Note { own_words: "Secret" }, verdict: :unread },
    ],
    twin: Snapshot { ..healthy, died_on: 50 * 365, children: 1 },
  }

  prose = twins_letter(news, :by_post(30), people)
  expect prose.signature == "Lyra"
  expect prose.paragraphs[0].text.contains("Mara died in 2250, aged 75")
  expect prose.paragraphs[1..].map(it => it.text)
    == ["A letter from you came in 2251, too late for Mara. We’ve left it sealed."]

  later = twins_letter(News { ..news, entries: [], readings: [] }, :by_post(31), people)
  expect later.paragraphs.map(it => it.text) == [memory(31, "Mara", healthy.past_homecomings)]
}

test "centuries on, the unread letters are with the archivist" {
  readings =
    [100, 200].map(year => Reading { letter: 0, day: year * 365, note: Note {}, verdict: :unread })
  news = News {
    entries: [],
    readings,
    twin: Snapshot { ..healthy, day: 300 * 365, died_on: 50 * 365 },
  }

  prose = twins_letter(news, :by_post(44), people)
  expect prose.signature == "The town archivist"
  expect prose.paragraphs[1].text.starts_with("2 letters from you have come since 2300")
}

test "the letter of 2242 doesn't tell of the launch again" {
  quiet = News { entries: [], readings: [], twin: healthy }
  expect twins_letter(quiet, :by_post(24), people) != twins_letter(quiet, :by_post(0), people)
}

test "nothing is told twice, in a long life or after a short one" {
  is_careful = each(true, false)
  for seed in 0..60 {
    var twin = Twin(seed), told = List<Text>(), number = 0
    while twin.life.day < last_letter_day {
      twin.pass_day()
      if not is_letter_day(twin.life.day) { continue }

      // With no other news, each letter has to be filled out.
      news = twin.tell_news()
      quiet = News { ..news, entries: [], readings: [] }
      text = twins_letter(quiet, :by_post(number), people).paragraphs[0].text
      expect not told.has(text)
      told.push(text)
      number += 1

      // A yes is good for the twin's health, except to the sea wall.
      for matter in Matter.all {
        twin.receive(0, Note {
          advice: Choice { matter, is_yes: is_careful != (matter == :sea_wall) },
        })
      }
    }
  }
}

test "whatever was decided, the twin takes only late advice that's against it as an argument" {
  for seed in 0..20 {
    var twin = Twin(seed)
    while twin.life.died_on is none {
      twin.pass_day()
      for entry in twin.tell_news().entries {
        :settled(matter, outcome) = entry.event else continue
        for is_yes in [true, false] {
          var advised = copy twin
          advised.receive(0, Note { advice: Choice { matter, is_yes } })
          words = twins_letter(advised.tell_news(), :by_hand, people).paragraphs[0].text
          expect words.contains("I won’t reopen it") == (is_yes != outcome.is_yes)
          expect words.contains("already done") == (is_yes == outcome.is_yes)
          expect advised.life == twin.life
        }
      }
    }
  }
}

fn greeting_from(twin: Snapshot) -> Text {
  twins_letter(News { entries: [], readings: [], twin }, :by_post(1), people).greeting
}

test "the twin greets the pilot as warmly by name as without one" {
  (coolest, warmest, nameless, named) = each(
    (0, 24, "To the pilot,", "To the pilot,"),
    (25, 54, "Dear twin,", "Sam,"),
    (55, 84, "Dear Slowpoke,", "Dear Sam,"),
    (85, 100, "My dearest Slowpoke,", "My dearest Sam,"),
  )
  twin = Snapshot { ..healthy, closeness: each(coolest, warmest) }
  expect greeting_from(twin) == nameless
  expect greeting_from(Snapshot { ..twin, pilots_name: "Sam" }) == named
}

test "the family greets the pilot by name, however far the twins had drifted" {
  twin = Snapshot { ..healthy, closeness: each(0, 100), died_on: 50 * 365 }
  expect greeting_from(twin) == "Dear pilot,"
  expect greeting_from(Snapshot { ..twin, pilots_name: "Sam" }) == "Dear Sam,"
}

test "the pilot signs with a name, if there is one" {
  expect pilots_letter(Note {}, people).signature == "Your slower twin"
  expect pilots_letter(Note { signed: "Sam" }, people).signature == "Sam, your slower twin"
}
