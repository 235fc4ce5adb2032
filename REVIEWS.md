# Reviews

## 8 January 2027, at f1021db

### Bugs

Both are in the words of letters that are written after a homecoming. Neither changes an arrival, a decision or an age. Both were seen in Chromium, in this game: with seed 1, fly to Barnard's Star and back at 80%, click "Set out again", and fly to Proxima and back at 80%. Write nothing.

**1. The twin counts a silence as if you had never come home.**
- Input: the game above. At the reunion of 2214, Wren takes your hand and talks with you.
- Right answer: the letter of 2218 doesn't speak of a silence of more than 4 years, nor that of 2224 of more than 10, unless it says that it means letters. Wren last heard from you in person in 2214.
- What it did: the letter of 2218 says, "I've heard nothing from you for 18 years. I know that it's only physics." That of 2224 says, "It's 24 years since I heard from you." After a first trip at 60%, which is home in 2219, the letter of 2224 still says 24 years.

**2. The twin says that you never met the dog, after you have.**
- Input: the game above. The drawing of the reunion of 2214 has the dog on the quay beside you.
- Right answer: the letter about the dog's death says that you never met only if you weren't home while the dog was there.
- What it did: the letter of 2222 says, "Lorentz died, very old, in a patch of sun. It seems unfair that you never met." It says the same after the trip at 60%, whose reunion also has the dog.

### For the owner to decide

- **A save that can't be read is replaced without a word.** I cut five characters off a saved game, and separately gave one voyage an unknown star. Each time the page opened on launch day with a new twin, and no notice. The old text is kept under `logbook.unread` at the next save, but the player isn't told. A save that only breaks the rules does get a notice, and keeps its start. I found no way to damage a save by playing. Should the page say so here too?
- **A cleared name can follow you for the rest of a voyage.** As Sam, with seed 1, go to Chara and back at 90%, clear the name at the first letter, and write nothing. Home still writes "Dear Sam" in 2260. README.md and the dialog both say that it will, but the ticket says that a name can be cleared "whenever I like". Someone who wants to be rid of a name can't get it out of the letters without starting over. Is that wanted?
- **A homecoming wins no closeness.** In the game above, the letter of 2220 begins "To the pilot," six years after the reunion, just as it does if you've never been back. README.md doesn't say that a visit counts for nothing. Changing it would alter the decisions in saved games.

### What I tried, and found sound

- Eight random games of 90 steps in Chromium, with advice, cards, new names, changes of course and reloads. Each reloaded the same, each letter from home kept its words, and each of the pilot's arrived on the day that I worked out from the distance.
- Names in Hebrew and Japanese, with joined emoji, quotes, wide spaces or a right-to-left override, the twin's own name, and typing at the start of a full field. A name of only a zero-width space is taken, and shows as ", 25".
- Renaming in one tab while writing in another, a double click on "Send", full storage, and starting over from the mailbag's second page.
- A trip of two days, a game of 1,321 years, and one of 500 letters with 7,871 crossings.

I didn't try an on-screen keyboard, an input method, or any other browser.

### What's called proved

Two slips that I planted in a copy passed every proof, and an existing test caught each. README.md now lists both jobs as only tested.
- On a day when any letter reaches Earth, home learns the name that the pilot has by then, and not the one that it was signed with. That outruns light.
- Every answer card gives the twin 20 more points of health.
