# Reviews

## 8 January 2027, at f1021db

### Bugs

Both are in the words of letters that are written after a homecoming. Neither changes an arrival, a decision or an age. Both were seen in Chromium, in this game: with seed 1, fly to Barnard's Star and back at 80%, click "Set out again", and fly to Proxima and back at 80%. Write nothing.

**1. The twin counts a silence as if you had never come home.**
- Input: the game above. At the reunion of 2214, Wren takes your hand and talks with you.
- Right answer: the letter of 2218 doesn't speak of a silence of more than 4 years, nor that of 2224 of more than 10, unless it says that it means letters. Wren last heard from you in person in 2214.
- What it did: the letter of 2218 says, "I've heard nothing from you for 18 years. I know that it's only physics." That of 2224 says, "It's 24 years since I heard from you." After a first trip at 60%, which is home in 2219, the letter of 2224 still says 24 years.

**2. The twin says that you never met the dog, after you have.**
- Input: the game above. The drawing of the reunion of 2214 has the dog on the quay beside you.
- Right answer: the letter about the dog's death says that you never met only if you weren't home while the dog was there.
- What it did: the letter of 2222 says, "Lorentz died, very old, in a patch of sun. It seems unfair that you never met." It says the same after the trip at 60%, whose reunion also has the dog.

### For the owner to decide

- **A save that can't be read is replaced without a word.** I cut five characters off a saved game, and separately gave one voyage an unknown star. Each time the page opened on launch day with a new twin, and no notice. The old text is kept under `logbook.unread` at the next save, but the player isn't told. A save that only breaks the rules does get a notice, and keeps its start. I found no way to damage a save by playing. Should the page say so here too?
- **A cleared name can follow you for the rest of a voyage.** As Sam, with seed 1, go to Chara and back at 90%, clear the name at the first letter, and write nothing. Home still writes "Dear Sam" in 2260. README.md and the dialog both say that it will, but the ticket says that a name can be cleared "whenever I like". Someone who wants to be rid of a name can't get it out of the letters without starting over. Is that wanted?
- **A homecoming wins no closeness.** In the game above, the letter of 2220 begins "To the pilot," six years after the reunion, just as it does if you've never been back. README.md doesn't say that a visit counts for nothing. Changing it would alter the decisions in saved games.

### What I tried, and found sound

- Eight random games of 90 steps in Chromium, with advice, cards, new names, changes of course and reloads. Each reloaded the same, each letter from home kept its words, and each of the pilot's arrived on the day that I worked out from the distance.
- Names in Hebrew and Japanese, with joined emoji, quotes, wide spaces or a right-to-left override, the twin's own name, and typing at the start of a full field. A name of only a zero-width space is taken, and shows as ", 25".
- Renaming in one tab while writing in another, a double click on "Send", full storage, and starting over from the mailbag's second page.
- A trip of two days, a game of 1,321 years, and one of 500 letters with 7,871 crossings.

I didn't try an on-screen keyboard, an input method, or any other browser.

### What's called proved

Two slips that I planted in a copy passed every proof, and an existing test caught each. README.md now lists both jobs as only tested.
- On a day when any letter reaches Earth, home learns the name that the pilot has by then, and not the one that it was signed with. That outruns light.
- Every answer card gives the twin 20 more points of health.

## 8 January 2027, a second review, at 63da59d

This one looked where the first didn't. Its two bugs are still there.

### Bugs

All three were seen in Chromium, with seed 1. None changes an arrival, a decision or an age.

**1. Clicking the middle of a dot on the chart can open another pair of letters.**
- Input: fly to Barnard's Star and back at 80%, and send a reply to every letter on the day that it comes. At the reunion, in a window 1,280 wide, find the five dots on the line of Wren's letter of 2210, and click the middle of the lowest.
- Right answer: Wren's letter of 2210 and your fourth, of 2207, whose lines cross there. The page says, "Click a dot to read the pair."
- What it did: it opened Wren's letter of 2210 and your fifth, of 2208. That happened for 9 of the 32 dots, and for 72 of 101 on the same trip to Tau Ceti. Just as many are wrong at full zoom, where each dot is some 50 pixels wide or more, and the Barnard's Star game has nine on a phone too.

**2. The town hears of the discovery of life afresh with every letter from that star.**
- Input: fly to Tau Ceti at 99.9%, which has life. Three times, click "Wait for a letter" and send a reply. Fly home at 99.9%.
- Right answer: the discovery is news once. Wren knows of it from the first letter, in 2223, and the spec has the twin take a letter as life stands on its arrival.
- What it did: the letter of 2224 says, "Life, at Tau Ceti! They rang every bell in town, and I told strangers that I'm your twin." The letter on the quay then says the same twice more, word for word. Each of your own three says, "I'm telling you before anyone."

**3. Two more passages forget that you've been home.** They're like the first review's bugs, but are other sentences, and one is in the reunion itself.
- Input: fly to Tau Ceti and back at 80%, and write nothing. Set out again for Proxima, pause within the first few months, and fly home.
- Right answer: the second reunion doesn't speak of a long silence, since you talked at the first, less than a year before.
- What it did: "After so much silence, Wren offers a handshake, and then can't seem to let go. 'Back already? I'd only just got used to the quiet.'"
- Input: play the first review's game, and answer the letter of 2222 with the card for "Lorentz's death".
- Right answer: the reply doesn't suppose that you never met the dog, who stood beside you in 2214.
- What it did: the letter on the quay says, "Lorentz would have liked you, and eaten the card."

### For the owner to decide

- **"Write back" is barely usable in a very short window.** At 667 by 280, about the size of a small phone on its side, the letter and the buttons stay put, and the whole form scrolls through a slit that's lower than one field. At 320 by 256, the middle of "A line of your own" is covered while it has the focus. At 330 high and above, the controls that I measured could be scrolled fully into view. Should the letter scroll away on such a screen?

### What I tried, and found sound

- Fourteen random games with new twins, advice, cards, waiting and changes of course. In each, the pilot's age and the number of crossings agreed with my own arithmetic, the planner's list agreed with its button, and the reunion read the same after a reload.
- A game of 1,372 years with crossings from its first voyage, which reloads in under a second, and one with eight homecomings, three of them after the death.
- Simulated Japanese and Chinese input methods in the name, also across its limit, and Japanese in a line of your own.
- A voyage by the keyboard alone, choosing a star and opening a dot by touch, and paging the mailbag in flight.
- Storage that the browser blocks, where the game plays on and says that it can't save. Going Back to a page that the browser had kept, after another tab had played on.

I didn't try a real phone, a screen reader or another browser, and didn't check what README.md calls proved, which this review's issue left out.
