# Letters to a Faster Twin

This is a game about keeping in touch at the speed of light, which isn't very fast. You fly to the stars to look for life, while your twin stays on Earth and gets on with living. That twin is the "faster" one, who ages faster than you do. You write home with advice and cards, and have to think about who your twin will be by the time that a letter lands. When you come back, the page draws the two of you at your two ages, says what your letters changed, and charts every pair that crossed.

## Running it

The game is a web page, written in Stet, whose pages are experimental. It needs Node 22.15 or later, and has only been tried in Chromium.

    stet run --watch    # serves the page at http://127.0.0.1:8080
    stet test           # runs the tests
    stet prove          # proves the claims
    stet release        # writes the site to site/dist

## A first voyage

Each new game has a different twin, and these steps work with any of them.

1. The page offers Proxima at 80% of light speed, which takes 3.2 years aboard and 5.3 on Earth. Click "Fly to Proxima".
2. The ship stops for a letter, in which your twin asks whether to open a boatyard. Click "Write back", and the form says that your answer will take 84 days. Choose "Open the boatyard", and click "Send".
3. Click "Put it away" on that letter and on each that follows, until you're at Proxima. "Skip ahead" saves you the wait between them.
4. Click "Fly home", and put away the letters that meet you on the way.
5. You're home in 2210. You're 31, and your twin is 35. The reunion shows what your twin decided about the boatyard in 2209, and whether your letter agreed with that, decided it or lost the argument.

On a longer voyage, try waiting at a star, flying on to another, or turning back halfway.

## What is proved, and what is only tested

The proofs are about the game underneath the page, in site/src/rules. Above all, they show that nobody reacts to a letter before light could have carried it, that advice about a settled matter changes nothing, and that every letter is delivered once or is still traveling. They don't rule out a crash, since an overflow or a bad index is only checked as the game runs.

**Everything that you see is only tested:** the letters' words, the forms, the clocks, the map, the chart, the mailbag and the reunion. So are the generated lives, saving, and sharing a game between tabs.

The sections below give all the rules, by subject. A rule is proved only if it's marked so, and one in bold must always hold.

## Voyages

The stars are at their real distances from Earth, pressed into a plane, and the search for life gives you a reason to go far. The ship changes speed in no time, and a voyage is rounded up to whole days.

**Faster travel means fewer years aboard.**
- Proved: From anywhere to any star, the faster of two ships docks with less time on its clock, and no later. That clock runs at √(1 − v²/c²), rounded down to a millionth, and keeps Earth's time in port.
- Proved: The ship is where its course says, and never outruns light. A voyage that's flown to its end gets there on the day and at the age that were planned.
- Proved: A course is refused just if it goes nowhere, or you'd be over 85 on reaching a star, or over 90 on reaching home.

## Letters

Your twin writes on days that were agreed before the launch, and the family keeps to them after a death, until 2280. That's how the page can list the letters on their way without telling you anything faster than light. The family doesn't open your letters.

You can send one letter a day, and only from space, so advice can't be given in person. A letter may have a piece of advice, a card and a line of your own. "Write back" shows the letter that you're answering, and is cramped in a window under 330 pixels high.

**Nobody reacts to a letter before light could have carried it to them, and nothing on the page depends on news that hasn't reached you.**
- Proved: A letter can't be opened until it has arrived, which is on the first day that its light has reached its reader.
- Proved: Writing a letter does nothing to the twin. On a day when no letter reaches Earth, the twin's life goes on by itself, with whatever advice and cards have already come.
- Proved: Home writes on the agreed days, whatever has happened there. Your news of home has every letter that has arrived, in order, and nothing from a day whose light hasn't reached the ship.
- The compiler stops the page from reading a traveling letter, or looking at the twin while you're away.
- Only tested: The page shows nothing of the twin but your news, even after a death. That includes which matters are folded away, and the fates of your cards.

**Every letter is delivered once, or listed as still traveling. Each that you've been given, by post or by hand, is in the mailbag once, and can be reread for the rest of the game.**
- Proved: No letter is lost. One that has arrived has been handed to its reader exactly once, and one that hasn't has never been. Whenever you're home, all the mail is in, both ways.
- Proved: Steering, writing and the passing of time never change or remove a letter that you've been given.
- Only tested: The ship stops to put each letter on the desk, and the mailbag lists each one once, with the words that you first read.

**The discovery of life is announced at most once.** Any other letter from the living star still has its picture, and both twins treat the life as known.
- Proved: No game has two letters that announce it. A letter from the star where you found life announces it just if no letter has shown it yet, and you haven't been home since finding it.
- Only tested: The town rings its bells for that letter alone.

## Advice

Your twin has matters to settle, each with a yes or a no, and three fortunes, which are money, health and company. Closeness is how near your twin feels to you. It falls every year. Letters win it back, but a homecoming doesn't. Closeness and the fortunes stop at 100.

Advice that comes before its matter does is "pinned over the desk", unless it's 15 years early, when it's forgotten. The form folds away the matters that are that far off, except one that you've chosen. If you repeat advice, only the weightiest copy counts. That may be the second, since breaking a silence earns a better hearing.

**The twin weighs advice against life as it stands on arrival, and ignores advice about settled matters.**
- Proved: The twin reads just what was written, on the day that it arrives.
- Proved: Advice about an open matter leans a living twin its way, on that matter alone. Its weight comes from closeness, how early it is, and that day's fortunes. It never counts for more because you've drifted apart, it's earlier, or the fortunes are against it.
- Proved: A living twin settles each matter on its day, by instinct, fortunes and the advice that's been kept. On that day, stronger advice for a yes never turns a yes into a no. Neither a letter nor a passing day undoes a decision, and the journal that the letters are written from misreports no decision, nor your part in it.
- Proved: A living twin calls advice too late just if its matter is settled, and knows whether it agrees with what was chosen. Either way, it changes nothing in the twin's life, though a card that comes with it may.
- Proved: Every letter counts as keeping in touch, even if its advice is too late, and sending an extra one never lowers the total closeness that your letters win. On a day when no letter reaches Earth, closeness changes only by its yearly fall.
- Only tested: The fortunes pull each matter by a table. That table, the exact weights and the closeness that a letter wins have no proof.
- Only tested: Advice does nothing else before its decision, and late advice that agrees is told that it's already done. Letters that arrive together are read in order, and the journal leaves nothing out.

## Cards

Any letter may enclose one card, which counts even if the letter has no advice or its advice is too late. Your own line then goes inside the card, and the twin quotes it only once the card is opened. Cards are for big news, which is of four kinds.

| Kind | News | A card adds to |
|-|-|-|
| Illness | pneumonia, the heart diagnosis, the broken hip | health |
| Loss | the death of Mom, the dog or the partner, the three funerals | company |
| Hard times | the flood, the bank's failure | money |
| Joy | the wedding, each of the three births, the first boat, becoming harbor master | company |

A *sealed card* names a kind, and waits in the twin's drawer, through any homecomings, until news of that kind next happens. Cards that arrive together go in the order written. Those that are in the drawer at the twin's death stay sealed, and they're the only ones that the family counts.

An *answer* names one piece of big news, and is opened on arrival. The letter's advice is weighed first, so the answer's points don't sway its hearing. On a phone, you may have to scroll to the answers.

Points are added at once and work like any others, so they can tip a later decision or lengthen a life. A card's fate gives the points that it really added, which are fewer if the fortune reached 100. A sealed card that added none for that reason still counts as opened for its news.

**Every card is in exactly one state: traveling, in the drawer, opened once, or left sealed by the death. It does nothing before it's opened, and is never opened before it arrives.**
- Proved: A card that's traveling, or that came after the death, is neither in the drawer nor opened. Any other is in the drawer or has been opened, just once, with the line that you wrote. No card is opened before it arrives or once the twin has died, nor for news on the day that it arrives.
- Proved: The drawer holds at most three cards, and never an answer. When a fourth comes, the oldest is opened for nothing. Putting a card away changes no fortune, and looking in the drawer changes one only if a card is opened.
- Only tested: The big news and its kinds are as the table says, the twin looks in the drawer on each such day, and a waiting card has no other effect.

**No piece of news is helped by more than one card.**
- Proved: Only the first card that's opened for a piece of news earns any points, which go to the fortune for its kind, as far as that has room. The oldest sealed card of the right kind earns 8. An answer earns 4 if the news is under ten years old when it arrives, and otherwise 2.
- Proved: You can answer a piece of news just if you've been told it, by post or in person, and haven't answered it yet.
- Only tested: The twin ends up with just those points, and the ten years are counted from the right day. Forty whole games are compared with a plain model, in rules/card_fates.tests.

## Your name

You can give a name on launch day, and change or clear it at any time by clicking your portrait, which stops the ship, as writing does. Starting over keeps it.

A name has up to 20 characters, counted as you see them, so an accented letter or an emoji is one. Spaces at its ends are dropped. It's no name if it's empty, or if its first 20 characters are only spaces and what Unicode calls default ignorable, such as a zero-width space. Any other name keeps such characters, so a joined emoji stays whole.

Your name takes the place of "You" beside your portrait and in the reunion's drawing, and you sign your letters "Sam, your slower twin". Letters from home greet you by it.

| With no name | As Sam |
|-|-|
| My dearest Slowpoke | My dearest Sam |
| Dear Slowpoke | Dear Sam |
| Dear twin | Sam |
| To the pilot | To the pilot |
| Dear pilot, from the family | Dear Sam |

**A name changes no arrival, decision or age, and doesn't get home faster than light.** Home knows the one that you left with, so it may go on using a name that you've changed or cleared. A letter keeps the name that it was written with, whichever of you wrote it.
- Proved: Changing your name changes nothing else, not even a letter that's already written, and if you're away it does nothing to the twin. A letter has the same effect on the twin's life and closeness however it's signed.
- Proved: Your letter is signed with the name that you have as you write it. A living twin takes up that name on reading it, and the family doesn't.
- Proved: On a day when no letter reaches Earth, home learns a new name only if you're there. Whenever you're home, it has your name right.
- Only tested: On a day when a letter does arrive, home learns just the name that's signed on it and no newer one, and uses it at once. So the rule about light is only partly proved for names.
- Only tested: Whole games come out the same with names as without. A name keeps to 20 characters, and an invisible one is no name.

**Whatever name you type is shown as plain text, fits on a phone, and covers nobody else's.**
- Only tested: This holds on screens from 320 to 1,280 pixels wide. At the top, a long name takes a row of its own. In the drawing, it grows away from the twin's name, and then shrinks.

## Coming home

Each homecoming ends in a reunion on the quay. If your twin has died, it's with a memory, at the age that the twin reached. In the drawings, hair goes gray, and stands out from every skin at every age.

The reunion lists every card, unpaged. It puts a changed decision down to "your cards" if only they had altered the twin's life by then, and to "your earlier letters" if both cards and advice had.

If there's news that you haven't been told, a letter is handed over on the quay. The mailbag lists it as sent and arrived that day, and the tally counts it. It crosses nothing, and isn't on the map or the chart. Like any letter of that day, it was written before you landed, so it knows nothing of this homecoming or of a name that you bring with you.
- Proved: A homecoming brings at most one such letter.
- Only tested: It has all the news that you hadn't been told.

**A partner who outlives the twin is at the grave, or is spoken of.** Relatives who'd be 96 or more are left out, and for such a partner the reunion says why.
- Proved: A partner comes first among the family, at the age that the twin is or would have been, if that's under 96. A partner is counted as having died since just if they outlived the twin and aren't there.
- Only tested: A partner who outlives the twin stands nearest the headstone. Whether the twin has a partner agrees with the wedding and any death in the letters.

**No letter or reunion denies a homecoming that came before it, and nothing that happens later changes a letter's words.**

A silence is counted from your last letter's arrival or your last day at home, whichever is later, and one of under six years isn't mentioned. A distant twin's reunion begins "After so much silence" only if the trip took six years or more. Whoever was drawn at a reunion has met you, and these passages have other words once a homecoming has made them untrue.

| Once | These change |
|-|-|
| The dog has met you | the news of the dog's death, and the reply to your card about it |
| A child has | the child's question about you, and your own advice to have a child |
| The grandchild has | the reply to your card about the birth |
| You've been home since Mom died | the reply to your card about her |
| You've been home in the last six years | the twin's forgetting your voice |
| You've been home at all | the swifts, half a life without you, the doors, and the family's box "For when you land" |

- Proved: A letter from home is written knowing the day of the last homecoming before it. Only a homecoming changes who has met you.
- Only tested: Drawn games of many trips check who has met you, how long a silence has been, each passage in the table, and that a letter's words never change. That there are no other such passages rests on reading them all.

## The map and the chart

On the map, envelopes step sideways to keep off the ship and the labels, and a label moves if the ship is in its place.

**The chart has every crossing.**
- Proved: Two letters are listed as crossing just if each was written before the other arrived, and they've passed each other. Each pair is listed once, by the time that either letter arrives, so at home the list is complete.
- Only tested: The chart draws that list, with a dot where each pair met.

**A click on the middle of a dot opens the two letters that cross there, unless another dot shares that spot.** Where two are equally near, either may open, but the mailbag opens every pair under "Crossed letters of".
- Only tested: Among dots, a click or a tap opens the one whose middle is nearest, and that's the one that lights up under the pointer. Away from them, the nearest line in reach opens its letter. The tests use a mouse and touch, zoomed in and out.

## Saving

The game is saved in your browser as a list of your steps, and is checked as it's loaded, by playing it again. A reload in flight goes back to the last stop.

A save that stops fitting the rules is cut back to the last point that did. The page says so, and keeps the whole of it under the key `logbook.original`. Each change of name is a step, so such a game has the name that it had then. A save that can't be read at all opens as a new game, with no notice.

Tabs share one game, and one unsent letter, which is kept with its card until it's sent or you start over. If the game is cut back to before the news that the card answers, the form leaves the card out. A tab that has missed another's play catches up when it would have saved, and drops what it was doing.

**A game that was saved on 8 January 2027 or later loads whole, with the same arrivals, decisions and ages.** No old versions of the rules are kept, so no change to them may alter those, though wording and drawing may improve. An earlier save is played by the same rules, as far as it fits them.
- Only tested: The 101 games in rules/logbook.tests still come out as they did on that day.

## The code

The code is in site/src. Begin at rules/game.stet.

- rules/ has the game and its claims, with no vars or views. The parts of game.stet are in rules/game/, and the proofs about geometry are in rules/proofs/.
- words/ has the prose.
- session/ has the game in play, its saving, its clock and its dialogs.
- views/ draws it all.
- helpers/ has the steps and the saved games that the tests share.

The page uses Stet's look, icons, dialog, tabs, data_table and zoomable. It leaves out tooltips, since a letter is too long for one, so clicking the chart opens a dialog. Your portrait opens a dialog too, and not a popover, so that a name is plainly saved or canceled.
