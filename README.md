# Letters to a Faster Twin

You fly to the stars to look for life, and your twin stays on Earth and gets on with living. The two of you keep in touch at the speed of light, which isn't very fast.

Pick a star and a speed, and fly. The ship stops for each letter that catches up with it. Write back with a piece of advice, a card and a line of your own, and think about how old your twin will be when it lands. You can wait at a star, fly on, or turn back halfway. When you come home, the page draws the two of you at your two ages, says what your letters changed, and charts every pair that crossed. The game is saved in your browser.

It's written in Stet, whose pages are experimental, and it has only been tried in Chromium. It needs Node 22.15 or later.

    stet run --watch    # serves the page
    stet test           # runs the tests
    stet prove          # proves the claims
    stet release        # writes the site to site/dist

## Cards

Any letter may enclose one card, with or without advice. Your own line then goes inside the card, and the twin quotes it only once the card is opened. The card counts even if the advice is too late. Cards are for big news, which is of four kinds.

| Kind | News | A card adds to |
|-|-|-|
| Illness | pneumonia, the heart diagnosis, the broken hip | health |
| Loss | the death of Mom, the dog or the partner, the three funerals | company |
| Hard times | the flood, the bank's failure | money |
| Joy | the wedding, each of the three births, the first boat, becoming harbor master | company |

**A sealed card** names a kind, and goes into the twin's drawer. When news of that kind next happens, the twin opens the oldest such card, and it adds 8 points at once. One that arrives on the day itself has missed that news. The drawer holds three, so when a fourth arrives the oldest is opened for nothing. Cards that arrive together go in the order written. They wait through homecomings, and any that are left at the twin's death stay sealed.

**An answer** names one piece of big news that you've been told and haven't answered, and is opened on arrival. It adds 4 points if the news is under ten years old that day, and otherwise 2. It adds nothing if a sealed card was opened for that news.

Fortunes stop at 100. The points work like any others, so they can tip a later decision or lengthen a life. A card that arrives after the death is never opened.

## Your name

You can give a name on launch day, and change or clear it at any time by clicking your portrait. It has up to 20 characters, counted as you see them, so an accented letter or an emoji is one. Spaces at its ends are dropped. One that's empty, or whose first 20 characters are only spaces and what Unicode calls default ignorable, such as a zero-width space, is no name. Any other keeps such characters, so a joined emoji stays whole. It's saved with the game, and starting over keeps it.

It takes the place of "You" beside your portrait and in the reunion's drawing, and you sign your letters "Sam, your slower twin". Letters from home greet you by it.

| With no name | As Sam |
|-|-|
| My dearest Slowpoke | My dearest Sam |
| Dear Slowpoke | Dear Sam |
| Dear twin | Sam |
| To the pilot | To the pilot |
| Dear pilot, from the family | Dear Sam |

**A name travels no faster than any other news.** Home knows the one that you left with. If you change or clear it while you're away, the twin finds out from the signature of your next letter, when that arrives, or else when you come home. The family doesn't open your letters, so after a death they find out only in person.

**A letter keeps the name that it was written with,** whichever of you wrote it. The one that's handed over on the quay was written before you landed.

## What the letters remember

**A silence is counted from your last letter's arrival or your last day at home,** whichever is later, and one of under six years isn't mentioned. A distant twin's reunion begins "After so much silence" only if the trip took six years or more.

**Whoever was drawn at a reunion has met you,** and later letters fit that. A letter of the day that you land, like the one on the quay, was written before that reunion. These passages have other words once a homecoming has made them untrue.

| Once | These change |
|-|-|
| The dog has met you | the news of the dog's death, and the reply to your card about it |
| A child has | the child's question about you, and your own advice to have a child |
| The grandchild has | the reply to your card about the birth |
| You've been home since Mom died | the reply to your card about her |
| You've been home in the last six years | the twin's forgetting your voice |
| You've been home at all | the swifts, half a life without you, the doors, and the family's box "For when you land" |

**The discovery of life is news only in your first letter from the living star,** and not even there if you've been home since finding it. Any other letter from there still has its picture, and both twins treat the life as known.

## The rules that it keeps

The proofs are about the game underneath the page, in site/src/rules. **Everything that you see is only tested:** the letters' words, the forms, the clocks, the map, the chart, the mailbag and the reunion. So are the generated lives, saving, and sharing a game between tabs. The proofs don't rule out a crash, since an overflow or a bad index is only checked as the game runs.

**Nobody reacts to a letter before light could have carried it to them.**
- Proved: a letter can't be opened until it has arrived, and doesn't arrive until light has had time to reach its reader. The ship is where its course says, and never outruns light.
- Proved: writing a letter does nothing to the twin. On a day when no letter reaches Earth, the twin's life goes on by itself, with whatever advice and cards have already come. Closeness, which is how near the twin feels to you, then changes only by its yearly fall.
- Proved: home writes on the agreed days, whatever has happened there. Your news of home has every letter that has arrived, in order, and nothing from a day whose light hasn't reached the ship.

**The twin weighs advice against life as it stands on arrival, and ignores advice about settled matters.**
- Proved: the twin reads just what was written, on the day that it arrives. Advice about a settled matter changes nothing in the twin's life, though a card that comes with it may. A living twin calls advice too late just if its matter is settled, and knows whether it agrees with what was chosen. Neither a letter nor a passing day undoes a decision.
- Proved: advice about an open matter leans a living twin its way, on that matter alone. Its weight comes from closeness, how early it is, and that day's fortunes, which are money, health and company. It never counts for more because you've drifted apart, it's earlier, or the fortunes are against it.
- Proved: a living twin settles each matter on its day, by instinct, fortunes and the advice that's been kept. On that day, stronger advice for a yes never turns a yes into a no. The twin's journal, which the letters are written from, misreports no decision, nor your part in it.
- Proved: every letter counts as keeping in touch, whatever it says. Sending an extra one never lowers the total closeness that your letters win, though closeness stops at 100.
- Only tested: how the fortunes pull each matter, the exact weights, and how much closeness a letter wins.
- Only tested: that advice does nothing else before its decision, that letters which arrive together are read in order, and that the journal leaves nothing out.

**Every card is in exactly one state: traveling, in the drawer, opened once, or left sealed by the death. It does nothing before it's opened, and is never opened before it arrives.**
- Proved: a card that's traveling, or that came after the death, is neither in the drawer nor opened. Any other is in the drawer or has been opened, just once, with the line that you wrote. No card is opened before it arrives or once the twin has died, nor for news on the day that it arrives.
- Proved: the drawer holds at most three, and never an answer. When a fourth comes, the oldest is opened for nothing. Putting a card away changes no fortune, and looking in the drawer changes one only if a card is opened.
- Only tested: which events are big news and of what kind, that the twin looks in the drawer on each such day, that a waiting card has no other effect, and that cards which arrive together go in order.

**No piece of news is helped by more than one card.**
- Proved: only the first card that's opened for a piece of news earns any points. The oldest sealed card of the right kind earns 8, and an answer earns 4 or 2. They go to the fortune for that kind, which stops at 100.
- Proved: you can answer a piece of news just if you've been told it, by post or in person, and haven't answered it yet.
- Only tested: that the twin ends up with just those points and no others, and that an answer's ten years are counted from the right day. Forty whole games are compared with a plain model, in rules/card_fates.tests.

**Every letter is delivered once, or listed as still traveling.**
- Proved: a letter that has arrived has been handed to its reader exactly once, and one that hasn't has never been. Sending and delivering lose no letter, and one that's on its way arrives on the first day that its light has reached its reader. Whenever you're home, all the mail is in, both ways.
- Only tested: that the ship stops to put each letter on the desk.

**A name changes no arrival, decision or age, and doesn't get home faster than light.**
- Proved: changing your name changes nothing else, not even a letter that's already written. If you're away, it does nothing to the twin. A letter has the same effect on the twin's life and closeness however it's signed.
- Proved: your letter is signed with the name that you have as you write it. A living twin takes up that name on reading it, and the family doesn't.
- Proved: on a day when no letter reaches Earth, home learns a new name only if you're there. Whenever you're home, it has your name right.
- Only tested: that on the day when a letter does arrive, home learns just the name that's signed on it and no newer one, and uses it at once. So the rule about light is only partly proved for names.
- Only tested: that whole games come out the same with names as without, the limit of 20 characters, and that an invisible name is no name.

**Whatever name you type is shown as plain text, fits on a phone, and covers nobody else's. A game that has never had one reads as it did before there were names, but for the reply to early advice and what the letters now remember.**
- Only tested, on screens from 320 to 1,280 wide. At the top, a long name takes a row of its own. In the drawing, it grows away from the twin's name, and then shrinks.

**Faster travel means fewer years aboard.**
- Proved: from anywhere to any star, the faster of two ships docks with less time on its clock, and no later. A voyage that's flown to its end gets to its star on the day and at the age that were planned.
- Proved: the ship's clock runs at √(1 − v²/c²), rounded down to a millionth, and keeps Earth's time in port. The ship refuses a course just if it goes nowhere or you'd be too old at its end.

**The chart has every crossing.**
- Proved: two letters are listed as crossing just if each was written before the other arrived, and they've passed each other. Each pair is listed once, by the time that either letter arrives, so at home the list is complete.
- Only tested: that the chart draws that list, with a dot where each pair met.

**A click on the middle of a dot opens the two letters that cross there, unless another dot shares that spot.**
- Only tested, with a mouse and by touch, zoomed in and out. Among dots, a click or a tap opens the one whose middle is nearest, and that's the one that lights up under the pointer. Away from them, the nearest line in reach opens its letter.
- Where two are equally near, either may open, so a dot that shares its spot may be out of reach on the chart. The mailbag has every letter, and opens every pair under "Crossed letters of".

**Every letter that you've been given, by post or by hand, is in the mailbag once, and can be reread for the rest of the game.**
- Proved: steering, writing and the passing of time never change or remove a letter that you've been given. A homecoming brings at most one letter on the quay.
- Only tested: that the quay letter has all the news that you hadn't been told, that the mailbag lists each letter once, and that it shows the words that you first read.

**No letter or reunion denies a homecoming that came before it, and nothing that happens later changes a letter's words.**
- Proved: a letter from home is written knowing the day of the last homecoming before it. Only a homecoming changes who has met you.
- Only tested: who that is, how long a silence has been, the words that come of them, and that those never change. Drawn games of many trips check each passage in the table above. That there are no others rests on reading them all.

**The discovery of life is announced at most once.**
- Proved: no game has two letters that announce it. A letter that's written at the star where you found life announces it just if no letter has shown it yet, and you haven't been home since.
- Only tested: that the town rings its bells for that letter alone.

**Nothing on the page depends on news that hasn't reached you, not even which matters are folded away.**
- The compiler stops the page from reading a traveling letter, or looking at the twin while you're away. What's proved of your news is under the first rule.
- Only tested: that the page shows nothing of the twin but that news, even after a death. That includes the folded matters and the fates of your cards.

**A game that was saved on 8 January 2027 or later loads whole, with the same arrivals, decisions and ages.**
- No old versions of the rules are kept, so no change to them may alter those. Wording and drawing may improve. An earlier save is played by the same rules, as far as it fits them.
- So a game without cards has the same arrivals, decisions and ages as before there were any.
- Only tested: 101 games still come out as they did on that day. They're in rules/logbook.tests. A saved game is also checked as it's loaded, by playing it again.

**A partner who outlives the twin is at the grave, or is spoken of.**
- Proved: a partner comes first among the family at the reunion, at the age that the twin is or would have been, if that's under 96. A partner is counted as having died since just if they outlived the twin and aren't there.
- Only tested: that whether the twin has a partner agrees with the wedding and any death in the letters.

## What the owner has decided

- A homecoming with untold news brings a letter that's handed over on the quay. The mailbag lists it as sent and arrived that day, and the tally counts it. It crosses nothing, and isn't on the map or the chart.
- A partner who outlives the twin stands nearest the headstone, at the age that the twin would have been. Relatives who'd be 96 or more are left out, and for such a partner the reunion says why.
- Late advice that agrees with the twin's choice is told that it's already done. It's still too late, and changes nothing.
- Early advice is "pinned over the desk", so the drawer means only cards. It's fine to scroll to the answers on a phone, and for the reunion to list every card unpaged.
- "Write back" shows the letter that you're answering. The form folds away the matters that are too far off to be remembered, except one that you've chosen.
- Hair goes gray, and stands out from every skin at every age. On the map, envelopes step sideways to keep off the ship and the labels, and a label moves if the ship is in its place.
- A homecoming wins no closeness.
- A cleared name travels like any other, so home may go on using the old one.
- A save that can't be read at all opens as a new game, with no notice.
- "Write back" is cramped in a window under 330 pixels high.
- A second copy of a letter may count for more than the first, since breaking a silence earns a better hearing.
- How money, health and company pull each matter is a tested table. A reload in flight goes back to the last stop.

## What the brief left open

- The "faster" twin is the one who ages faster, at home.
- The search for life is there to give you a reason to go far. The stars are at their real distances from Earth, pressed into a plane. The ship changes speed in no time, and voyages are rounded up to whole days.
- The twin writes on days that were agreed before the launch, and the family keeps to them after a death, until 2280. That's how the page can list letters on their way without telling you anything faster than light.
- You can send one letter a day, and only from space, so advice can't be given in person. Advice that comes before its matter does is saved, unless it's 15 years early. If you repeat it, only the weightiest copy counts. A letter whose advice is too late still counts as keeping in touch.
- You have to reach any star by the age of 85, and be home by 90. If the twin has died by then, the reunion is with a memory, at the age that the twin reached.
- A letter's advice is weighed before its card is opened, so an answer's points don't sway the hearing of the advice that it came with.
- A card's fate gives the points that it really added, which are fewer if the fortune reached 100. A sealed card that added none for that reason still counts as opened for its news.
- The reunion puts a changed decision down to "your cards" if only they had altered the twin's life by then, and to "your earlier letters" if both cards and advice had.
- The family's count of sealed cards is of those in the drawer. One that comes after the death is inside a letter that they don't open.
- Clicking your portrait stops the ship, as writing does. Each change of name is a step in the saved game, so one that's cut back has the name that it had then.
- Tabs share one game, and one unsent letter, which is kept with its card until it's sent or you start over. If the game is cut back to before the news that it answers, the form leaves the card out. A tab that has missed another's play catches up when it would have saved, and drops what it was doing.
- A saved game that stops fitting the rules picks up from the last point that did. The page says so, and keeps the whole of it under the key `logbook.original`.

## The code

In site/src, rules/ has the game and its claims, with no vars or views. Begin at game.stet, and see rules/proofs/ for the geometry. words/ has the prose, session.stet has the state and the clock, and views/ draws it all.

The page uses Stet's look, icons, dialog, tabs, data_table and zoomable. It leaves out tooltips: a letter is too long for one, so clicking the chart opens a dialog. Your portrait opens a dialog too, and not a popover, so that a name is plainly saved or canceled.
