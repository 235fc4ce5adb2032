# Letters to a Faster Twin

You fly to the stars to look for life, and your twin stays on Earth and gets on with living. The two of you keep in touch at the speed of light, which isn't very fast.

Pick a star and a speed, and fly. The ship stops for each letter that catches up with it. Write back with a piece of advice and a line of your own, and think about how old your twin will be when it lands. You can wait at a star, fly on, or turn back halfway. When you come home, the page draws the two of you at your two ages, says what your letters changed, and charts every pair that crossed. The game is saved in your browser.

It's written in Stet, whose pages are experimental, and it has only been tried in Chromium. It needs Node 22.15 or later.

    stet run --watch    # serves the page
    stet test           # runs the tests
    stet prove          # proves the claims
    stet release        # writes the site to site/dist

## The rules that it keeps

**Nobody reacts to a letter before light could have carried it to them.**
- Proved: a letter can't be opened until it has arrived, and doesn't arrive until light has had time to reach its reader. Writing a letter does nothing to the twin. On a day when no letter reaches Earth, the twin's life goes on just as it would have by itself.
- Only tested: that the ship is where its course says, and that the page shows no news of the twin, even of a death, before a letter or a homecoming has brought it.

**The twin weighs advice against life as it stands on arrival, and ignores advice about settled matters.**
- Proved: advice about a settled matter changes nothing in the twin's life. Neither a letter nor a passing day undoes a decision. Advice about an open matter leans a living twin its way, and never tips a decision the other way.
- Only tested: how much the advice weighs. That depends on the twin's money, health and company that day, on how close you've stayed, and on how early it is.

**Every letter is delivered once, or listed as still traveling.**
- Proved: a letter that has arrived has been handed to its reader exactly once, and one that hasn't has never been. Sending and delivering lose no letter, and one that's on its way arrives on the first day that its light has reached its reader.
- Only tested: the list in the mailbag, and that all the mail is in by the time you're home.

**Faster travel means fewer years aboard.**
- Proved: by the ship's formulas, a higher speed takes less time aboard over any distance.
- Only tested: that the formulas are relativity's, and that the planner and the clocks follow them.

**The chart has every crossing.**
- Proved: the search finds just the pairs in which each letter was written before the other arrived.
- Only tested: leaving out the pairs that haven't yet passed each other, and drawing the rest.

The proofs are about calls that return, and don't rule out a panic. The generated lives, the prose, the reunion and saving are only tested.

## What the brief left open

- The "faster" twin is the one who ages faster, at home.
- The search for life is there to give you a reason to go far. The stars are at their real distances from Earth, pressed into a plane. The ship changes speed in no time, and voyages are rounded up to whole days.
- The twin writes on days that were agreed before the launch, and the family keeps to them after a death, until 2280. That's how the page can list letters on their way without telling you anything faster than light.
- You can send one letter a day, and only from space, so advice can't be given in person. Advice that comes before its matter does is saved, unless it's 15 years early. Repeating it doesn't add up. A letter whose advice is too late still counts as keeping in touch.
- You have to reach any star by the age of 85, and be home by 90. If the twin has died by then, the reunion is with a memory, at the age that the twin reached.
- Tabs share one game. A reload in flight goes back to the last stop, and a saved game that couldn't have happened starts over.

## The code

In site/src, rules/ has the game and its claims, with no vars or views. Begin at game.stet. words/ has the prose, session.stet has the state and the clock, and views/ draws it all.

The page uses Stet's look, icons, dialog, tabs, data_table and zoomable. It leaves out tooltips: a letter is too long for one, so clicking the chart opens a dialog.
