# Unwinding Winter

A one-button game in stained glass. Hold the button to unravel a mannequin's sweater. Let go, and it spins back, winding on whatever is passing its hand. With luck that's the spring silk, and not a ladder, a goose or the manager's trousers. There are eight shops and then the Spring Sale's sixteen days, and every window that you finish becomes a cathedral panel, with halos for the fallen.

It's written in Stet, whose pages are experimental, and has been tried only in Chromium.

    stet run --watch    # serves it, and prints the address; needs Node 22.15 or later
    stet test --scripts # the page tests and the script need Chromium
    stet prove
    stet release        # writes the site to site/dist

## How to play

- **The button** is Space, or a mouse or a finger anywhere on the window.
- **A bare click,** with no key or pointer behind it, as some assistive tools send, begins a pull when the dresser is ready, and the next lets go. That hold also ends when the thread snaps, the window freezes, starts again or changes, the Cathedral or the list of days opens, or you leave the tab. At any other time it's a tap, and so it skips, or takes over from "Show me".
- **The arch** over a mannequin shows your pull. White leaves wool on, green is right, and red sends the head next door. Hold on for longer still, and the thread snaps. A quick tap only takes up the slack.
- **The ring** is the hand's reach. It's red when anything but silk is inside. With only silk, the ring that you're at is green if letting go now, from anywhere in the arch's green, would perfectly dress that mannequin and all that it goes on to spin. Otherwise it's amber and dashed, as when the silk is leaving or something else is coming. That's a promise until something goes wrong. A ring further down a row is green for any silk alone, and promises nothing.
- **The hand** catches only the middle of a prop, so it may graze the edge of the bunting or the tuba and spare you.
- **In a row,** a spinning mannequin snags the next one's thread, winds it with the turns it has left, and lets it go.
- **Once no pull is left,** a fresh press skips to the panel, and the button says "Tap to skip". On the way, a skip shows each catch that's left, for as long as waiting would have, and the button says "Skipping to the panel". That press does nothing else, however long it's held, and nor does another before the glass begins to set. A button that's still down from a snapped thread doesn't skip. The window turns out just as if you'd waited, and of the skipped noises you hear only the panel's music.
- **On a panel,** tap for the next window or hold to try again. Its three candles are for a true pull, a whole dress and catching nothing else.

"Show me" plays the window perfectly and hands it back, and earns no panel. R starts the window again. The Cathedral keeps your panels in this browser, and saves any of them as a picture. Finishes whose picture, title and caption are the same share a panel, which moves to the front and says how many times it was finished. A panel in the older kind of save counts as one finish. Panels are shown twelve at a time, and the last "Show older panels" hands the focus to the first Save button that it shows.

Every panel's picture names its shop, and any day. There the chandelier doesn't hide the cat, and the fallen manager lies clear of the partner. Each mannequin's ground thaws by its own share of the patches, so a whole dress stands on grass, and a mannequin with no silk in snow. The fallen dresser's head stays in view. The button stops saying "Hold to pull" once no pull is left, which in a row is as soon as you've let go.

## Advice

A **good press** is one from which holding on keeps the arch and the ring green together for at least 0.3 s. In any shop or day, the words under a spoiled window end with one sentence about the first pull that spoiled a mannequin.

- If its press wasn't good, that's "You pressed 1.4 s too late.", or "early". It's measured to the nearest good press, counting none from before the dresser was ready there. A tie is early.
- Otherwise it's "You let go 0.3 s too late.", or "early". It's measured to the nearest moment when that press gives both greens. A snap counts as letting go.

Times are rounded up to a tenth, and moving the press or the release by that much mends it. A button that's already down counts as pressed when the pull begins, and a tap that only takes up the slack isn't a pull. Where a perfect window takes several pulls, the sentence begins like "On pull 2, you". Advice is no part of a panel.

## The Spring Sale

The Sale has Days 1 to 16, hosted by the eight shops in order, twice over. Each has its own sign and hint, and is the same on every visit. Every rule and control of the shops applies to the days.

- No two windows in the game have both the same grouping of mannequins and the same kinds of prop. Every day has at least two props to avoid besides the partner, and each can be caught. The cat and the beehive come only to the Sale.
- From Day 5, a perfect window takes at least two pulls. Four days or more mix a row with another pull, and three or more take three pulls. From Day 13, some pull's ring is never green for over 0.6 s at a time.
- Until something goes wrong, every pull's good presses come in stretches of 0.5 s or more, at least every 9 s. A day's first stretch begins 1 to 4 s in.
- Days 1 to 3 are open from the start, and each different day that you dress perfectly opens one more. "Spring Sale" lists the days with their best candles, and the window waits while that list is open.
- A tap on a day's panel goes to the next day or, if that's shut, to the first day that isn't yet perfect. After the street's last shop comes the Cathedral, then Day 1. After Day 16 comes the Cathedral, then the first shop.
- A day shares no panel or candle with its shop or another day. The Cathedral's heading counts perfect shops and perfect days.

## The rules it keeps

The rules move in ticks, sixty to a second. A session is one try at a window, and turns the browser's frames and presses into ticks.

That nothing crashes or hangs is only tested. No proof covers a picture, or how the page hands keys and clicks to the session. Most picture tests read the list of panes that the screen paints, and a few read the canvas itself.

**A mannequin spins back exactly as far as it was wound.**
- Proved: a spring never spins back further than it was wound, and stops only when the two are equal. Once it's let go it's wound no further, and spins back by 1 to 28 degrees on every tick until it's home. No turn is forgotten, and no window is finished until every spring is home.
- Tested: that a session's first pull is as long as the button was held, at 4 frames a second or more, that letting go releases the spring, that a snag hands on the turns that are left, and that a pull that's never let go still ends. Also that the body, the hand and the needle are drawn at the spring's angle, out and back.

**It catches only what it visibly touches.**
- Proved: whatever is caught on a tick has a point in common with the hand on that tick. There the hand is a disc, and a prop is a rectangle. However long a frame takes, the session stops at the tick of a catch, skipped or not.
- Tested, of the rules: how large the hand and the props are and where they are at each tick, that what's caught is one of the window's props or a neighbor's thread, and that an open hand on something loose always makes a catch.
- Tested, of the picture: each prop's glass covers its rectangle, and the ring runs along the edge of the hand's reach, in the right color. At a catch, nothing but faint light is painted over the hand and what it touches. That reads the whole frame, with the facade, the street and the flying heads, over a sample of plays in every window.
- Tested, of the canvas: the open hand is where the rules have it on every frame, and so at every catch, in plays at 4, 10 and 50 frames a second, and at each catch of a skip at 4.

**Every window can be dressed perfectly with the one button.**
- Proved: perfect means that every mannequin has its head, no wool, all six patches and no accident. site/src/master.stet has the presses for each shop and day, and the compiler plays them to a perfect panel in three ways: tick by tick, through a session's button at 60 frames a second, and as "Show me" at that rate.
- Tested: that those presses work 150 ms early or late, that a missed chance comes round again, that "Show me" works at other frame rates, and that Space alone wins all 24 windows, in order, through the page itself.

**Letting go on two greens never spoils a window that has no mistake so far.**
- Tested, for every tick to press and every tick to let go, in the 18 seconds after which each window repeats: the dresser's ring is green just when it has only silk and every pull in the arch's green ends perfectly. The green times are written out in site/src/shops.stet and sale.stet, and that test lists any that a change makes wrong.
- Tested: that letting go changes no ring, that only amber is dashed, and that the first shop says "Let go!" just when both are green.
- The promise is about the tick at which you let go. The picture can be up to a frame behind that.

**Advice is true.**
- Proved, given when the arch and the ring are green, and when the dresser was ready, pressed and let go: the press is blamed just when it wasn't good. Moving it by the advice makes it good, though you still have to let go on two greens. Moving a release by the advice lands on them. The advice overshoots the nearest such press or release by less than 0.1 s.
- Tested: finding those times, choosing the pull, that a tie is early, and the words. For every tick to press in 18 seconds, at every pull of every window, three holds are compared with a model that finds good presses by playing them.
- Times leave out the moments when the picture holds still for a catch.

**Skipping never changes how a window turns out, and no press skips while a pull is left.**
- Proved: a skip begins only once the first mannequin of every row has been let go, and never in "Show me". It stops only at a catch or with the window finished, just as the glass begins to set. Holding a press from before then never starts the window again, and letting it go never asks for the next window.
- Tested: that a skip gives the same window, snow, panel and words as waiting, over a sample of plays and moments. It also shows the same catches for as long, whatever further taps are made, at 4 to 250 frames a second. Also, in every window and for every length of hold, that the button changes nothing once no pull is left.
- Tested: that a fresh press skips and does nothing else, just when the button says so, and from its own moment between two frames. Also that a button left down by a snap doesn't skip, that the page counts one finish, and that only the panel's music is due.

**Every day can be reached.**
- Proved, given the finishes: the open days are the first three, and one more for each day that has a perfect finish. No finish shuts a day, and a day is open once all before it are perfect. A tap never leads to a shut day, and from Days 1 to 15 it leads to the next or, if that's shut, to the first that isn't perfect.
- Tested: where a tap leads from a shop or from Day 16, when the Cathedral comes, the heading's counts, that the list offers just the open days and fits a phone, and that they survive a reload.
- Tested, of every day: its props, its pulls, its briefest green and its stretches of good presses. Also that after a perfect pull, the dresser never reaches the next mannequin in the last half second of such a stretch.

**Every finished window becomes a panel, accidents included, with halos for the fallen.**
- Proved: too little pull always leaves wool, and too much always costs the head once it's let go. An outfit has every accident that its mannequin caught, and no silk or prop that it didn't. Any silk that was wound on gives at least one patch, and a part-made dress is right to within a patch. No catch is forgotten, nor is the dresser's fall, and the panel has every outfit and that fall. Each candle is lit just when every mannequin has earned it, and only a perfect window has three.
- Proved: given the finishes in order, each has a panel and is counted once, and the last one finished is at the front. Finishes that are saved exactly alike share a panel. Sharing one never moves a finish to another shop or day, changes its candles, or opens or shuts a day. A shop's or a day's candles are those of its own best panel. Reading the finishes from storage, and showing their order and counts, are only tested.
- Tested: that two finishes share a panel just when their pictures and words are the same, over a sample of finishes that differ as little as they can. Also that a row of wool or a patch still shows behind what could hide it.
- Tested: when the thread snaps, the count of candles, the titles and captions, and that each outfit, accident and halo is drawn on the panel, with the name of its shop and any day. Also that nothing covers the cat on Day 8, that the manager is clear of the partner, and that the page saves the panel once, even from two tabs at the same moment, puts it first even if the clock has been set back, and keeps it through a reload, a spell of full storage, and the loss of local storage that a crash can cause.
- Checked at run time: a saved panel is shown only if it has an outfit, with its wool and patches in range. One that can't be read stays in storage and hides no other, which is tested.

**Each patch of spring color throws light that melts the snow.**
- Proved: given the outfits, a drift melts just when its own patch of silk is being worn.
- Tested: that the session gives it the window's outfits, that the beams and drifts are drawn to match, and that on a panel each mannequin's ground is grass by its own share.

**Every picture comes back after the browser resets its graphics.**
- Tested, in the built page by test/graphics_reset.mjs: the window, a finished panel and the Cathedral's pictures are as they were on the first frame after Chromium's GPU process has restarted, and play carries on. The same goes for each canvas that's wiped on its own.

The controls and the coach are only tested. That includes bare clicks, that the tap which opens the Cathedral does nothing in it, and that the page counts a press or a release between two frames from the moment when it was made. No real assistive tool has been tried. Tests check when each noise is due, but nobody has listened to them.

## The code

It's all in site/src.

| Part | Files |
|-|-|
| The rules, in whole numbers and fixed ticks | stage, spring, props, mannequin, outfit, display, shops, sale, venues, master, timing, snow, panel, collection |
| Real time, words and noises, as plain values | session, button, coach, advice, noises, score |
| The pictures, as lists of panes | art/, where frame puts a window's layers in order |
| The browser | app, top_bar, cathedral, day_list, game, frames, saves, screen, painter, speaker |

It uses Stet's look, icons, dialog, tooltips and shortcuts. The one button doesn't go through shortcuts, which reports a press but not its release. The list of days is a dialog of buttons and not a menu, since it has to stop the game and show all sixteen at once on a phone.
