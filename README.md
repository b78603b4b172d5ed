# Unwinding Winter

Unwinding Winter is a one-button game in stained glass, which you play in a browser. You dress shop windows for spring. Hold the button, and a mannequin whirls as its sweater unravels. Let go, and it spins back just as far, winding on whatever is passing its hand. With luck that's the spring silk, and not a ladder, a goose or the manager's trousers.

There are eight shops, and then the sixteen days of the Spring Sale. Every window that you finish becomes a panel in the Cathedral, with halos for the fallen.

## Start the game

You need Stet, and Node 22.15 or later. Run this in the project's folder, and open the address that it prints.

    stet run --watch

Stet's web pages are experimental, and the game has been tried only in Chromium.

## Dress the first window

The button is Space, or the left mouse button or a finger anywhere on the window. The game opens at Thimble & Daughters, where the words under the picture talk you through it.

1. Press R to start the window afresh. Your partner begins to carry the silk across it.
2. After two and a half seconds, press Space and keep holding it. The sweater unravels, and the arch over the mannequin fills.
3. After two and a half seconds more, the arch and the ring round the mannequin are both green, and the words say "Let go!" Let go, and the mannequin winds on the silk.
4. The words now say "Perfectly dressed, and all the snow has melted.", and the window freezes into a panel. Tap to go on to the next shop, or hold to try again.

If you miss, the words say what to change. You can also choose "Show me" to watch it done.

The same pull can be played without a browser. The rules count in ticks, sixty to a second, so it runs from tick 150 to tick 300. This plays it, and then a pull that comes too soon.

```sh
stet eval site/src/panel.stet <<'END'
fn after_holding(press: Int, release: Int) -> Text {
  var window = Shop.thimble.open()
  window.play([Pull { press, release }])
  Panel.of(:shop(:thimble), window).account()
}
after_holding(150, 300)
after_holding(78, 222)
END
```

It prints this.

```
after_holding(150, 300) => "Perfectly dressed, and all the snow has melted."
after_holding(78, 222) => "You wound on your partner. Still, the snow has melted."
```

## How to play

Let go when the arch and the ring are both green. That's all you need for every window.

- **The arch** shows how far you've pulled. White leaves wool on, green is right, and red sends the head next door. If you hold on for longer still, the thread snaps.
- **The ring** shows what the hand can reach. It's red when anything but silk is inside, and green when this is a good moment to let go. It's amber and dashed when only silk is inside but the moment is wrong, as when the silk is leaving or something else is coming.
- **A row of mannequins** takes just one pull. Each snags the next one's thread, winds it with the turns that it has left, and lets it go. Some windows have several rows, and your dresser walks from one to the next.
- **A panel** has three candles, for a true pull, a whole dress and catching nothing else. A perfect window lights all three.
- **The Cathedral** keeps your panels in this browser, and can save any of them as a picture.

Once no pull is left, you can tap to skip to the panel. R starts the window again. "Show me" plays the window perfectly and hands it back, or you can tap to take over sooner. It earns no panel.

## The finer rules

You can play without reading these.

### Pulling and catching

A quick tap only takes up the thread's slack, and isn't a pull. A button that's already down counts as pressed when the pull begins, and a snapped thread counts as letting go. The hand catches only the middle of a prop, so it may graze the edge of the bunting or the tuba and spare you.

The ring that your dresser is at is green just when it has only silk, and letting go now, from anywhere in the arch's green, would perfectly dress that mannequin and all that it goes on to spin. That's a promise until something goes wrong. A ring further down a row is green for any silk alone, and promises nothing.

The window waits while the Cathedral or the list of days is open. Opening either one lets go of the button, and so does leaving the tab.

### Skipping

No pull is left once you've let go of the first mannequin of the last row. The button then stops saying "Hold to pull" and says "Tap to skip". Only a fresh press skips, so a button that's still down from a snapped thread doesn't.

On the way, the button says "Skipping to the panel", and each catch that's left is shown for as long as waiting would have shown it. Of the noises, you hear only the panel's music. The window turns out just as if you'd waited. The press that skips does nothing else, however long it's held, and nor does any other before the window begins to freeze.

### Bare clicks

Some assistive tools send a bare click, which has no key or pointer behind it and so can't be held. When the dresser is ready, one bare click begins a pull, and the next lets go. That hold also ends when the thread snaps, or the window freezes, starts again or changes. At any other time a bare click is a tap, so it skips, or takes over from "Show me".

### Advice

In any shop or day, the words under a spoiled window end with one sentence of advice, about the first pull that spoiled a mannequin. Advice is no part of a panel.

A *good press* is one from which holding on keeps the arch and the ring green together for at least 0.3 s.

- If the press wasn't good, the advice is like "You pressed 1.4 s too late.", or "early". It's measured to the nearest good press, counting none from before the dresser was ready there. A tie is early.
- Otherwise it's like "You let go 0.3 s too late.", or "early". It's measured to the nearest moment when that press gives both greens.

Times are rounded up to a tenth of a second, and moving the press or the release by that much mends it. Where a perfect window takes several pulls, the sentence begins like "On pull 2, you".

### The Spring Sale

The Sale has Days 1 to 16, which the eight shops host in order, twice over. Each day has its own sign and hint, and is the same on every visit. Every rule and control of the shops applies to the days, but a day shares no panel or candle with its shop or with another day.

Days 1 to 3 are open from the start, and each different day that you dress perfectly opens one more. "Spring Sale" lists the days with their best candles. A tap on a day's panel goes to the next day or, if that's shut, to the first day that isn't yet perfect. After the last shop comes the Cathedral, and then Day 1. After Day 16 comes the Cathedral, and then the first shop.

The days are laid out by these rules.

- No two windows in the game have both the same grouping of mannequins and the same kinds of prop.
- Every day has at least two props to avoid besides the partner, and each can be caught. The cat and the beehive come only to the Sale.
- From Day 5, a perfect window takes at least two pulls. Four days or more mix a row with another pull, and three or more take three pulls.
- From Day 13, some pull's ring is never green for over 0.6 s at a time.
- Until something goes wrong, every pull's good presses come in stretches of 0.5 s or more, at least every 9 s. A day's first stretch begins 1 to 4 s in.

### Panels and the Cathedral

Every panel's picture names its shop, and any day. Each mannequin's ground thaws by its own share of the silk's patches, so a whole dress stands on grass, and a mannequin with no silk stands in snow. On a panel the chandelier doesn't hide the cat, and the fallen manager lies clear of the partner. The fallen dresser's head stays in view.

Finishes that have the same picture, title and caption share a panel, which moves to the front and says how many times it was finished. The Cathedral's heading counts perfect shops and perfect days. It shows panels twelve at a time, and the last "Show older panels" hands the focus to the first Save button that it shows.

The game saves each finish as a record of its own. Its earlier versions saved one list of panels instead, in the browser's local storage. That list is still read, and each panel in it counts as one finish.

If the browser resets its graphics, every picture is painted again. With several dozen pictures showing in the Cathedral, they can take over a second to return, and that's fine.

## What is proved, and what is only tested

A rule that's *proved* has been checked by Stet's compiler for every input. A rule that's *tested* has been tried on the cases in the tests. These commands check both kinds, and the second needs Chromium.

    stet prove
    stet test --scripts

In short, it's proved that a mannequin spins back exactly as far as it was wound, that it catches only what its hand touches, that every window can be dressed perfectly, and that every day can be reached. The pictures, the words, the controls, the coach in the first shop and saving are only tested, as is the promise of the two greens. That nothing crashes or hangs is only tested too.

Most picture tests read the list of panes that the screen paints, and a few read the canvas itself. Tests check when each noise is due, but nobody has listened to them. No real assistive tool has been tried.

Below, a *session* is one try at a window. It turns the browser's frames and presses into ticks.

**A mannequin spins back exactly as far as it was wound.**
- Proved: a spring never spins back further than it was wound, and stops only when the two are equal. Once it's let go it's wound no further, and spins back by 1 to 28 degrees on every tick until it's home. No turn is forgotten, and no window is finished until every spring is home.
- Tested: a session's first pull is as long as the button was held, at 4 frames a second or more. Letting go releases the spring, a snag hands on the turns that are left, and a pull that's never let go still ends. The body, the hand and the needle are drawn at the spring's angle, out and back.

**It catches only what it visibly touches.**
- Proved: whatever is caught on a tick has a point in common with the hand on that tick. There the hand is a disc, and a prop is a rectangle. However long a frame takes, the session stops at the tick of a catch, skipped or not.
- Tested, of the rules: the hand and the props have the right size and place at each tick. What's caught is one of the window's props or a neighbor's thread, and an open hand on something loose always makes a catch.
- Tested, of the picture: each prop's glass covers its rectangle, and the ring runs along the edge of the hand's reach, in the right color. At a catch, nothing but faint light is painted over the hand and what it touches. That reads the whole frame, with the facade, the street and the flying heads, over a sample of plays in every window.
- Tested, of the canvas: the open hand is where the rules have it on every frame, and so at every catch, in plays at 4, 10 and 50 frames a second, and at each catch of a skip at 4.

**Every window can be dressed perfectly with the one button.**
- Proved: perfect means that every mannequin has its head, no wool, all six patches and no accident. site/src/master.stet has the presses for each shop and day, and the compiler plays them to a perfect panel in three ways: tick by tick, through a session's button at 60 frames a second, and as "Show me" at that rate.
- Tested: those presses work 150 ms early or late, a missed chance comes round again, and "Show me" works at other frame rates. Space alone wins all 24 windows, in order, through the page itself.

**Letting go on two greens never spoils a window that has no mistake so far.**
- Tested, for every tick to press and every tick to let go, in the 18 seconds after which each window repeats: the dresser's ring is green just when it has only silk and every pull in the arch's green ends perfectly. The green times are written out in site/src/shops.stet and sale.stet, and site/src/two_greens.tests lists any that a change makes wrong.
- Tested: letting go changes no ring, only amber is dashed, and the first shop says "Let go!" just when both are green.
- The promise is about the tick at which you let go. The picture can be up to a frame behind that.

**Advice is true.**
- Proved, given when the arch and the ring are green, and when the dresser was ready, pressed and let go: the press is blamed just when it wasn't good. Moving it by the advice makes it good, though you still have to let go on two greens. Moving a release by the advice lands on them. The advice overshoots the nearest such press or release by less than 0.1 s.
- Tested: the game finds those times, chooses the right pull, calls a tie early and uses the right words. For every tick to press in 18 seconds, at every pull of every window, three holds are compared with a model that finds good presses by playing them.
- Times leave out the moments when the picture holds still for a catch.

**Skipping never changes how a window turns out, and no press skips while a pull is left.**
- Proved: a skip begins only once the first mannequin of every row has been let go, and never in "Show me". It stops only at a catch or with the window finished, just as it begins to freeze. Holding a press from before then never starts the window again, and letting it go never asks for the next window.
- Tested: a skip gives the same window, snow, panel and words as waiting, over a sample of plays and moments. It also shows the same catches for as long, whatever further taps are made, at 4 to 250 frames a second. In every window and for every length of hold, the button changes nothing once no pull is left.
- Tested: a fresh press skips and does nothing else, just when the button says so, and from its own moment between two frames. A button left down by a snap doesn't skip, the page counts one finish, and only the panel's music is due. Starting again before a skip has finished the window earns no panel, and a skip waits while the Cathedral is open.

**Every day can be reached.**
- Proved, given the finishes: the open days are the first three, and one more for each day that has a perfect finish. No finish shuts a day, and a day is open once all before it are perfect. A tap never leads to a shut day, and from Days 1 to 15 it leads to the next or, if that's shut, to the first that isn't perfect.
- Tested: a tap leads to the right place from a shop or from Day 16, and the Cathedral comes when it should, with the right counts in its heading. The list offers just the open days and fits a phone, and those days survive a reload.
- Tested: every day keeps the rules above for its props, its pulls, its briefest green and its stretches of good presses. After a perfect pull, the dresser never reaches the next mannequin in the last half second of such a stretch.

**Every finished window becomes a panel, accidents included, with halos for the fallen.**
- Proved: too little pull always leaves wool, and too much always costs the head once it's let go. An outfit has every accident that its mannequin caught, and no silk or prop that it didn't. Any silk that was wound on gives at least one patch, and a part-made dress is right to within a patch. No catch is forgotten, nor is the dresser's fall, and the panel has every outfit and that fall. Each candle is lit just when every mannequin has earned it, and only a perfect window has three.
- Proved: given the finishes in order, each has a panel and is counted once, and the last one finished is at the front. Finishes that are saved exactly alike share a panel. Sharing one never moves a finish to another shop or day, changes its candles, or opens or shuts a day. A shop's or a day's candles are those of its own best panel. Reading the finishes from storage, and showing their order and counts, are only tested.
- Tested: two finishes share a panel just when their pictures and words are the same, over a sample of finishes that differ as little as they can. A row of wool or a patch still shows behind what could hide it.
- Tested: the thread snaps when it should, and a panel has the right count of candles, title and caption. Each outfit, accident and halo is drawn on it, with the name of its shop and any day. Nothing covers the cat on Day 8, and the manager is clear of the partner.
- Tested: the page saves the panel once, even from two tabs at the same moment, and puts it first even if the clock has been set back. It keeps it through a reload, a spell of full storage, and the loss of local storage that a crash can cause.
- Checked at run time: a saved panel is shown only if it has an outfit, with its wool and patches in range. One that can't be read stays in storage and hides no other, which is tested.

**Each patch of spring color throws light that melts the snow.**
- Proved: given the outfits, a drift melts just when its own patch of silk is being worn.
- Tested: the session gives the snow the window's outfits, and the beams and drifts are drawn to match. On a panel, each mannequin's ground is grass by its own share.

**Every picture comes back after the browser resets its graphics.**
- Tested, in the built page by test/graphics_reset.mjs: the window, a finished panel and the Cathedral's pictures are as they were on the first frame after Chromium's GPU process has restarted, and play carries on. The same goes for each canvas that's wiped on its own.

**The controls do what they say.**
- Tested: keys, the mouse, fingers and bare clicks each count once, and the right mouse button pulls nothing. The tap that opens the Cathedral does nothing in it. A press or a release between two frames counts from the moment when it was made.

## The code

The game is written in Stet, in site/src. `stet release` writes the finished site to site/dist.

| Part | Files |
|-|-|
| The rules, in whole numbers and fixed ticks | stage, spring, props, mannequin, outfit, display, timing, snow, panel, collection |
| The windows, and how to win each | layout, shops, sale, venues, master |
| Real time, words and noises, as plain values | session, button, coach, advice, noises, score |
| The pictures, as lists of panes | art/, where frame puts a window's layers in order |
| The browser | app, top_bar, cathedral, day_list, game, input, frames, saves, screen, painter, speaker |

`Stage`, in session.stet, lists the stages that a session goes through. Everything that starts or ends a hold of the button is in input.stet.

A file's tests are beside it. The tests that open the page are in site/src/page_tests, by subject, and the scripts in test/ drive the built site where those can't. Spec functions, the numbers in claims and the tests' own models repeat some of the code on purpose, so that one slip can't change both.

The page uses Stet's look, icons, dialog, tooltips and shortcuts. The one button doesn't go through shortcuts, which reports a press but not its release. The list of days is a dialog of buttons and not a menu, since it has to stop the game and show all sixteen at once on a phone.
