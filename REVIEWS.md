# Reviews

## 2027-01-08, of f0a2b76

It found one bug, a small one.

### Bug: two windows that turn out just alike get two panels

- **Input.** With nothing saved, in Thimble & Daughters, hold from 3.3 s to 4.7 s and wait for the panel. Try again, and hold from 3.3 s to 5.0 s. Open the Cathedral.
- **Right answer.** One panel, whose caption ends "Finished 2 times." README.md says that windows that turn out just alike share a panel, and nothing that the Cathedral shows tells these two apart. Two panels would be right too, if they looked different.
- **What it did.** The heading says "2 panels." Both are "Our Lady of the Woolly Sleeves", with the same candles and no count, and both captions are "Thimble & Daughters. Too little pull: there's wool left. Still, the snow has melted." The two saved pictures of such a pair were the same, byte for byte. A slightly short pull is the miss that SPEC.md describes, so a new player is likely to see this.

### For the owner to decide

None of these breaks a written rule.

- **A slow screen can show two greens after they're over,** as README.md warns. At 10 frames a second in Thimble & Daughters, hold from 3.1 s to 5.79 s. The latest frame still says "Let go!", and the result is "No silk went on. You let go 0.1 s too late."
- **A stall shortens a pull.** Holding from 2.5 s to 5.0 s there is perfect. With no frame from 3.0 s to 4.0 s, it leaves wool on and winds on the partner, and the advice says "You let go 0.2 s too early."
- **Advice about a press says nothing of the release.** Holding from 5.0 s to 7.5 s gives "You pressed 1.4 s too late." Moving that whole hold by 1.4 s still gets no silk, with "You let go 0.4 s too late."
- **Two overlaps are left on panels.** The cat's balloons cover half of the face of a partner who is wound on the mannequin to its left. That isn't only on Day 8: it happens on Days 5, 13 and 14 too. And a fallen porter lies across the partner's feet, as the manager used to.

### What was tried, and held

- **The rules.** In 2,500 random plays of each of the 24 windows, every one finished, and had advice just when it was spoiled. For each arrangement of accidents that came up, about 40% or more of every accident was in view on the panel.
- **Skipping.** About 2,700 skips, across all the windows and on uneven frames with stalls, gave the same window, snow and words as waiting. Holding that press never tried again or went on.
- **The built page, in Chromium.** Skipping by key and by finger, R in the middle of a pull, both mouse buttons at once, a double click on a day, and Space, R and Tab with a dialog open. Also 450 random steps of keys, clicks, "Show me", dialogs and hiding the tab, with reloads that kept every panel.
- **Saving.** With 5,000 saved finishes, the page loads in half a second. With storage blocked, it plays on and says that it couldn't save. A reload 60 ms after a skip gets the browser's warning, and loses that panel only if you leave anyway. At 200 ms the panel is kept.

Sound, real assistive tools and other browsers weren't tried.
