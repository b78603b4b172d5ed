# Reviews

The three bugs below have since been fixed, and so has the snow on the wrong side of a panel. The owner wants no change for the other questions.

## 2027-01-08, a second review, of f8d9a97

It looked where the review below didn't, all in the built page in Chromium, and found two bugs. The bug in that review is still open.

### Bug: the finger tap that opens the Cathedral also presses a button in it

- **Input.** On a 390 by 800 touch screen, with nothing saved, choose The Grand Emporium and hold from 0.8 s to 3.6 s. Once the button says "Tap for the cathedral", tap the picture once at (102, 316). Play it again, and tap at (321, 576).
- **Right answer.** The Cathedral opens and stays open, and nothing else happens. README.md says that the button is "a finger anywhere on the window", and that "after the street's last shop comes the Cathedral".
- **What it did.** The first tap also pressed "Back to the street", so the Cathedral shut at once and Day 1 began. The second also pressed Save, and downloaded "The Triumph of Spring.png" unasked.
- **Where else.** The red button itself does it. Finish shops 1, 2, 3 and 8, each with a hold from 0.7 s to 3.5 s, and tap that button at (321, 717): it downloaded Rung & Rung's picture. It also happened after Day 16, and at 844 by 390 and 1024 by 768. A mouse doesn't do it. The finger was Chromium's emulated one.

### Bug: after the browser resets its graphics, the window can't be played

- **Input.** Open Thimble & Daughters at 800 by 600, in a Chromium that draws canvases on the GPU, and restart its GPU process, as a driver reset does. The review used `--enable-gpu --use-angle=swiftshader --ignore-gpu-blocklist --enable-gpu-rasterization`, and the DevTools command `Browser.crashGpuProcess`. The browser then restores the canvas, and sends `contextrestored`.
- **Right answer.** The picture comes back as it was. The game runs on, and SPEC.md has a mannequin catch "only what it visibly touches".
- **What it did.** The shop is gone, and the figures are too large and partly off the canvas. Each frame smears over the last, and within fifteen seconds nearly all of it is white. R doesn't mend it, and that window's panel is cut off, with no title or candles. Going to another shop does mend it. An open Cathedral's pictures go blank too. No saved panel is lost.

### For the owner to decide

- **A panel can melt the wrong side's snow.** In Goosey's Bridal, hold from 5.0 s to 5.5 s and from 12.5 s to 15.3 s. In the window, the right half thaws, under the silk dress. On the panel, the sweater stands on grass and the dress in snow.
- **Mute lets a noise finish.** Pressed as the glass begins to set, it leaves the organ playing for 3 s.
- **Opening the list of days ends a pull,** though README.md says that the window waits. In Thimble & Daughters, hold Space from 2.5 s, open the list at 3.5 s and close it, with Space still down. The window is spoiled, with "You let go 1.0 s too early."
- **A double click on "Back to the street" leaves the panel behind it.** Over Thimble & Daughters' panel, the second click goes on to The Jubilee Stores.
- **With forced colors,** as in Windows' high contrast, the candles vanish from the top bar and the list of days.
- **A short upright screen gets a tiny picture.** It's 245 pixels wide at 375 by 553, 158 at 500 by 500, and 76 at 320 by 450.
- **R does nothing** with Shift down, or on a Russian layout.

### What was tried, and held

- **Sound.** Eight plays, from perfect to four lost heads, were rendered to samples. None clipped, and the loudest peak was 0.91 of full scale. They were measured, and not listened to.
- **Saving.** Coming Back to the page after another tab had finished a window and muted, restarting the browser, and finishing a window after the site's data was cleared under the open page. Saved pictures match their panels.
- **The button.** Two fingers that overlap and slide, and moving the focus while Space or Enter is down.
- **The coach.** A press at the first or last moment of "Now!", or 0.3 s after it, still gets a "Let go!"
- **The days' pictures,** at each of the master's releases on all sixteen, and with every thread snapped on six.

A real phone, real assistive tools and other browsers weren't tried.

## 2027-01-08, of f0a2b76

It found one bug, a small one.

### Bug: two windows that turn out just alike get two panels

- **Input.** With nothing saved, in Thimble & Daughters, hold from 3.3 s to 4.7 s and wait for the panel. Try again, and hold from 3.3 s to 5.0 s. Open the Cathedral.
- **Right answer.** One panel, whose caption ends "Finished 2 times." README.md says that windows that turn out just alike share a panel, and nothing that the Cathedral shows tells these two apart. Two panels would be right too, if they looked different.
- **What it did.** The heading says "2 panels." Both are "Our Lady of the Woolly Sleeves", with the same candles and no count, and both captions are "Thimble & Daughters. Too little pull: there's wool left. Still, the snow has melted." The two saved pictures of such a pair were the same, byte for byte. A slightly short pull is the miss that SPEC.md describes, so a new player is likely to see this.

### For the owner to decide

None of these breaks a written rule.

- **A slow screen can show two greens after they're over,** as README.md warns. At 10 frames a second in Thimble & Daughters, hold from 3.1 s to 5.79 s. The latest frame still says "Let go!", and the result is "No silk went on. You let go 0.1 s too late."
- **A stall shortens a pull.** Holding from 2.5 s to 5.0 s there is perfect. With no frame from 3.0 s to 4.0 s, it leaves wool on and winds on the partner, and the advice says "You let go 0.2 s too early."
- **Advice about a press says nothing of the release.** Holding from 5.0 s to 7.5 s gives "You pressed 1.4 s too late." Moving that whole hold by 1.4 s still gets no silk, with "You let go 0.4 s too late."
- **Two overlaps are left on panels.** The cat's balloons cover half of the face of a partner who is wound on the mannequin to its left. That isn't only on Day 8: it happens on Days 5, 13 and 14 too. And a fallen porter lies across the partner's feet, as the manager used to.

### What was tried, and held

- **The rules.** In 2,500 random plays of each of the 24 windows, every one finished, and had advice just when it was spoiled. For each arrangement of accidents that came up, about 40% or more of every accident was in view on the panel.
- **Skipping.** About 2,700 skips, across all the windows and on uneven frames with stalls, gave the same window, snow and words as waiting. Holding that press never tried again or went on.
- **The built page, in Chromium.** Skipping by key and by finger, R in the middle of a pull, both mouse buttons at once, a double click on a day, and Space, R and Tab with a dialog open. Also 450 random steps of keys, clicks, "Show me", dialogs and hiding the tab, with reloads that kept every panel.
- **Saving.** With 5,000 saved finishes, the page loads in half a second. With storage blocked, it plays on and says that it couldn't save. A reload 60 ms after a skip gets the browser's warning, and loses that panel only if you leave anyway. At 200 ms the panel is kept.

Sound, real assistive tools and other browsers weren't tried.
