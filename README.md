# Unwinding Winter

A one-button game in stained glass. Hold the button to unravel a mannequin's sweater. Let go, and it spins back, winding on whatever is passing its hand. With luck that's the spring silk, and not a ladder, a goose or the manager's trousers. There are eight shops, and every window that you finish becomes a cathedral panel, with halos for the fallen.

It's written in Stet, whose pages are experimental, and has been tried only in Chromium.

    stet run --watch    # serves it, and prints the address; needs Node 22.15 or later
    stet test           # the page tests need Chromium
    stet prove
    stet release        # writes the site to site/dist

## How to play

- **The button** is Space, or a mouse or a finger anywhere on the window.
- **The arch** over a mannequin shows your pull. White leaves wool on, green is right, and red sends the head next door. Hold on for longer still, and the thread snaps. A quick tap only takes up the slack.
- **The ring** is the hand's reach. It's green when only silk is inside, and red when anything else is passing. The hand catches things for the whole of the spin back, so mind what's coming too.
- **In a row,** a spinning mannequin snags the next one's thread, winds it with the turns it has left, and lets it go.
- **On a panel,** tap for the next shop or hold to try again. Its three candles are for a true pull, a whole dress and catching nothing else.

"Show me" plays the window perfectly, and R starts it again. The Cathedral keeps your panels in this browser, and saves any of them as a picture. Two windows that turn out just alike share a panel.

## The rules it keeps

The proofs are about calls that return. That nothing panics is only tested.

**A mannequin spins back exactly as far as it was wound.**
- Proved: a spring never spins back further than it was wound, gains ground each time it's stepped, and stops only when the two are equal. No window is finished until every spring has.
- Tested: the turns each way balance under random play, including down a row, and a pull that's never let go still ends.

**It catches only what it visibly touches.**
- Proved: whatever is caught on a tick has a point in common with the hand on that tick. There the hand is a disc, and a prop is a rectangle. A mannequin's outfit has no silk or prop that it didn't catch.
- Tested: that this can be seen. Each prop's picture covers its rectangle, the picture of a catch shows the hand on the prop with no other prop or person over them, and every catch gets a frame however slow the screen is.

**Every window can be dressed perfectly with the one button.**
- Proved: site/src/master.stet has the presses for each shop, and the compiler plays them all to a perfect finish.
- Tested: what counts as perfect. Also that those presses work 150 ms early or late, that the chance comes round again, and that the first and last shops can be won through the page itself.

It's also proved that too little pull always leaves wool, that too much always costs the head, that a drift of snow melts just when its patch of silk is being worn, and that adding a panel to the collection never removes another. Saving, titles, captions, halos, the drawing and the controls are only tested. Tests check when each noise is due, but nobody has listened to them.

## The code

It's all in site/src.

| Part | Files |
|-|-|
| The rules, in whole numbers and fixed ticks | stage, spring, props, mannequin, outfit, display, shops, master, snow, panel, collection |
| Real time, words and noises, as plain values | session, coach, noises, score |
| The pictures, as lists of panes | art/ |
| The browser | app, top_bar, cathedral, game, screen, painter, speaker |

It uses Stet's look, icons, dialog, tooltips and shortcuts. The one button doesn't go through shortcuts, which reports a press but not its release.
