@import "stet/look";

@palette { color: #e9b33a; gray: cool }

:root {
  --night: #0e0b16;
  --stone: #262233;
  --gold: #f4c54e;
  --parchment: #f1e4c3;
  --font-sans: "Palatino Linotype", Palatino, "Book Antiqua", Georgia, "Liberation Serif", serif;
  --font-heading: var(--font-sans);
  --font-size: 1rem;
}

body { background: var(--night) }

main {
  display: grid;
  grid-template: auto minmax(0, 1fr) / minmax(0, 1fr);
  height: 100dvh;
  color: var(--parchment);
  background: radial-gradient(ellipse at 50% 45%, #221b3d, var(--night) 72%);
}

main > header {
  display: grid;
  grid-template-columns: 1fr minmax(0, auto) 1fr;
  align-items: center;
  gap: 0.6rem 1rem;
  padding: 0.5rem 1.25rem;
}

h1, h2 { margin: 0; color: var(--gold); font-variant: small-caps; letter-spacing: 0.04em }
h1 { font-size: 1.6rem; line-height: 1 }

/* When the top bar is short of room, the shops get narrower. */
nav { display: flex; justify-content: center; gap: 0.35rem; max-width: 100% }

.shop {
  flex: 0 1 auto;
  display: grid;
  place-content: center;
  gap: 0;
  width: 2.4rem;
  min-width: 0;
  height: 2.7rem;
  padding: 0.3rem 0 0;
  border: 2px solid #443d5c;
  border-radius: 50% 50% 3px 3px / 60% 60% 3px 3px;
  background: var(--stone);
  font-weight: bold;
  line-height: 1;
  text-align: center;
}
.shop.sale { flex: none; width: 3.6rem; font-size: 0.85rem; white-space: normal }
.shop:hover, .day:enabled:hover { border-color: var(--parchment) }
:is(.shop, .day)[aria-current="true"] { border-color: var(--gold); background: radial-gradient(#2f58dd, #15246e) }

.candles { display: flex; gap: 3px; margin-top: 3px }
.candles span { width: 6px; height: 9px; border-radius: 50% / 70% 70% 35% 35%; background: #100d1a }
.candles .lit { background: var(--gold); box-shadow: 0 0 5px var(--gold) }

.tools { display: flex; justify-content: end; gap: 0.1rem }

dialog.cathedral { width: min(76rem, 96vw); max-width: none; color: var(--parchment); background: var(--night) }
.cathedral header { display: flex; flex-wrap: wrap; align-items: center; justify-content: space-between; gap: 0.75rem }
.cathedral h2 { font-size: 1.8rem }

dialog.day-list { width: min(52rem, 96vw); max-width: none; padding: 1rem; color: var(--parchment); background: var(--night) }
.day-list header { display: flex; flex-wrap: nowrap; align-items: center; justify-content: space-between; gap: 0.5rem }
.day-list ol { display: grid; grid-template-columns: repeat(4, minmax(0, 1fr)); grid-auto-rows: 1fr; gap: 0.4rem; padding: 0; list-style: none }
.day-list li { margin: 0 }

.day {
  display: grid;
  place-content: center;
  justify-items: center;
  gap: 0.25rem;
  width: 100%;
  height: 100%;
  min-height: 4.4rem;
  padding: 0.6rem 0.1rem;
  border: 2px solid #443d5c;
  border-radius: 2rem 2rem 3px 3px;
  background: var(--stone);
  line-height: 1.1;
  text-align: center;
  white-space: normal;
}
.day:disabled { opacity: 0.45 }
.day :is(strong, small) { color: inherit }
.day small { font-style: italic }
.day .candles span { width: 9px; height: 14px }

.nave { display: grid; grid-template-columns: repeat(auto-fill, minmax(min(21rem, 100%), 1fr)); gap: 1.25rem }
.nave figure { margin: 0 }
.nave canvas { width: 100% }
.nave figcaption { display: flex; align-items: start; justify-content: space-between; gap: 0.5rem; margin-top: 0.4rem }
.nave p { margin: 0 }
.nave strong { color: var(--parchment) }
.nave button { flex: none }

.play {
  display: grid;
  grid-template: minmax(0, 1fr) auto / minmax(0, 1fr);
  cursor: pointer;
  touch-action: none;
  user-select: none;
  -webkit-user-select: none;
  -webkit-touch-callout: none;
  -webkit-tap-highlight-color: transparent;
}

.stage { display: grid; place-items: center; container-type: size }

canvas { display: block; aspect-ratio: 1280 / 780; height: auto; border-radius: 6px }
.stage canvas { width: min(100cqw, 100cqh * 1280 / 780) }

.play footer {
  display: flex;
  align-items: center;
  justify-content: space-between;
  gap: 1rem;
  width: min(100%, 62rem);
  min-height: 4.6rem;
  margin-inline: auto;
  padding-inline: 1.25rem;
}
.play footer p { margin: 0; font-size: 1.25rem; font-style: italic; line-height: 1.2 }
.play footer p.long { font-size: clamp(0.8rem, 4vmin, 1rem) }

.pull {
  flex: none;
  display: grid;
  place-content: center;
  gap: 0;
  width: 15rem;
  height: 3.5rem;
  border: 3px solid var(--gold);
  border-radius: 2rem;
  color: #fff6dc;
  background: radial-gradient(ellipse at 45% 35%, #d92443, #7c0b22);
  font-size: 1.25rem;
  font-weight: bold;
  line-height: 1.1;
}
.pull small { color: inherit; font-size: 0.85rem; font-weight: normal }
.pull.held { scale: 0.96; box-shadow: 0 0 1.6rem #ff8a5c }

/* An upright phone has room to spare below the window, so the button takes it. */
@media (max-width: 56rem) and (orientation: portrait) {
  main > header { grid-template-columns: minmax(0, 1fr); justify-items: center; padding: 1rem 0.25rem }
  .play { grid-template-rows: minmax(0, calc(100vw * 780 / 1280)) minmax(min-content, 1fr) }
  .play footer { flex-direction: column; min-height: 15rem; padding-block: 1rem 2rem; text-align: center }
  .pull { width: 100%; height: min(8rem, 16dvh); font-size: 1.6rem }
}

/* On a phone, the days go by their numbers alone. */
@media (max-width: 40rem), (max-height: 30rem) {
  .day small { display: none }
}

/* The top bar stays on one line, and its words are left for screen readers. */
@media (max-width: 52rem) and (orientation: landscape) {
  h1, .play footer p { font-size: 1rem }
  .tools button { position: relative }
  .tools span { position: absolute; width: 1px; overflow: hidden; opacity: 0 }
}

/* A phone on its side has no height to spare, so the words and the button go beside the window. */
@media (max-height: 30rem) and (orientation: landscape) {
  main > header { padding: 0.2rem 0.6rem }
  h1 { font-size: 1rem }
  .shop { width: 2rem; height: 2.2rem }
  .day-list ol { grid-template-columns: repeat(8, minmax(0, 1fr)) }
  .play { grid-template: minmax(0, 1fr) / minmax(0, 1fr) 12rem }
  .play footer { flex-direction: column; padding: 0.6rem }
  .play footer p { font-size: 1rem }
  .pull { width: 100%; height: 5rem; font-size: 1rem }
}
