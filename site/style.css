@import "stet/look";

@palette { color: #ffc94d; gray: warm }

:root {
  --font-heading: Rockwell, Charter, Cambria, "DejaVu Serif", serif;
  --radius: 0.7rem;
  --cream: #f1dfb8;
  --faded: #bdb294;
  --amber: #ffc94d;
  --leaf: #b9f27c;
  --ink: #2a1a0c;
  --shade: #171a10;
  --rim: #3f4029;
}

/* The frame */

.game {
  display: grid;
  grid-template: "header header" auto "stage panel" minmax(0, 1fr) / minmax(0, 1fr) 22rem;
  gap: 0 1rem;
  max-width: 96rem;
  height: 100dvh;
  margin: 0 auto;
  padding: 0.75rem 1.5rem 1rem;
  color: var(--cream);
  isolation: isolate;
}

.game > header {
  grid-area: header;
  display: flex;
  flex-wrap: wrap;
  align-items: center;
  gap: 0.4rem;
  padding-bottom: 0.5rem;
}

h1 {
  margin: 0 auto 0 0;
  font-size: 1.7rem;
  font-weight: 700;
  white-space: nowrap;
  text-shadow: 0 2px 8px #000;
}

.backward { display: inline-block; scale: -1 1; color: var(--amber); }
button, canvas { touch-action: manipulation; }

.backdrop { position: fixed; inset: 0; z-index: -1; width: 100%; height: 100%; }
.stage { grid-area: stage; position: relative; }
#board { position: absolute; width: 100%; height: 100%; outline: none; }
#board.pressable, .drawing #board { cursor: pointer; }

.panel {
  grid-area: panel;
  align-self: center;
  display: grid;
  gap: 1rem;
  max-height: 100%;
  padding: 1.25rem;
  overflow-y: auto;
  border: 1px solid var(--rim);
  border-radius: 1.4rem;
  background: var(--shade);
  box-shadow: 0 10px 40px #0009;
}

p { margin: 0; }

/* This lies over the top of the board, so that it moves no control out of view. */
.refusal {
  grid-area: stage;
  place-self: start center;
  z-index: 1;
  display: flex;
  align-items: center;
  gap: 0.5rem;
  padding: 0.4rem 0.4rem 0.4rem 0.9rem;
  border: 1px solid #ff9a90;
  border-radius: 0.9rem;
  background: var(--shade);
  color: #ff9a90;
}

/* A player's name for a level is shown just as it was typed, in whatever script. */
bdi { white-space: pre-wrap; overflow-wrap: anywhere; }

.eyebrow {
  color: var(--faded);
  font-size: 0.75rem;
  letter-spacing: 0.1em;
  text-transform: uppercase;
}

/* The level's heading */

.heading { display: grid; gap: 0.4rem; }
h2 { margin: 0; font: 700 1.5rem var(--font-heading); }
.heading h2 { max-height: 3.9em; overflow: clip; }
.tip { color: var(--faded); font-size: 0.95rem; }
.tally { display: flex; flex-wrap: wrap; gap: 0 1rem; margin: 0; padding: 0; list-style: none; }
.tally li { margin: 0; }
.tally b { color: var(--amber); font: 700 1.1rem var(--font-heading); }

/* Spelling a bite */

.jaws { display: grid; gap: 0.75rem; padding-top: 1rem; border-top: 1px solid var(--rim); }
.jaws [role="status"] { min-height: 3em; line-height: 1.5; text-align: center; }
.jaws .ready { color: var(--leaf); }
.jaws .stuck, .trial .stuck, .share [role="alert"] { color: #ff9a90; }

.compass { display: flex; align-items: center; gap: 0.4rem; }
.compass .eyebrow { margin-right: 0.5rem; }
.compass button { flex: 1; height: 2.5rem; }
.compass [aria-pressed="true"] { background: var(--cream); color: var(--ink); }
.face-east svg { rotate: 90deg; }
.face-south svg { rotate: 180deg; }
.face-west svg { rotate: 270deg; }

.spelling {
  display: flex;
  align-items: center;
  height: 3.25rem;
  padding: 0 0.4rem 0 2.6rem;
  border: 2px solid var(--rim);
  border-radius: 0.9rem;
  background: #0c0e08;
}

.spelling.ready { border-color: var(--leaf); }
.word { flex: 1; font: 700 1.7rem var(--font-heading); letter-spacing: 0.2em; text-align: center; }

.rack { display: flex; justify-content: center; gap: 0.4rem; height: 3.7rem; }

.tile {
  width: 3.4rem;
  height: 3.4rem;
  border-radius: 0.8rem;
  background: var(--cream);
  box-shadow: 0 4px #a08455;
  color: var(--ink);
  font: 700 1.8rem var(--font-heading);
  text-align: center;
  transition: translate 80ms, box-shadow 80ms;
}

.tile[aria-pressed="true"] { translate: 0 3px; background: var(--amber); box-shadow: 0 1px #a4600f; }

button.big { height: 3rem; font: 700 1.2rem var(--font-heading); }
button.big:enabled { background: var(--leaf); color: var(--ink); }
button.big:disabled { background: var(--rim); color: var(--cream); }

.tools { display: flex; flex-wrap: wrap; }
.tools button { flex: 1; }

.unsaved { color: #ff9a90; font-size: 0.85rem; text-align: center; }

.bitten {
  display: flex;
  flex-wrap: wrap;
  justify-content: center;
  gap: 0.3rem;
  min-height: 1.5rem;
  margin: 0;
  padding: 0;
  list-style: none;
}

.bitten li {
  margin: 0;
  padding: 0 0.55rem;
  border-radius: 1rem;
  background: #33301d;
  font: 700 0.8rem / 1.5rem var(--font-heading);
}

/* Getting home */

.home {
  display: grid;
  align-content: center;
  gap: 0.9rem;
  min-height: 19rem;
  border-top: 1px solid var(--rim);
  text-align: center;
}

.home h2 { color: var(--leaf); font-size: 2.4rem; }
.stars { display: flex; justify-content: center; gap: 0.15em; color: #6b6a4c; }
.stars svg { display: block; width: 1em; height: 1em; }
.stars .earned svg { color: var(--amber); fill: currentColor; }
.home .stars { font-size: 2.6rem; }
.under-par { color: var(--amber); font: 700 1.2rem var(--font-heading); }

@media (prefers-reduced-motion: no-preference) {
  .home .earned { animation: pop 400ms backwards cubic-bezier(0.3, 1.8, 0.6, 1); }
  .home .earned:nth-child(2) { animation-delay: 150ms; }
  .home .earned:nth-child(3) { animation-delay: 300ms; }
}

@keyframes pop { from { scale: 0; } }

/* Drawing a level */

.editor { gap: 0.75rem; }

.trial { display: flex; align-items: center; gap: 0.4rem; }
.trial > p { flex: 1; font-size: 0.9rem; line-height: 1.2; }
.trial > button, .trial > button.big { height: 2.5rem; }

.brushes { display: grid; grid-template-columns: repeat(5, minmax(0, 1fr)); gap: 0.2rem; }

.brushes button {
  display: grid;
  justify-items: center;
  gap: 0.1rem;
  padding: 0.25rem 0 0.1rem;
  border: 2px solid transparent;
  border-radius: 0.6rem;
  font-size: 0.75rem;
}

.brushes [aria-pressed="true"] { border-color: var(--amber); color: var(--amber); }
.brushes canvas { width: 2.2rem; height: 2.2rem; border-radius: 0.45rem; }

.keypad { display: grid; grid-template-columns: repeat(10, minmax(0, 1fr)); gap: 0.2rem; }
.keypad button { height: 2.1rem; min-height: 0; border-radius: 0.45rem; text-align: center; }
.keypad .letter { background: #5a412c; font: 700 1rem var(--font-heading); }
.keypad .way { grid-column: span 2; background: #2b2918; font-size: 0.8rem; }
.keypad [aria-pressed="true"] { background: var(--cream); color: var(--ink); }

.slides { display: flex; align-items: center; gap: 0.4rem; }
.slides button { flex: 1; }

.sizes { display: flex; justify-content: center; gap: 1rem; }
.sizes label { display: flex; align-items: center; gap: 0.5rem; }
.sizes select { width: auto; }

.share { display: grid; grid-template-columns: minmax(0, 1fr); gap: 0.5rem; }
.share form { display: grid; grid-template-columns: minmax(0, 1fr) auto; gap: 0.4rem; }
.share form > * { margin: 0; }
.share form p { grid-column: 1 / -1; }
.named { display: flex; align-items: center; justify-content: center; gap: 0.5rem; }
.named h3 { margin: 0; overflow: hidden; color: var(--amber); font-size: 1.1rem; }

/* Dialogs */

dialog {
  width: 48rem;
  max-width: calc(100vw - 1.5rem);
  border: 1px solid var(--rim);
  background: var(--shade);
  color: var(--cream);
}

dialog[open] { display: grid; gap: 0.6rem; }
dialog > * { margin: 0; }
dialog > header { display: flex; align-items: center; gap: 0.75rem; }
dialog > header h2 { flex: 1; }
dialog h3 { margin-top: 0.4rem; }
dialog ol { display: grid; gap: 0.9rem; padding-top: 0.5rem; font-size: 1rem; }
dialog .shortcuts { min-width: 13.5rem; }
.total { color: var(--amber); }

.choices { display: grid; grid-template-columns: repeat(auto-fit, minmax(5.8rem, 1fr)); gap: 0.5rem; }

.choice {
  display: grid;
  place-content: start center;
  gap: 0.2rem;
  padding: 0.55rem 0.25rem;
  border: 2px solid transparent;
  border-radius: 0.9rem;
  background: #2b2918;
  font-size: 0.8rem;
  text-align: center;
  white-space: normal;
}

.fresh { grid-template-columns: repeat(auto-fit, minmax(7rem, 1fr)); }
.fresh .choice { place-content: center; justify-items: center; font-size: 0.9rem; }
.choice:hover { background: #3b3820; }
.choice[aria-current="true"] { border-color: var(--amber); }
.choice .under-way { color: var(--leaf); font-size: 0.75rem; }
.choice b { font: 700 1.25rem var(--font-heading); }

dialog.confirm, dialog.sharing { width: 26rem; overflow-wrap: anywhere; }

.made { display: grid; gap: 0.5rem; padding: 0; list-style: none; outline: none; }
.made:empty { display: none; }
.made li { display: flex; flex-wrap: wrap; align-items: center; gap: 0.25rem 0.5rem; margin: 0; }
.made .choice { flex: 1 1 14rem; min-width: 0; overflow: hidden; }
.made .name { font-size: 1rem; }
.offers { display: flex; flex-wrap: wrap; justify-content: center; margin: auto; }
.offers button { padding-inline: 0.5rem; }

.link-box { display: grid; grid-template-columns: minmax(0, 1fr) auto; align-items: center; gap: 0.3rem 0.5rem; width: 100%; }
.link-box p { grid-column: 1 / -1; color: var(--faded); font-size: 0.85rem; }

.link-box code {
  max-height: 4.6rem;
  padding: 0.4rem 0.6rem;
  overflow-y: auto;
  border: 1px solid var(--rim);
  background: #0c0e08;
  font-size: 0.75rem;
  text-align: left;
  word-break: break-all;
  user-select: all;
}

/* On a phone that's on its side, a narrower panel stays beside the board. */

@media (30rem <= width <= 52rem) and (orientation: landscape) {
  .game { grid-template-columns: minmax(0, 1fr) min(17rem, 50%); gap: 0 0.5rem; padding: 0.5rem; }
  h1 { font-size: 1.1rem; }
  .panel { grid-template-columns: minmax(0, 1fr); padding: 0.75rem; }
  .jaws { grid-template-columns: minmax(0, 1fr); gap: 0.4rem; }
  .compass .eyebrow { display: none; }
  .word { font-size: 1.15rem; }
  .tile { flex: 0 1 auto; min-width: 0; }
  .game.drawing { grid-template-columns: minmax(0, 1fr) min(22rem, 50%); }
}

/* A short window has no room for the tip above the controls, so it goes below the tools. */

@media (width >= 30rem) and (height <= 44rem) and (orientation: landscape) {
  .panel { gap: 0.4rem; }
  .heading { display: contents; }
  .heading .tip { order: 1; }
  .bitten { order: 2; }
}

/* In a very short one, the controls shrink too, and Bite! goes beside the word. */

@media (width >= 30rem) and (height <= 37rem) and (orientation: landscape) {
  .game { padding-block: 0.4rem; }
  .game > header { padding-bottom: 0.3rem; }
  h1 { font-size: 1.1rem; }
  .panel { gap: 0.2rem; padding: 0.5rem 0.75rem; }
  .heading .eyebrow { order: 1; }
  .heading h2 { font-size: 1.05rem; }
  .tally { gap: 0 0.6rem; font-size: 0.8rem; }
  .tally b { font-size: 0.85rem; }

  .jaws { grid-template-columns: minmax(0, 1fr) 5rem; gap: 0.35rem; padding-top: 0.4rem; }
  .compass, .rack, .jaws [role="status"] { grid-column: 1 / -1; }
  .jaws [role="status"] { min-height: 2.5em; font-size: 0.85rem; line-height: 1.25; }
  .jaws > button.big { grid-area: 2 / 2; height: 2.75rem; }
  .compass button { height: 2.25rem; }
  .spelling { height: 2.75rem; padding: 0 0 0 0.4rem; }
  .word { font-size: 1.15rem; letter-spacing: 0.1em; }
  .rack { height: 2.85rem; }
  .tile { width: 2.8rem; height: 2.6rem; font-size: 1.5rem; }
  .tools button { padding-inline: 0.25rem; font-size: 0.85rem; }

  .home { gap: 0.4rem; min-height: 12rem; }
  .home h2, .home .stars { font-size: 1.5rem; }

  .editor h2 { order: 1; }
  .keypad button { height: 1.9rem; }
}

/* On a phone that's upright, the panel's parts go above and below the board. */

@media (max-width: 52rem) and (orientation: portrait), (width < 30rem) {
  .game {
    display: flex;
    flex-direction: column;
    gap: 0.25rem;
    height: auto;
    min-height: 100dvh;
    padding: 0.5rem 0.6rem;
  }

  .game > header { order: -2; gap: 0.2rem; padding: 0; }
  h1 { font-size: 1.1rem; }
  .backdrop { opacity: 0.4; }
  .panel { display: contents; }
  .refusal { order: -2; }
  .heading { order: -1; gap: 0; }
  .heading h2 { font-size: 1.15rem; }
  .home { gap: 0.4rem; min-height: 9.2rem; border: 0; }
  .home h2, .home .stars { font-size: 1.5rem; }
  .tip { font-size: 0.85rem; line-height: 1.3; }

  /* The board leaves room for the controls under it, unless that would make it too small to read. */
  .stage { flex: 1 0 min(84vw, max(16rem, 100dvh - 11rem)); margin: 0 -0.6rem; }

  .jaws { grid-template-columns: 1fr 1fr 5rem; gap: 0.4rem; padding: 0; border: 0; }
  .jaws [role="status"] { grid-area: 3 / 1 / 4 / 4; min-height: 2.6em; line-height: 1.3; }
  .compass { gap: 0.2rem; }
  .compass .eyebrow { display: none; }
  .compass button { min-width: 2.4rem; height: 2.75rem; }
  .spelling { grid-column: span 2; height: 2.75rem; padding: 0 0 0 0.4rem; }
  .word { font-size: 1.15rem; letter-spacing: 0.1em; }
  .rack { grid-column: span 2; gap: 0.3rem; height: 3.2rem; }
  .tile { width: min(3rem, 12.5vw); height: 2.8rem; font-size: 1.5rem; }

  .editor .heading { order: 1; }
  .drawing .stage { flex-basis: min(84vw, max(14rem, 100dvh - 22rem)); }
}

/* Wherever room is short, the pieces go in one row. */

@media (width <= 52rem), (height <= 44rem) {
  .brushes { display: flex; flex-wrap: wrap; gap: 0; }
  .brushes button { flex: 1; font-size: 0.62rem; }
  .brushes canvas { width: 1.7rem; height: 1.7rem; }
}

/* A touch screen's buttons are large, so the title and Levels give way to keep the header on one row. */

@media (width < 25rem) {
  h1 { font-size: 1rem; }
  .game > header button:not(.icon) svg { display: none; }
}

@media (width < 22rem) {
  h1 { font-size: 0.85rem; }
}
