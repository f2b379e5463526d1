@import "stet/look";

@palette { color: #2c6479; gray: warm }

:root {
  --font-heading: "Iowan Old Style", "Palatino Linotype", Palatino, Georgia, serif;
  --ink: #3a3128;
  --faded-ink: #6c5f4c;
  --page: #ebe1c9;
  --sheet: #fbf6e9;
  --rule: #d8cbab;
  --bright-sheet: #fffdf6;
  --note-paper: #f8ecbf;
  --warning-red: #a8321f;
  --warning-ink: #96391f;
  --good-green: #2f6f38;
  --promise-purple: #7a3d8f;
  --umber: 60 45 20;
  --lift: 0 1px 2px rgb(var(--umber) / 0.2), 0 8px 24px -10px rgb(var(--umber) / 0.35);
}

html,
body,
.game {
  background: var(--page);
  color: var(--ink);
}

/* The picture keeps its shape, so the game is only as wide as lets it all fit the window's height. */
.game {
  display: grid;
  grid-template-columns: minmax(0, 1fr) 25rem;
  grid-template-rows: auto auto 1fr;
  gap: 0.9rem 1.25rem;
  max-width: max(66rem, (100dvh - 17rem) * 1.61 + 28.75rem);
  margin: 0 auto;
  padding: 0.9rem 1.25rem;
}

.game > header {
  grid-column: 1 / -1;
  display: flex;
  align-items: center;
  justify-content: space-between;
  gap: 1rem;
}

h1 {
  font-size: 1.7rem;
  font-style: italic;
  font-weight: 500;
  letter-spacing: 0;
}

.picture {
  position: relative;
  aspect-ratio: 1000 / 620;
  overflow: hidden;
  border-radius: 10px;
  background: #f4ead2;
  box-shadow: var(--lift);
}

.picture canvas {
  position: absolute;
  inset: 0;
  width: 100%;
  height: 100%;
}

.overlay { position: absolute }

.overlay > * {
  position: absolute;
  inset: 0;
  width: 100%;
  height: 100%;
}

.neck {
  cursor: grab;
  touch-action: none;
  user-select: none;
  -webkit-user-select: none;
}

.neck:active { cursor: grabbing }

/* The color drains out of a life that has no spark. */
.stage .picture { transition: filter 1.5s }
.stage.weary .picture { filter: saturate(0.25) }

/* The panel */

.panel {
  grid-column: 2;
  grid-row: 2 / span 2;
  display: flex;
  flex-direction: column;
  gap: 0.85rem;
  padding: 1.25rem 1.4rem;
  border-radius: 10px;
  background: var(--sheet);
  box-shadow: var(--lift);
}

.game p,
.game ol { margin: 0 }

.panel [tabindex="-1"] { outline: none }

/* views/shared/sight.stet scrolls to a heading and a neck's warning, and this keeps them off the edge. */
#heading,
#due { scroll-margin-block: 0.5rem }

.panel h2 {
  font-family: var(--font-heading);
  font-size: 1.75rem;
  font-weight: 500;
  line-height: 1.15;
  letter-spacing: 0;
}

.panel .eyebrow,
.standing h3,
.promises h3 {
  color: var(--faded-ink);
  font: 600 0.72rem/1.6 var(--font-sans);
  letter-spacing: 0.07em;
  text-transform: uppercase;
}

.prompt,
.how,
.last-year { font-family: var(--font-heading) }

.prompt {
  font-size: 1.2rem;
  line-height: 1.35;
}

.how {
  display: grid;
  gap: 0.7rem;
  padding-left: 1.3rem;
  font-size: 1.1rem;
  line-height: 1.35;
}

.note {
  color: var(--faded-ink);
  font-size: 0.85rem;
}

.worn-out { color: var(--warning-ink) }

.overdue,
.found-out {
  padding-left: 0.8rem;
  border-left: 3px solid var(--warning-red);
  color: var(--warning-ink);
  font-size: 0.95rem;
}

.onward:not(.primary) { background: var(--page) }

.onward {
  min-height: 2.9rem;
  font-size: 1rem;
}

/* These two have room for their longest text, so that the choices stay put from year to year. */
.last-year { min-height: 5.6rem }
.last-year ~ .prompt[aria-live] { min-height: 6.5rem }

.last-year p {
  padding-left: 0.8rem;
  border-left: 3px solid var(--rule);
  font-size: 1.03rem;
  font-style: italic;
  line-height: 1.35;
  animation: appear 0.5s;
}

@keyframes appear { from { opacity: 0 } }

.choices {
  display: grid;
  gap: 0.45rem;
}

.choice {
  display: flex;
  align-items: center;
  justify-content: space-between;
  gap: 0.15rem 0.75rem;
  min-height: 3.1rem;
  padding: 0.35rem 0.8rem;
  border: 1px solid var(--rule);
  border-radius: 8px;
  background: var(--bright-sheet);
  font-size: 0.95rem;
  line-height: 1.3;
  text-align: start;
  cursor: pointer;
  transition: border-color 0.15s, background-color 0.15s;
}

.choice:hover:enabled {
  border-color: var(--primary);
  background: #eef5f2;
}

.choice:disabled {
  opacity: 0.4;
  cursor: not-allowed;
}

.choice.large {
  flex-direction: column;
  align-items: start;
  padding: 0.8rem;
}

.choice small,
.choice .habit-tag {
  color: var(--faded-ink);
  font-size: 0.8rem;
}

.habit-tag { white-space: nowrap }

.habit-tag i {
  display: inline-block;
  width: 0.6rem;
  height: 0.6rem;
  margin-right: 0.35rem;
  border-radius: 50%;
}

/* The kitchen */

.picture.kitchen { animation: come-to 1.4s }

@keyframes come-to { from { filter: blur(14px) brightness(1.4) } }

.spot {
  min-height: 0;
  padding: 0;
  border-radius: 8px;
  background: none;
  opacity: 1;
}

.spot:enabled { cursor: pointer }

.spot:enabled:is(:hover, :focus-visible) {
  background: rgb(255 255 255 / 0.2);
  box-shadow: 0 0 0 3px white, 0 0 14px rgb(0 0 0 / 0.4);
}

.spot:is(:enabled, .seen)::after {
  content: "?";
  position: absolute;
  top: -0.3em;
  right: -0.3em;
  width: 1.6em;
  border-radius: 50%;
  background: var(--primary);
  color: white;
  box-shadow: 0 0 0 2px white;
  font: 700 clamp(0.55rem, 1.1vw, 0.85rem) / 1.6 var(--font-sans);
  text-align: center;
}

.spot.seen::after {
  content: "✓";
  background: #8f8570;
}

#searches { margin: 0.6rem 0 0.4rem }

.hints {
  display: grid;
  grid-template-columns: repeat(auto-fill, minmax(15.5rem, 1fr));
  gap: 0.5rem;
  margin: 0;
  padding: 0;
  list-style: none;
}

.hints li {
  margin: 0;
  padding: 0.4rem 0.7rem 0.5rem;
  border-radius: 4px;
  background: var(--note-paper);
  box-shadow: 0 1px 2px rgb(var(--umber) / 0.25);
  animation: appear 0.4s;
}

.hints .photo { background: var(--bright-sheet) }
.hints small { color: var(--faded-ink); font-size: 0.74rem }
.hints p { font: 0.98rem / 1.25 var(--font-heading) }

.answer { font: 1.05rem / 1.25 var(--font-heading) }
.own-up,
.let-drop { border-style: dashed; background: none }

.reaction {
  display: grid;
  gap: 0.85rem;
  animation: appear 0.4s;
}

.reaction:is([data-verdict="caught"], [data-verdict="botched"]) h2 { color: var(--warning-red) }
.reaction:is([data-verdict="remembered"], [data-verdict="believed"], [data-verdict="kept"]) h2 { color: var(--good-green) }
.standing-now { color: var(--faded-ink) }
.said { color: var(--faded-ink); font: italic 1.05rem / 1.3 var(--font-heading) }

.truth {
  padding: 0.8rem 1rem;
  border-radius: 8px;
  background: #e6eee2;
  font: 1.08rem / 1.35 var(--font-heading);
}

/* The lakes */

.lake {
  border-radius: 50%;
  background: none;
  cursor: pointer;
}

.lake:hover {
  background: rgb(255 255 255 / 0.3);
  box-shadow: 0 0 0 2px white;
}

.diary {
  display: grid;
  gap: 0.9rem;
  max-height: max(20rem, 100dvh - 18.5rem);
  padding: 0.8rem 0.5rem 2.5rem 0;
  overflow-y: auto;
  border-top: 1px solid var(--rule);
  mask-image: linear-gradient(to top, transparent, black 3rem);
  list-style: none;
  animation: appear 1s;
}

.diary li { margin: 0 }

.diary header {
  display: flex;
  justify-content: space-between;
  color: var(--faded-ink);
  font-size: 0.78rem;
}

.diary p { font: 1.03rem / 1.3 var(--font-heading) }
.diary .dull p:not(.fell-due) { color: var(--faded-ink); font-size: 0.95rem }

.diary .you-said,
.promises .reminder {
  margin-top: 0.35rem;
  padding: 0.4rem 0.6rem;
  border-radius: 4px;
  background: var(--note-paper);
  font-size: 0.92rem;
  font-style: italic;
}

.diary p.fell-due {
  margin: 0.15rem 0 0.35rem;
  padding-left: 0.6rem;
  border-left: 3px solid var(--promise-purple);
}

/* The sea */

.picture.shore { animation: appear 2s }

.tally { display: block; margin: 0 }

.tally div {
  display: flex;
  justify-content: space-between;
  gap: 1rem;
  padding: 0.4rem 0;
  border-top: 1px solid var(--rule);
}

.tally dd { margin: 0; font-weight: 600; white-space: nowrap }

.memoir { background: var(--sheet); color: var(--ink) }
.memoir .diary { max-height: calc(100dvh - 14rem); margin-bottom: 1rem }

/* How the life stands */

.standing {
  display: grid;
  grid-template-columns: repeat(auto-fit, minmax(12.5rem, 1fr));
  gap: 1rem 1.6rem;
  align-content: start;
  font-size: 0.88rem;
}

.standing section {
  display: grid;
  gap: 0.3rem;
  align-content: start;
}

.standing small {
  color: var(--faded-ink);
  font-size: 0.72rem;
  font-weight: 400;
  letter-spacing: 0;
  text-transform: none;
}

.standing ul {
  margin: 0;
  padding: 0;
  list-style: none;
}

.standing li {
  display: flex;
  align-items: center;
  justify-content: space-between;
  gap: 0.5rem;
  margin: 0;
  line-height: 1.55;
}

.bar {
  display: flex;
  flex: 1;
  height: 0.5rem;
  overflow: hidden;
  border-radius: 1rem;
  background: var(--rule);
}

.bar i { transition: width 0.5s }
.bar .lived { background: #3f8aa3 }
.bar .skipped { background: repeating-linear-gradient(120deg, #68877a 0 3px, #b9d0bf 3px 6px) }

.habits .habit-tag { width: 7.2rem }
.habits .times { width: 1.2rem; text-align: end }
.habits .well-worn { font-weight: 700 }

.sparks {
  display: flex;
  justify-content: space-between;
  color: #c4820c;
  font-size: 1.1rem;
  line-height: 1;
}

.sparks .spent { color: var(--rule) }

.hearts {
  color: #c4432f;
  white-space: nowrap;
  animation: beat 0.6s;
}

.hearts .spent { color: #ab9c7d }

@keyframes beat { 30% { scale: 1.3 } }

/* The list of promises */

.promises { grid-column: 1 / -1 }

.promises ul {
  display: grid;
  grid-template-columns: repeat(auto-fill, minmax(min(17rem, 100%), 1fr));
  gap: 0.5rem;
  margin: 0.3rem 0 0;
  padding: 0;
  list-style: none;
}

.promises li {
  margin: 0;
  padding: 0.4rem 0.7rem 0.5rem;
  border: 1px solid var(--rule);
  border-radius: 4px;
  font-size: 0.88rem;
}

.promises header {
  display: flex;
  align-items: baseline;
  gap: 0.5rem;
}

.promises b { margin-left: auto; color: var(--warning-ink); font-size: 0.78rem }
.promises small { color: var(--faded-ink); font: 0.74rem var(--font-sans) }
.promises h3 small { letter-spacing: 0; text-transform: none }
.promises p { font: 0.98rem / 1.25 var(--font-heading) }
.promises [data-status="open"] { background: var(--sheet) }
.promises [data-status="open"] b { color: var(--promise-purple) }
.promises [data-status="kept"] b { color: var(--good-green) }

/* The layouts, which views/shared/layout.stet chooses among */

/* During a call, or at a neck that warns of one, the map makes room for the list beside the choices. */
@media (min-width: 66rem) {
  /* layout.stet reads this, so that it needn't know the width. */
  :root { --is-wide: true }

  .game:not([data-layout="usual"]) .panel { grid-column: 3; align-self: start }
  .game:not([data-layout="usual"]) .promises { grid-column: 2; grid-row: 2 / span 2 }
  .game:not([data-layout="usual"]) .promises h3 small { display: block }

  .game[data-layout="call"] { grid-template-columns: minmax(0, 1fr) 18rem 25rem }

  /* At a neck the list is narrower, so that in a window of 1280 the map keeps its words. */
  .game[data-layout="warning"] { grid-template-columns: minmax(0, 1fr) 14rem 25rem }
  .game[data-layout="warning"] .promises header { flex-wrap: wrap; row-gap: 0 }
  .game[data-layout="warning"] .promises header small { order: 1; width: 100% }
}

@media (max-width: 58rem) {
  .game {
    grid-template-columns: minmax(0, 1fr);
    grid-template-rows: none;
    gap: 0.7rem;
    padding: 0.6rem;
  }

  h1 { font-size: 1.3rem }
  .panel { grid-area: auto; gap: 0.55rem; padding: 0.85rem }
  .panel h2 { font-size: 1.4rem }
  .prompt { font-size: 1.08rem }
  .last-year { min-height: 4rem }
  .last-year p { font-size: 0.95rem }
  .last-year ~ .prompt[aria-live] { min-height: 4.4rem }
  .choice { min-height: 2.8rem }
  .standing { padding: 0.4rem }

  /* During a call, the list comes straight after it. */
  .game[data-layout="call"] .standing { order: 1 }
}

/* This has to win over every rule that animates, however specific that is. */
@media (prefers-reduced-motion: reduce) {
  *,
  ::before,
  ::after,
  ::backdrop { animation: none !important; transition: none !important }
}
