@import "stet/look";

@palette { color: #a9d66b }

:root {
  --font-heading: "Iowan Old Style", "Palatino Linotype", Palatino, Georgia, serif;
  --font-size: 0.9375rem;
  --radius: 10px;
}

:root, body, .game { background: #0f1917 }
h1, h2, h3, p { margin: 0 }

.game {
  /* The board is as large as it can be without making the page scroll. */
  --board-width: max(38rem, (100svh - 10rem) * 1.5);
  --side-width: 21rem;
  max-width: calc(var(--board-width) + var(--side-width) + 4rem);
  margin-inline: auto;
  padding: 0.75rem 1.25rem;
}

.game > header {
  display: flex;
  flex-wrap: wrap;
  align-items: center;
  gap: 0.5rem;
  margin-bottom: 0.75rem;
}

h1 { font-size: 1.7rem; color: #f1ead0 }
h2 { font-family: var(--font-heading); font-size: 1.4rem; color: #f1ead0 }

main {
  display: grid;
  grid-template: "field brief" auto "field results" 1fr / minmax(0, 1fr) var(--side-width);
  gap: 1rem 1.5rem;
}

.brief { grid-area: brief; display: grid; gap: 0.5rem }
.table-top { grid-area: field; display: grid; gap: 0.5rem; align-content: start; grid-template-columns: minmax(0, 1fr) }

.lanes { display: flex; flex-wrap: wrap; gap: 0.25rem; margin-left: auto }
.lanes button { width: 2.4rem; flex-direction: column; gap: 0; min-width: 0; height: 2.75rem; padding: 0; line-height: 1.15 }
.lanes [aria-pressed="true"] { box-shadow: inset 0 0 0 2px var(--primary); color: var(--primary-text) }
.lanes .stars { font-size: 0.65rem }
.record { color: #ffd76a; font-size: 0.85rem }
#best { justify-self: start }
#lane-name { white-space: pre-wrap; overflow-wrap: anywhere }
.lane-actions { display: flex; flex-wrap: wrap; gap: 0.4rem }
#unshared { flex-basis: 100% }

/* A swipe on the map doesn't scroll, so it always leaves 44 px of the screen above or below it. */
.board { display: grid; grid-template-columns: minmax(0, 1fr); width: min(100%, (100svh - 90px) * 1.5); margin-inline: auto }
.board canvas { grid-area: 1 / 1; width: 100%; aspect-ratio: 3 / 2; border-radius: var(--radius) }
#field { cursor: crosshair; touch-action: none; user-select: none }

/* A drag keeps the heights that src/stillness.stet measures. The page can't grow either, since a
   scroll bar that came would push the map aside, and it doesn't scroll to follow any text. */
.dragging { height: max(var(--game-height) * 1px, 100svh); overflow-y: clip; overflow-anchor: none }
.dragging > header { height: calc(var(--header-height) * 1px) }
.dragging .brief { height: calc(var(--brief-height) * 1px) }
.dragging .toolbar { height: calc(var(--toolbar-height) * 1px) }

.toolbar { display: flex; flex-wrap: wrap; align-items: center; gap: 0.25rem 1rem }
.supply { display: flex; align-items: center; gap: 0.5rem; color: #ecd9a8; font-variant-numeric: tabular-nums }
.supply progress { width: clamp(3.5rem, 10vw, 9rem) }
#fencing { min-width: 5.2em }
#tunnels { min-width: 6.2em }
.tools { display: flex; margin-left: auto }

#coach { color: #c3cdbb; text-align: center }
#coach.refused { color: #ffb199 }

.results { grid-area: results; display: grid; gap: 0.6rem; align-content: start; grid-template-columns: minmax(0, 1fr) }
.transport { display: flex; gap: 0.5rem }
.transport button { height: 2.75rem }
#play, #done { flex: 1 }
.results [role="tab"] { flex: 1; justify-content: center }
.results [role="tabpanel"] { margin: 0; padding: 0 }
.results input { width: 100%; margin-inline: 0 }

.editor label { display: flex; align-items: center; justify-content: space-between }
.editor input { width: 60% }
.editor > button { justify-self: start }
#losses { color: #c3cdbb }
#losses.warned { color: #ffb199 }

.counts { margin-inline: 0 }
.counts :is(th, td) { padding-inline: 0.35rem; background: none }
.counts :is(td.tunneled, td.carried, td.turned-back) { font-size: 1.25rem; font-weight: 600; line-height: 1 }

/* These are the trails' colors, which are also in src/paint/trails.stet. */
.counts .tunneled { color: #8fe8c0 }
.counts .carried { color: #ffc94d }
.counts .turned-back { color: #ff8f9c }

.verdict { display: grid; gap: 0.6rem; padding: 0.9rem; border-radius: var(--radius); background: #1a2a25; text-align: center }
.stars { color: #56625b; line-height: 1 }
.stars .earned { color: #ffd76a }
.verdict .stars { font-size: 2rem; letter-spacing: 0.15em }

.notes { display: grid; gap: 0.7rem; margin: 0.4rem 0 0; padding: 0; color: #c3cdbb; font-size: 0.875rem }
.notes li { display: grid; grid-template-columns: 1.75rem 1fr }
.notes svg { margin-top: 0.15rem; font-size: 1.1rem }
.notes .shallow { color: #9df2b4 }
.notes .steep { color: #ff8f9c }
.notes .earned { color: #ffd76a }

.hint p:not(:empty) { margin-bottom: 0.4rem; color: #ecd9a8; font-style: italic }
.hint button { margin-left: -0.6rem }

.help { display: grid; gap: 0.8rem }

@media (prefers-reduced-motion: no-preference) {
  .verdict .earned { display: inline-block; animation: pop 0.45s backwards }
  .verdict .earned:nth-child(2) { animation-delay: 0.2s }
  .verdict .earned:nth-child(3) { animation-delay: 0.4s }
}

@keyframes pop {
  from { scale: 0.2 }
  60% { scale: 1.35 }
}

@media (max-width: 56rem), (max-height: 30rem) {
  .game { padding-inline: 0.5rem }
  main { grid-template: "brief" "field" "results" / minmax(0, 1fr) }
  .lanes { display: grid; grid-template-columns: repeat(8, 1fr); flex: 1 1 var(--side-width) }
  .lanes button { width: auto }
  .tools { flex-grow: 1; justify-content: space-between }
  .tools button { padding-inline: 0.35rem }
}

/* On a phone held sideways, the map and its line stay put, and the rest scrolls beside them. */
@media (min-width: 40rem) and (max-height: 30rem) {
  .game {
    --board-width: min((100svh - 3.25rem) * 1.5, 100vw - 19rem);
    max-width: 72rem;
    margin-left: 0;
    padding-left: calc(var(--board-width) + 1.25rem);
  }

  h1 { font-size: 1.3rem }
  .board, #coach { position: fixed; left: 0.5rem; width: var(--board-width) }
  .board { top: 0.5rem }
  #coach { top: calc(var(--board-width) / 1.5 + 0.75rem); font-size: 0.85rem; line-height: 1.25 }
  .tools button { padding-inline: 0.15rem; gap: 0.2rem }
  .counts :is(th, td) { padding-inline: 0.15rem; white-space: normal }
}
