/* A race's screen, before and after the start. */
.arena { display: grid; gap: 1rem 1.25rem; align-content: start; align-items: start; width: 100%; max-width: 92rem; margin-inline: auto; padding: 1rem clamp(0.5rem, 2vw, 1.5rem) 2rem; outline: none }
.arena > * { min-width: 0 }
.arena > header { grid-column: 1 / -1; display: flex; flex-wrap: wrap; gap: 0.25rem 0.75rem; align-items: center; overflow-wrap: anywhere }
.arena > header > h1, .panel :is(h2, p), .invitation :is(h2, p) { margin: 0 }
.arena h2 { font-size: 1rem }
.arena .pond { max-height: max(22rem, calc(100dvh - 14.5rem)) }
.arena :is(ol, ul) { margin: 0; padding: 0; list-style: none }
.panel { display: grid; grid-template-columns: minmax(0, 1fr); gap: 0.65rem; padding: 1rem; overflow-wrap: anywhere }

.lobby { max-width: 74rem }
.lobby .pond { max-height: max(22rem, calc(100dvh - 17.5rem)) }
.course .row > button, .arena > header .badge { background: var(--card); box-shadow: 0 0 0 1px var(--border) }
.course .segmented { box-shadow: 0 0 0 1px var(--border) }
.panel .segmented > button { flex: 1 }
.invitation { display: flex; justify-content: space-between; align-items: center; gap: 0.5rem; padding: 1rem }
.race-code { color: var(--primary-text); font: 700 1.5rem ui-monospace, monospace; letter-spacing: 0.05em }
.lineup li { display: flex; align-items: center; gap: 0.5rem }
.lineup strong { flex: 1 }
.flag-spot { fill: transparent; cursor: pointer; outline: none }
.flag-spot:hover { fill: #fff6 }
.flag-spot:focus-visible { stroke: var(--ink); stroke-width: 4 }

@media (min-width: 52rem) {
  .lobby { grid-template-columns: minmax(0, 1fr) 21rem }
}

.chat .lines { display: grid; gap: 0.3rem; justify-items: start; max-height: 14rem; overflow-y: auto }
.chat .lines p { padding: 0.3rem 0.6rem; border-radius: var(--radius); background: var(--muted) }
.chat .lines p.mine { justify-self: end; background: color-mix(in srgb, var(--primary) 16%, transparent) }
.chat .lines p.former { border: 1px dashed var(--muted-foreground); background: none; font-style: italic }
.chat form { display: grid; grid-template-columns: minmax(0, 1fr) auto; align-items: start; gap: 0.4rem; max-width: none }
.chat input { width: 100% }
