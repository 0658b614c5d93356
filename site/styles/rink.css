/* A race that has started. */
.shell:has(.rink) > header { padding-inline: max(clamp(0.5rem, 2vw, 1.5rem), (100% - 89rem) / 2) }
.rink h1 { font-size: 1.35rem; scroll-margin-top: 6rem }
.rink > .stack { --gap: 1rem }

@media (min-width: 52rem) {
  .rink { grid-template: "header header" "pond controls" auto "company controls" auto "story controls" 1fr / minmax(0, 1fr) 21.5rem }
  .rink:has(> .cup) { grid-template: "header header" "pond controls" auto "cup controls" auto "company controls" auto "story controls" 1fr / minmax(0, 1fr) 21.5rem }
  .rink > .pond { grid-area: pond }
  .cup { grid-area: cup }
  .controls { grid-area: controls }
  .rink > .company { grid-area: company }
  .story { grid-area: story }

  /* Once a heat is over, the table and "Ready" come first, so that no long names push them out of sight. */
  .rink.standings:has(> .cup) { grid-template-areas: "header header" "cup controls" "pond controls" "company controls" "story controls" }
  .rink.standings > .pond { max-height: max(16rem, calc(100dvh - 30rem)) }
  .standings .turn { order: -1 }
}

@media (min-width: 76rem) {
  .rink { grid-template: "header header header" "company pond controls" auto "company story controls" 1fr / 16rem minmax(0, 1fr) 21.5rem }
  .rink:has(> .cup) { grid-template: "header header header" "company pond controls" auto "company cup controls" auto "company story controls" 1fr / 16rem minmax(0, 1fr) 21.5rem }
  .rink.standings:has(> .cup) { grid-template-areas: "header header header" "company cup controls" "company pond controls" "company story controls" }
}

.turn.mine { border-color: var(--primary); box-shadow: 0 0 0 2px color-mix(in srgb, var(--primary) 35%, transparent) }
.turn.mine h2 { color: var(--primary-text) }
.turn [role=timer] { font-variant-numeric: tabular-nums }
.aiming { display: flex; align-items: center; gap: 1rem }
.forecast { color: var(--muted-foreground) }
.turn-buttons { display: grid; grid-template-columns: 1fr auto; gap: 0.5rem }
.arrows { display: grid; grid-template: repeat(3, 2.6rem) / repeat(3, 2.6rem); gap: 0.2rem }
.arrows .portrait { grid-area: 2 / 2 }
.arrows button { width: 100%; height: 100% }
.arrows button.scores { background: var(--gold); color: #3b2a00 }
.arrows button[aria-pressed=true] { background: var(--primary); color: var(--primary-foreground) }
.north_east svg { rotate: 45deg }
.east svg { rotate: 90deg }
.south_east svg { rotate: 135deg }
.south svg { rotate: 180deg }
.south_west svg { rotate: 225deg }
.west svg { rotate: 270deg }
.north_west svg { rotate: 315deg }

.scoreboard li { display: grid; grid-template-columns: auto auto minmax(0, 1fr) auto; align-items: center; margin-inline: -0.5rem; padding: 0.3rem 0.5rem; border-radius: var(--radius) }
.scoreboard li.active { background: color-mix(in srgb, var(--wool) 13%, transparent) }
.who { display: grid; flex: 1; min-width: 0 }

/* Only a name's stem is ever cut off, so that its number stays. */
.who .name { display: flex; align-items: last baseline; column-gap: 0.3em; min-width: 0 }
.name > :not(.stem) { flex: none; white-space: nowrap }
:is(.rivals, .readiness) .stem { overflow: hidden; text-overflow: ellipsis; white-space: nowrap }
.scoreboard .name:not(.long) { display: block }
.scoreboard .long .stem { display: -webkit-box; -webkit-box-orient: vertical; -webkit-line-clamp: 2; overflow: hidden }

/* A name has the rest of its row to itself, with the flags and the purse below. */
.scoreboard :is(.place, .portrait) { grid-row: 1 / 3; margin-inline-end: 0.5rem }
.scoreboard li > .portrait { grid-column: 2 }
.scoreboard .who { grid-area: 1 / 3 / 3 / 5; grid-template: subgrid / subgrid }
.scoreboard .name { grid-column: 1 / 3 }
.scoreboard li > .purse { grid-area: 2 / 4 }

.tally { display: flex; color: color-mix(in srgb, var(--muted-foreground) 45%, transparent); line-height: 1 }
.tally .won { color: #b97d05 }
.tally .won svg { fill: var(--gold) }
.purse { display: inline-flex; align-items: center; gap: 0.3rem; font-weight: 700; font-variant-numeric: tabular-nums; white-space: nowrap }
.coin { width: 1.05rem; height: 1.05rem; border: 2px solid #c88a08; border-radius: 50%; background: var(--gold); box-shadow: inset 0 0 0 2px #ffe08a }

.story ol { max-height: 14rem; overflow-y: auto }
.story li { display: flex; align-items: baseline; gap: 0.5rem; padding-block: 0.2rem }
.story li::before { content: ""; flex: none; width: 0.55rem; height: 0.55rem; border-radius: 50%; background: var(--wool) }
.story li small { flex: none; margin-inline-start: auto }
.story .notable span { font-weight: 700 }

.result { justify-items: center; padding-block: 1.5rem; border: 2px solid var(--gold); background: radial-gradient(circle at 50% 20%, color-mix(in srgb, var(--gold) 30%, transparent), transparent 65%), var(--card); text-align: center }
.result h2 { display: flex; align-items: center; gap: 0.5rem; font-size: 1.5rem }
.podium { display: flex; flex-wrap: wrap; justify-content: center }
.podium .portrait { width: 6rem; height: 6rem }
.place { flex: none; width: 1.6rem; font-weight: 700 }
.cup { container-type: inline-size }
.cup :is(th, td) { padding: 0.25rem 0.3rem; overflow-wrap: normal }
.cup thead :is(th, th *) { white-space: normal }
.cup .entrant { display: flex; flex-wrap: wrap; align-items: center; gap: 0.3rem }
.cup .entrant .portrait { width: 1.75rem; height: 1.75rem }
.cup .entrant strong { flex: none; width: max-content; max-width: 8rem; white-space: normal; overflow-wrap: anywhere }
.readiness li { display: flex; align-items: center; gap: 0.5rem }

/* Six rows fit in a window that's 800 high, whatever the names. */
@container (min-width: 33rem) {
  .standings .cup .entrant { flex-wrap: nowrap }
  .standings .cup .entrant strong { display: flex; flex-wrap: wrap; column-gap: 0.3em; max-width: 6rem }
  .standings .cup .stem { display: -webkit-box; -webkit-box-orient: vertical; -webkit-line-clamp: 3; overflow: hidden }
}

/* Six heats only just fit on a phone, or between the two columns. */
@container (max-width: 28rem) {
  .cup :is(th, td) { padding-inline: 0.1rem }
  .cup thead th { font-size: 0.7rem }
  .cup .entrant { padding-inline-start: 0.3rem }
  .cup .entrant strong { max-width: 4.5rem }
  .cup .entrant .portrait { display: none }
}

@media (prefers-reduced-motion: no-preference) {
  .podium .portrait { animation: twirl 1.4s ease-in-out 3 }
}

@keyframes twirl {
  50% { translate: 0 -0.75rem; scale: -1 1 }
}
