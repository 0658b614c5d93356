/* Making offers, answering them, and tipping. */
.rivals { display: grid; gap: 0.6rem }
.rivals li { display: flex; align-items: center; gap: 0.5rem; min-width: 0 }
.rivals li > :is(button, .badge) { flex: none }
.route-choices { min-width: 0; display: flex; flex-wrap: wrap; gap: 0.25rem }
.route-choice { max-width: 100%; min-height: 1.5rem; height: auto; gap: 0.2rem; padding: 0 0.45rem; background: color-mix(in srgb, var(--gold) 22%, transparent); font-size: 0.78rem; white-space: normal; text-align: start }
.route-choice[aria-pressed=true], button.deal { background: var(--gold); color: #3b2a00 }
.price-picker { display: flex; align-items: center; gap: 0.3rem }
.price-picker output { justify-content: center; min-width: 2.6rem }
.who > .row { --gap: 0.4rem; flex-wrap: nowrap }
button.tip { min-height: 1.5rem; height: auto; padding: 0 0.45rem; font-size: 0.78rem }
.tipping .panel { padding: 0 }
.tipping .turn-buttons { grid-template-columns: auto 1fr }

.open-offers { display: contents }
.offer { gap: 0.5rem; border-style: dashed }
.offer.urgent { border: 2px solid var(--gold); background: color-mix(in srgb, var(--gold) 10%, var(--card)) }
.offer .terms { font-weight: 600 }

/* On a phone there's little room below the pond, so an offer that needs an answer comes first. */
@media (max-width: 52rem) {
  .offer.urgent { order: -1 }
}
