/* The screens that come before a race. */
.race-cards { display: grid; grid-template-columns: repeat(auto-fill, minmax(15rem, 1fr)); gap: 1.25rem; margin-bottom: 1.25rem; padding: 0; list-style: none }
.race-card { display: grid; gap: 0.3rem; justify-items: start; align-content: start; height: 100%; padding: 0.75rem; color: inherit; text-decoration: none; overflow-wrap: anywhere }
.race-card:hover { border-color: var(--primary) }
.race-card .pond { height: 11rem; margin-bottom: 0.4rem; border-radius: 0.75rem; box-shadow: none }
.race-card h2 { margin: 0 }
.race-card text { display: none }
.race-card .badge, .winner { white-space: normal; overflow-wrap: anywhere }

.welcome { display: grid; gap: 1.5rem 4rem; align-content: center; max-width: 66rem; min-height: 100dvh; margin-inline: auto; padding: 1.5rem }
.welcome hgroup h1 { color: var(--primary-text); font-size: clamp(2.2rem, 5vw, 3.2rem); line-height: 1.05 }
.welcome hgroup p, .welcome figcaption { margin-top: 0.75rem; font-size: 1.1rem }
.welcome .sign-in h1 { font-size: 1.25rem }
.welcome figure { margin: 0; align-self: center }
.welcome figcaption { min-height: 2lh; color: var(--foreground); text-align: center }
.rules { width: 34rem }

@media (min-width: 52rem) {
  .welcome { grid-template-columns: 24rem minmax(0, 1fr) }
  .welcome figure { grid-area: 1 / 2 / 3 }
}

@media (max-width: 40rem) {
  .shell .how-label { display: none }
}
