/* The screens that come before a race. */
.race-cards { display: grid; grid-template-columns: repeat(auto-fill, minmax(15rem, 1fr)); gap: 1rem; padding: 0; list-style: none }
.race-card { display: grid; gap: 0.3rem; justify-items: start; align-content: start; height: 100%; padding: 0.75rem; color: inherit; text-decoration: none; overflow-wrap: anywhere }
.race-card:hover { border-color: var(--primary) }
.race-card .pond { height: 11rem; margin-bottom: 0.4rem; border-radius: 0.75rem }
.race-card text { display: none }
