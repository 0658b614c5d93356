@import "stet/look";
@import "./styles/pond.css";
@import "./styles/home.css";
@import "./styles/race.css";
@import "./styles/rink.css";
@import "./styles/deals.css";

@palette { color: #1769b5; gray: cool }

:root { --radius: 0.7rem; --font-heading: ui-rounded, "Nunito", "Trebuchet MS", var(--font-sans) }

body { background: linear-gradient(light-dark(#dcecfb, #0c1728), transparent 48rem) top / 100% 48rem no-repeat var(--background) }
.shell { background: none }
.shell > header .wide-only { max-width: 12rem; overflow: hidden; text-overflow: ellipsis; white-space: nowrap }

.sign-in { width: 100%; max-width: 24rem; margin-inline: auto }
.signed-out { visibility: hidden }
.sign-in-again { width: 26rem; border: 0; background: none; box-shadow: none }
.sign-in-again[open] { display: grid; gap: 1rem }
.sign-in-again > .row { order: -1 }
.sign-in-again::backdrop { background: var(--background) }
fieldset[name=code] { display: contents }
dialog, .toast { overflow-wrap: anywhere }
