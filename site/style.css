@import "stet/look";

/* The build works out the page's colors from this one. `stet doc PAGE-PARTS.look` has the other settings, and the classes. */
@palette { color: #0b7a4b }

.sign-in { width: 100%; max-width: 24rem; margin-inline: auto }
.signed-out { visibility: hidden }
.sign-in-again { width: 26rem; border: 0; background: none; box-shadow: none }
.sign-in-again[open] { display: grid; gap: 1rem }
.sign-in-again > .row { order: -1 }
.sign-in-again::backdrop { background: var(--background) }
fieldset[name=code] { display: contents }

.pair { display: grid; grid-template-columns: 1fr 1fr; gap: 1rem; align-items: start }
.row-buttons { display: flex; gap: 0.25rem; justify-content: end }

/* Maps, and the colors that tell teams or clusters apart. */
:root { --land: light-dark(#faf5e8, #20211c); --sea: light-dark(#cde6ee, #16303a) }
.map { border: 1px solid var(--border); border-radius: var(--radius); overflow: hidden }
.color-0 { --color: light-dark(#0b7a4b, #3ecf8e) }
.color-1 { --color: light-dark(#cf2a2a, #ff7b72) }
.color-2 { --color: light-dark(#1f5fd0, #79b0ff) }
.color-3 { --color: light-dark(#a86a00, #f5c242) }
.color-4 { --color: light-dark(#8439c7, #c79bff) }
.color-5 { --color: light-dark(#00798c, #4fd4e6) }
.color-6 { --color: light-dark(#c2267d, #ff8ac5) }
.color-7 { --color: light-dark(#6b4a2b, #c9a581) }
.faint { --color: light-dark(#9a9684, #7b7a6f) }

/* A map, with what explains it alongside. */
.beside { display: grid; gap: 2rem; align-items: start; grid-template-columns: minmax(0, 1fr) }
@media (min-width: 60rem) { .beside { grid-template-columns: minmax(0, 1fr) 23rem } }
@media screen { .stop-table { max-height: 27rem } }

.team { display: inline-flex; align-items: baseline; gap: 0.4em; color: inherit; text-decoration: none }
.team:hover { text-decoration: underline }
.swatch { flex: none; display: inline-block; width: 0.7em; height: 0.7em; border-radius: 50%; background: var(--color) }
.join-code { font: 700 1.5rem/1.2 ui-monospace, monospace; letter-spacing: 0.08em }

.ride { display: grid; gap: 2rem 3rem; align-items: start; grid-template-columns: minmax(0, 1fr) }
.ride > .stack { --gap: 2rem }
.ride section { --gap: 0.75rem }
@media (min-width: 50rem) { .ride { grid-template-columns: 24rem minmax(0, 1fr) } }
.note { font-style: italic; overflow-wrap: anywhere }
