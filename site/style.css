@import "stet/look";

/* The build works out the page's colors from this one. */
@palette { color: #0b7a4b }

/* A little larger than usual, since it's read on a phone by the roadside. */
:root { --font-size: 15px }

/* ## Signing in */
.sign-in { width: 100%; max-width: 24rem; margin-inline: auto }
.signed-out { visibility: hidden }
.sign-in-again { width: 26rem; border: 0; background: none; box-shadow: none }
.sign-in-again[open] { display: grid; gap: 1rem }
.sign-in-again > .row { order: -1 }
.sign-in-again::backdrop { background: var(--background) }
fieldset[name=code] { display: contents }

/* ## Layout */
.beside, .ride { display: grid; gap: 2rem; align-items: start; grid-template-columns: minmax(0, 1fr) }
.beside > section, .ride section, .network, .clusters { --gap: 0.75rem }
.ride > .stack { --gap: 2rem }
@media (min-width: 50rem) {
  .ride { column-gap: 3rem; grid-template-columns: 24rem minmax(0, 1fr) }
}
@media (min-width: 60rem) {
  .beside { grid-template-columns: minmax(0, 1fr) 23rem; grid-template-rows: auto 1fr }
  .beside.flipped { grid-template-columns: 23rem minmax(0, 1fr) }
  .side-column { grid-row: span 2 }
}
@media (max-width: 40rem) { :is(.people, #tips) li > div { flex-basis: 100% } }
@media screen { .stop-table { max-height: 27rem } }
.pair { display: grid; grid-template-columns: 1fr 1fr; gap: 1rem; align-items: start }
.row-buttons { display: flex; gap: 0.25rem; justify-content: end }
.outlook { display: grid; gap: 0.5rem }
header.compact > button { flex: none }
main > .stats { margin-bottom: 1.5rem }
h2 > small { display: inline-block; font-weight: 400 }

/* A dialog that's opened from a table's cell would otherwise be aligned as that is. */
dialog { text-align: start; white-space: normal }

/* ## The colors that tell teams or clusters apart */
.color-0, .legend { --color: light-dark(#0b7a4b, #3ecf8e) }
.color-1 { --color: light-dark(#cf2a2a, #ff7b72) }
.color-2 { --color: light-dark(#1f5fd0, #79b0ff) }
.color-3 { --color: light-dark(#a86a00, #f5c242) }
.color-4 { --color: light-dark(#8439c7, #c79bff) }
.color-5 { --color: light-dark(#00798c, #4fd4e6) }
.color-6 { --color: light-dark(#c2267d, #ff8ac5) }
.color-7 { --color: light-dark(#6b4a2b, #c9a581) }
.shared { --color: var(--foreground) }
.faint { --color: light-dark(#9a9684, #7b7a6f) }

/* ## Maps */
:root { --land: light-dark(#faf5e8, #20211c); --sea: light-dark(#cde6ee, #16303a) }
.map { border: 1px solid var(--border); border-radius: var(--radius); overflow: hidden }

/* The buttons go under the picture, since any part of it may have a stop. */
.map > .zoomable-frame { height: auto }
.map > .zoomable-buttons {
  position: static;
  display: flex;
  justify-content: end;
  padding: 0.25rem;
  border-top: 1px solid var(--border);
}
.legend {
  display: flex;
  flex-wrap: wrap;
  gap: 0.25rem 1.25rem;
  margin: 0;
  padding: 0;
  list-style: none;
  color: var(--muted-foreground);
}
.legend li { margin: 0 }
.legend li::before {
  content: "";
  display: inline-block;
  width: 1.75rem;
  margin-inline-end: 0.5rem;
  vertical-align: middle;
  border-top: 4px solid var(--color);
}
.legend .waiting::before { border-top: 2px dashed var(--muted-foreground) }
.legend .suggested::before { border-top: 4px dotted var(--foreground) }

/* ## The banner, which is painted like a trotro, with a stripe in Ghana's colors */
.banner {
  --stripe: linear-gradient(90deg, #ce1126 33.3%, #fcd116 0 66.6%, #19a463 0);
  padding: 1.5rem 1.5rem 1.9rem;
  border: 0;
  border-radius: calc(var(--radius) * 2);
  color: #fff;
  background: var(--stripe) bottom / 100% 0.4rem no-repeat #0c3b2a;
}
.banner :is(h1, p) { color: inherit }
.banner p { opacity: 0.85 }
.banner .button { border-color: transparent; background: #fcd116; color: #1c1a05; font-weight: 600 }

/* ## The leaderboard */
.leaderboard { display: grid; gap: 0.25rem; margin: 0; padding: 0; list-style: none }
.leaderboard li {
  position: relative;
  display: grid;
  grid-template-columns: 1.75rem minmax(0, 1fr) 2.75rem;
  gap: 0.75rem;
  align-items: center;
  padding: 0.6rem 0.75rem;
  border-radius: var(--radius);
}
.leaderboard li:hover { background: var(--muted) }
.leaderboard li.own { background: var(--selected) }
.leaderboard a { color: inherit; font-weight: 600; text-decoration: none; overflow-wrap: anywhere }
.leaderboard a::after { content: ""; position: absolute; inset: 0 }
.leaderboard small { color: var(--muted-foreground) }
.place {
  display: grid;
  place-items: center;
  height: 1.75rem;
  border-radius: 50%;
  background: var(--color);
  color: var(--background);
  font-weight: 700;
}
.bar { height: 0.4rem; margin-block: 0.3rem 0.15rem; border-radius: 1rem; background: var(--accent) }
.bar > div { height: 100%; border-radius: inherit; background: var(--color); transition: width 0.4s }
.score { display: grid; text-align: end; line-height: 1.1 }
.score b { font-size: 1.5rem; font-variant-numeric: tabular-nums }

/* ## Teams, clusters and links */
.team { display: inline-flex; align-items: baseline; gap: 0.4em; color: inherit; text-decoration: none }
.team:hover { text-decoration: underline }
.swatch { flex: none; width: 0.7em; height: 0.7em; border-radius: 50%; background: var(--color) }
.join-code { font: 700 1.5rem/1.2 ui-monospace, monospace; letter-spacing: 0.08em }
.cluster {
  display: grid;
  gap: 0.4rem;
  padding: 0.85rem 1rem;
  border: 1px solid var(--border);
  border-inline-start: 0.35rem solid var(--color);
  border-radius: var(--radius);
}
.cluster :is(h2, p) { margin: 0 }
.cluster h2 { display: flex; justify-content: space-between; align-items: center; font-size: 1rem }
.hint { display: grid; gap: 0.25rem; justify-items: start; padding-top: 0.5rem; border-top: 1px solid var(--border) }
.note { display: block; font-style: italic; white-space: normal; overflow-wrap: anywhere }
.logged-again { margin-top: 0.5rem; padding-inline-start: 0.75rem; border-inline-start: 2px solid var(--border) }

/* It has a line to itself, so that it's never cut short, or read as part of a name. */
.email { display: block; font: 0.8rem/1.4 ui-monospace, monospace; color: var(--muted-foreground); white-space: normal; overflow-wrap: anywhere }

/* ## A trip */
#trip { --gap: 0.75rem }
#trip > :is(h2, p) { margin: 0 }
#trip, #next-stop { scroll-margin-block: 5rem }  /* so that the bars don't cover them */
.trip-stops, .trip-lines { margin: 0; padding: 0; list-style: none; overflow-wrap: anywhere }
.trip-stops:empty { display: none }
.trip-stops li { margin: 0; counter-increment: stop }
.trip-stops .row { flex-wrap: nowrap; gap: 0.25rem }
.trip-stops .row::before { content: counter(stop); min-width: 1.25rem; color: var(--muted-foreground) }
.trip-stops .row > span { flex: 1; font-weight: 600 }
.trip-stops label { margin-block: 0.5rem }
.trip-lines li { margin: 0; padding-block: 0.5rem; border-top: 1px solid var(--border) }
.trip-lines small { display: block }
.trip-lines li > :not(label) { padding-inline-start: 1.6rem }
#undo-detail { display: grid; gap: 0.5rem; overflow-wrap: anywhere }
#undo-detail > * { margin: 0 }
