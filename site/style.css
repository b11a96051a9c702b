@import "stet/look";

@palette { color: #1d4e89; gray: warm }

/* Shallow wells are teal and deep ones are blue, on every screen. Amber always means waiting. */
:root {
  --font-heading: "Iowan Old Style", Charter, Georgia, serif;
  --font-size: 15px;
  --shallow: light-dark(#0b7f76, #4fd1c0);
  --deep: light-dark(#1d3f8f, #94b4ff);
  --sky: light-dark(#eef4fa, #1c232c);
  --soil: light-dark(#ecdcbf, #463c2d);
  --upper-aquifer: light-dark(#cdebe5, #1f4440);
  --clay: light-dark(#e0cba8, #3a3125);
  --lower-aquifer: light-dark(#c9d9f3, #22335a);
}

.shallow { --depth: var(--shallow) }
.deep { --depth: var(--deep) }

/* The look spaces these as prose, but here they hold short facts. */
:is(article, address) :is(header, h2, h3, p) { max-width: none; margin: 0 }

/* The frame */
.logo { width: 1.5rem; height: 1.5rem; stroke-width: 3.5; stroke-linecap: round }
.logo path { stroke: var(--depth, #b08a52) }
.account { display: flex; align-items: center; gap: .5rem; color: inherit; line-height: 1.2; text-decoration: none }
.account small { display: block; color: var(--muted-foreground) }
.brand { flex: none; white-space: nowrap }

@media (width < 64rem) { .account .who { display: none } }

/* Signing in */
.welcome { display: flex; flex-wrap: wrap; place-content: center; align-items: center; gap: 2rem 4rem; min-height: 100dvh; padding: 1.25rem }
.welcome > .stack { flex: 0 1 30rem }
.welcome h1 { font-size: 2.5rem }
.sign-in { width: 100%; max-width: 24rem }
.signed-out { visibility: hidden }
.sign-in-again { width: 26rem; border: 0; background: none; box-shadow: none }
.sign-in-again[open] { display: grid; gap: 1rem }
.sign-in-again > .row { order: -1 }
.sign-in-again::backdrop { background: var(--background) }

/* Forms */
.short-form { max-width: 30rem }
.long-form { max-width: 38rem }
.two-up { grid-template-columns: 1fr 1fr }
.draft > button + button { margin-inline-start: calc(2 * var(--spacing)) }
.namesakes { padding: .75rem 1rem; border: 1px solid var(--warning-mark); border-radius: var(--radius) }
.hint { display: block; margin-top: .25rem; color: var(--muted-foreground) }
.choices { display: grid; gap: .5rem }
.choices label { margin: 0; padding: .6rem .75rem; border: 1px solid var(--border); border-radius: var(--radius); cursor: pointer }
.choices label:has(:checked) { border-color: var(--ring); background: var(--selected) }
.choices small { display: block; color: var(--muted-foreground) }

/* The team */
.people li { align-items: start; gap: .75rem }
.invite { min-width: min(20rem, 100%) }
.people .row { margin-top: .35rem }

/* Wells and their owners */
.well-link { color: inherit; font-weight: 600; text-decoration: none; overflow-wrap: anywhere }
.well-link:hover { text-decoration: underline }
.depth { display: inline-flex; align-items: center; gap: .4em; color: var(--depth); font-weight: 600; white-space: nowrap }
.depth::before { content: ""; width: .45em; height: 1.1em; border-radius: .15em; background: linear-gradient(var(--depth) var(--reach, 100%), var(--accent) 0) }
.depth.shallow { --reach: 45% }
.twins, .needs-position { display: block; font-size: .9em; font-weight: 600 }
.twins a { color: inherit; white-space: nowrap }
.owners { border-color: var(--depth) }
.owners h2 { color: var(--depth) }
.count { margin-inline-start: .25em; color: var(--muted-foreground); font-weight: 400 }
.private { padding: 1rem; border-radius: var(--radius); background: var(--secondary) }
.private button { border: 1px solid var(--input); background: var(--card) }
.locating.danger { color: var(--destructive) }
.facts { display: grid; gap: .35rem; font-style: normal }
.facts p, .lock-note { display: flex; gap: .5rem; overflow-wrap: anywhere }
.facts svg, .lock-note svg { flex: none; margin-top: .2em; color: var(--muted-foreground) }
.lock-note { color: var(--muted-foreground); font-size: .9em }

/* An owner's history */
.history { margin-inline-start: .3rem; padding: 0; list-style: none }
.history li { position: relative; display: grid; margin: 0; padding: 0 0 1rem 1.25rem; border-inline-start: 2px solid var(--border) }
.history li:last-child { border-color: transparent }
.history li::before { content: ""; position: absolute; inset: .35rem auto auto -6px; width: 10px; height: 10px; border-radius: 50%; background: var(--input) }
.history li:first-child::before { background: var(--primary) }
.history small { color: var(--muted-foreground) }
.history p { margin-top: .25rem; white-space: pre-wrap; overflow-wrap: anywhere }

/* Pairs */
.pairs { display: grid; gap: .5rem; padding: 0; list-style: none }
.pairs li { display: grid; grid-template-columns: 1fr auto 1fr 11rem; align-items: center; gap: .5rem 1.5rem; margin: 0; padding: .75rem 1rem; border: 1px solid var(--border); border-radius: var(--radius); background: var(--card) }
.pairs li > :last-child { justify-self: end }
.pairs small { display: flex; flex-wrap: wrap; gap: 0 .75rem; color: var(--muted-foreground) }
.pairs .suggested { border: 1px dashed var(--ring) }
.between { display: grid; justify-items: center; gap: .15rem; text-align: center }
.pairs:has(.distance) .between { width: 6.5rem }
.distance { font-size: .9em }
td .too-far { margin-inline-start: .5rem }
.confirmed .between > svg { color: var(--success) }

@media (width < 44rem) {
  .pairs li { grid-template-columns: 1fr auto 1fr; column-gap: .75rem }
  .pairs li > :last-child { grid-column: 1 / -1 }
  .pairs:has(.distance) .between { width: 4rem }
  .between .too-far { height: auto; white-space: normal }
}

/* Visits */
.round { gap: 2rem }
.round section { padding-top: .75rem; border-top: 2px solid var(--foreground) }
.stop { display: grid; grid-template-columns: minmax(0, 1fr) auto; gap: .6rem 1rem; padding: 1rem }
.stop > * { grid-column: 1 / -1; margin: 0 }
.stop h3 { font-size: 1.1rem }
.stop .row { gap: .25rem .75rem; margin-top: .25rem }
.round .completes_pair { border-color: var(--primary) }
.completes_pair .stop { border-color: var(--ring) }
.last-visit { padding-top: .6rem; border-top: 1px solid var(--border); color: var(--muted-foreground); overflow-wrap: anywhere }
.waiting { min-width: min(20rem, 100%); border-color: var(--warning-mark) }
.waiting article { display: grid; gap: .35rem; padding: .85rem 1rem; border-radius: var(--radius); background: var(--warning-soft) }
.waiting h3 { display: flex; align-items: center; gap: .4rem; color: var(--warning); font-size: .9em }
.waiting small, .waiting footer a { white-space: nowrap }
.waiting small, .waiting footer { color: var(--muted-foreground); font-size: .9em }

@media (width >= 44rem) {
  .stop > :first-child { grid-area: 1 / 1 }
  .stop > button { grid-area: 1 / 2; align-self: start }
}

/* Neighborhoods */
.stats { display: grid; grid-template-columns: repeat(auto-fit, minmax(8.5rem, 1fr)) }
.cards { display: grid; grid-template-columns: repeat(auto-fill, minmax(min(20rem, 100%), 1fr)); gap: 1rem }
.place { position: relative; display: grid; align-content: start; gap: .75rem; padding: 1rem }
.place > * { margin: 0 }
.place:hover { border-color: var(--ring) }
.place header { display: flex; justify-content: space-between; gap: 1rem }
.place a { color: inherit; text-decoration: none; overflow-wrap: anywhere }
.place a::after { content: ""; position: absolute; inset: 0 }
.score { font: 600 1.4rem var(--font-heading); white-space: nowrap }
.next-step { display: flex; flex-wrap: wrap; align-items: center; gap: .35rem .5rem }
.next-step > :first-child { margin-inline-end: auto }
.caption { justify-content: space-between }

/* The drawing of a neighborhood's pairs. If they take several rows, the layers repeat. */
.cross-section {
  display: flex; flex-wrap: wrap; justify-content: space-evenly; min-height: 8rem; border-radius: var(--radius);
  background: linear-gradient(
    var(--sky) 18%, var(--soil) 0 32%, var(--upper-aquifer) 0 50%, var(--clay) 0 76%, var(--lower-aquifer) 0
  ) top / 100% 8rem;
}
.slot { position: relative; display: flex; gap: .75rem; height: 8rem; padding: .9rem .6rem 0 }
.slot.tied::before { content: ""; position: absolute; inset: 1.75rem 1.4rem auto; border-top: 3px solid var(--foreground) }
.bore { width: .85rem; height: 6.5rem; border: 2px solid var(--depth); border-radius: .25rem }
.dense .slot { gap: .15rem; padding-inline: .3rem }
.dense .slot.tied::before { inset-inline: .8rem }
.dense .bore { width: .5rem; border-width: 1px }
.bore.shallow { height: 2.7rem }
.bore[data-fill=paired] { background: var(--depth) }
.bore[data-fill=ready] { background: repeating-linear-gradient(135deg, var(--depth) 0 2px, var(--card) 2px 5px) }
.bore[data-fill=alone] { border-color: #9a6200; background: #ffb51f }
.bore[data-fill=missing] { border: 1px dashed var(--muted-foreground) }
.legend, .legend > span { display: flex; flex-wrap: wrap; align-items: center; gap: .25rem .4rem }
.legend { column-gap: 1.25rem; color: var(--muted-foreground); font-size: .9em }
.stats + .legend { margin-top: 2rem }
.legend .bore { height: 1.1rem }

/* The drawing on the welcome screen */
.ground { display: block; width: 100%; border-radius: var(--radius) }
.ground text { fill: var(--foreground); font-size: 11px }
.ground :is(.shallow, .deep) { fill: var(--depth) }
.sky { fill: var(--sky) }
.buildings { fill: light-dark(#cfd8e3, #37424f) }
.soil { fill: var(--soil) }
.upper-aquifer { fill: var(--upper-aquifer) }
.clay { fill: var(--clay) }
.lower-aquifer { fill: var(--lower-aquifer) }
.tie { fill: none; stroke: var(--foreground); stroke-width: 2 }
