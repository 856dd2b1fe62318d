@import "stet/look";

/* The blue of station signs. The build works out the page's other colors from it. */
@palette { color: #1d4f9c; gray: cool }

:root {
  --crowded: light-dark(#e8590c, #ff8f4d);
  --crowded-text: light-dark(#b8430a, #ffa570);
}

.cards { display: grid; gap: 1rem; grid-template-columns: repeat(auto-fill, minmax(min(19rem, 100%), 1fr)); align-items: start }
.form-card { max-width: 32rem }
:is(.stack, .departure) > :is(hgroup, p) { margin: 0 }
.empty > .row { margin-top: 1rem }
.results > .alert { max-width: none }

/* A strip map. Each stop has a ring, and the track runs behind it from the first ring to the last. */
.route { list-style: none; margin: 0; padding: 0 }
.route > li { --ring-at: 50%; position: relative; margin: 0; padding-block: .25rem; padding-inline-start: 1.75rem; overflow-wrap: anywhere }
.route > li::before, .route > li::after { content: ""; position: absolute; box-sizing: border-box }
.route > li::before { inset-block: 0; inset-inline-start: 6px; width: 4px; background: var(--chart-1) }
.route > li:first-child::before { top: var(--ring-at) }
.route > li:last-child::before { height: var(--ring-at) }
.route > li:only-child::before { content: none }
.route > li::after {
  top: calc(var(--ring-at) - 7px); inset-inline-start: 1px; width: 14px; height: 14px;
  border: 3px solid var(--chart-1); border-radius: 50%; background: var(--card);
}

.sign-in { width: 100%; max-width: 24rem; margin-inline: auto }
.signed-out { visibility: hidden }
.sign-in-again { width: 26rem; border: 0; background: none; box-shadow: none }
.sign-in-again[open] { display: grid; gap: 1rem }
.sign-in-again > .row { order: -1 }
.sign-in-again::backdrop { background: var(--background) }

form:has(> .form-with-map) { max-width: none }
.form-with-map { display: grid; gap: 2rem; align-items: start; max-width: 56rem }
.station-list { min-height: 14rem; max-height: none }
@media (min-width: 48rem) { .form-with-map { grid-template-columns: 3fr 2fr } }

.spaced { --gap: 2rem }
.spaced > * { --gap: 1rem }

/* The link in this card's heading covers all of it. */
.card.linked { position: relative }
.card.linked:hover { border-color: var(--ring) }
.card.linked h2 a { color: inherit; text-decoration: none }
.card.linked h2 a::after { content: ""; position: absolute; inset: 0 }

/* Head counts. A form's messages go under its row, at the full width. */
.counts { max-width: 38rem }
.counts .route > li { --ring-at: 2rem; display: grid; grid-template-columns: 1fr 5.5rem auto; align-items: center; gap: 0 .5rem }
.counts .number { grid-column: 2 / -1; text-align: end }
.count-station { display: grid; align-content: center; min-height: 3.5rem }
.count-form { display: contents }
.count-form > input { grid-area: 1 / 2; width: 100%; min-width: 0; text-align: end; font-variant-numeric: tabular-nums }
.count-form > button { grid-area: 1 / 3; align-self: center }
.count-form > :not(input, button) { grid-column: 1 / -1; margin-bottom: .5rem }

.survey-picker input { width: 100% }
.in-studies { gap: .25rem 1rem }
.in-studies, .study-name { overflow-wrap: anywhere }

.reply-times { max-width: 44rem }

/* The riders' pages */
main.public { width: 100%; max-width: 36rem; margin-inline: auto; padding-inline: 1rem }
.hero { padding-block: 1.5rem .5rem }
.hero h1 { font-size: clamp(1.9rem, 7vw, 2.75rem); line-height: 1.1; letter-spacing: -.02em }
.hero p { margin-top: .75rem; font-size: 1.1rem }
.departure { display: flex; align-items: center; justify-content: space-between; gap: 1rem; border-inline-start: 6px solid var(--chart-1) }

.journey-form .route > li { display: grid; grid-template-columns: 1fr 5.5rem 5.5rem; align-items: center; gap: .5rem; min-height: 3.25rem }
.journey-form .route > li { --track-above: var(--border); --track-below: var(--border) }
.journey-form .route > .ridden:not(.boarded) { --track-above: var(--chart-1) }
.journey-form .route > .ridden:not(.got-off) { --track-below: var(--chart-1) }
.journey-form .route > li::before { background: linear-gradient(var(--track-above) 50%, var(--track-below) 50%) }
.journey-form .route > li:first-child::before { background: var(--track-below) }
.journey-form .route > li:last-child::before { background: var(--track-above) }
.journey-form .route > li:not(.ridden, .boarded, .got-off)::after { border-color: var(--input) }
.journey-form .route > :is(.boarded, .got-off) { font-weight: 600 }
.journey-form .route > :is(.boarded, .got-off)::after { background: var(--chart-1) }

/* A radio button that looks like a button. The input itself covers it, unseen. */
.pill {
  position: relative; display: flex; align-items: center; justify-content: center; min-height: 2.6rem; margin: 0; padding: 0;
  border: 1px solid var(--input); border-radius: 2rem; font-size: .9rem; font-weight: 500;
}
.pill.last { grid-column: 3 }
.pill input { position: absolute; inset: 0; width: 100%; height: 100%; margin: 0; opacity: 0; cursor: pointer }
.pill:hover { background: var(--selected) }
.pill:has(:checked) { border-color: var(--primary); background: var(--primary); color: var(--primary-foreground) }
.pill:has(:focus-visible) { outline: 2px solid var(--ring); outline-offset: 2px }
.pill:has(:disabled) { opacity: .25; pointer-events: none }

.send-bar { position: sticky; bottom: 0; flex-wrap: nowrap; padding-block: .75rem; border-top: 1px solid var(--border); background: var(--background) }
.send-bar strong { flex: 1 }
.send-bar .primary { min-width: 7rem; min-height: 2.75rem }
.receipt h2 { display: flex; align-items: center; gap: .5rem; color: var(--success) }
.receipt .journey { font-size: 1.5rem; font-weight: 650; line-height: 1.2 }

/* A survey's main finding is set like a station's sign. */
.headline {
  display: flex; flex-wrap: wrap; align-items: center; justify-content: space-between; gap: 1.25rem 3rem; padding: 1.5rem;
  border-radius: var(--radius); border-bottom: 5px solid var(--crowded); background: #14315f; color: #fff; print-color-adjust: exact;
}
.headline :is(p, dt) { margin: 0; color: #c9d8f2 }
.headline h2 { margin: .1rem 0 .25rem; font-size: clamp(1.5rem, 4vw, 2.1rem); line-height: 1.15; color: inherit }
.headline dl { display: flex; flex-wrap: wrap; gap: .5rem clamp(1.25rem, 4vw, 2.5rem); margin: 0 }
.headline dt { font-size: .85rem; font-weight: 400 }
.headline dd { margin: 0; font-size: 1.6rem; font-weight: 600; color: inherit; font-variant-numeric: tabular-nums }

.chart-and-needs { display: grid; grid-template-columns: minmax(0, 1fr); gap: 1rem; align-items: start }
@media (min-width: 60rem) { .chart-and-needs { grid-template-columns: minmax(0, 1fr) 21rem } }

.trips th { white-space: normal; vertical-align: bottom; padding-block: .4rem }
.trips th * { white-space: inherit }
.trips .origin { display: block; width: max-content; max-width: min(14rem, 36vw); padding-block: .25rem; white-space: normal; overflow-wrap: anywhere }
.heat { display: inline-block; min-width: 3rem; padding: .3rem .5rem; border-radius: 4px; background: color-mix(in srgb, var(--chart-1) var(--heat), transparent) }

.profile { display: flex; align-items: end; gap: 2px; height: 4.5rem; border-bottom: 3px solid var(--foreground) }
.profile span { flex: 1; background: var(--chart-1) }
.profile .peak { background: var(--crowded) }
