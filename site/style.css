@import "stet/look";

/* Ballpoint blue on warm paper, with the pink of an old "While You Were Out" message pad. */
@palette { color: #2f4b9a; gray: warm }

:root {
  --background: light-dark(#fcfaf6, #171614);
  --slip: light-dark(#fde4e8, #3a252c);
  --slip-line: light-dark(#eab6c0, #6a414d);
  --slip-ink: light-dark(#8a2643, #f7bccb);
  --font-heading: "Iowan Old Style", Charter, Georgia, serif;
  --font-size: 15px;
  --radius: 10px;
}

.brand { font-family: var(--font-heading) }
.brand svg { background: var(--slip); color: var(--slip-ink) }
.card { border-radius: var(--radius) }
dialog form > :is(p, ul) { margin-block: 0 }
.short-form { max-width: 26rem }
.eyebrow { margin: 0; color: var(--muted-foreground); font: 700 .75rem/1.4 var(--font-sans); letter-spacing: .08em; text-transform: uppercase }

/* A name may be long and have no spaces, so words break anywhere. Where the look would keep a name
   on one line, that part's own rule says `white-space: normal`. */
body { overflow-wrap: anywhere }
.shell > header { overflow-wrap: normal }

/* The choices that a field offers, such as an errand's places. */
[role=option] { max-width: 100%; white-space: normal }

/* A toast is plain text, so even lines keep the date at its end together. */
.toast { text-wrap: balance }

/* A list on a card of its own. */
.panel { padding-inline: 1rem; border: 1px solid var(--border); border-radius: var(--radius); background: var(--card) }

/* A page from the pink pad. */
.slip { padding: 1rem 1.25rem; border-top: 3px dotted var(--slip-line); border-radius: 2px 2px var(--radius) var(--radius); background: var(--slip) }
.slip button:not(.primary, .link) { background: var(--card); box-shadow: 0 0 0 1px var(--slip-line) }
.slip button:not(.primary, .link):hover { box-shadow: 0 0 0 1px var(--slip-ink) }
.slip .eyebrow { color: var(--slip-ink) }

/* Dates, which move to the next line whole */

.date, .due, .ready { display: inline-block }
.ready { color: var(--foreground) }
.ready::after { content: "·"; margin-inline: .35rem }
.due-overdue { color: var(--destructive); font-weight: 600 }
.due-today { color: var(--warning); font-weight: 600 }
.group-ticked .due, .tick:has(:checked) .due { color: inherit; font-weight: inherit }

/* Signing in */

.doorstep { max-width: 32rem; padding-top: 10vh }
.doorstep:has(.welcome) { max-width: none; padding: 0 }
.problem { margin: 10vh 1rem; text-align: center }
.welcome { width: 100%; max-width: 56rem; margin-inline: auto; padding: clamp(1.5rem, 10vw - 1rem, 16vh) 1.25rem; display: grid; grid-template-columns: repeat(auto-fit, minmax(min(20rem, 100%), 1fr)); gap: 2rem; align-items: center }
.welcome .slip { padding: 2rem; rotate: -1.5deg; box-shadow: 0 10px 24px -14px #0006 }
.welcome h1 { color: var(--slip-ink); font-size: 2rem }
.welcome ol { padding: 0; list-style-position: inside }
.welcome li { margin: 0; padding-block: .7rem; border-top: 1px solid var(--slip-line) }
.welcome li::marker { color: var(--slip-ink); font-weight: 700 }
.sign-in button { width: 100% }
.sign-in { width: 100%; max-width: 24rem; margin-inline: auto }
.signed-out { visibility: hidden }
.sign-in-again { width: 26rem; border: 0; background: none; box-shadow: none }
.sign-in-again[open] { display: grid; gap: 1rem }
.sign-in-again > .row { order: -1 }
.sign-in-again::backdrop { background: var(--background) }
fieldset[name=code] { display: contents }

/* The household */

main section { border-top: 1px solid var(--border) }
.people > li { gap: .75rem; align-items: center }
.people > li > * { align-self: center; margin: 0 }
main:has(.people) > * { max-width: 44rem }

/* An invitation's row. Its date and time stay on one line, so the button drops below if need be. */
.invitations > li > div { min-width: min-content }
.invitations small { max-width: 100%; white-space: normal }
.invitations .date { white-space: nowrap }
.invitations > li > button { margin-inline-start: auto }
.invitation-link { padding: .5rem .75rem; background: var(--card); user-select: all }

/* Places */

.places { display: grid; grid-template-columns: repeat(auto-fill, minmax(min(19rem, 100%), 1fr)); gap: .75rem; padding: 0; list-style: none }
.places > li { display: flex; gap: .85rem; align-items: start; margin: 0; padding: 1rem }
.places > li > div:first-of-type { display: grid; flex: 1; gap: .15rem; justify-items: start }
.places small:not(.field-error) { color: var(--muted-foreground) }
.hours { display: grid; grid-template-columns: auto auto; gap: 0 .75rem; margin: .2rem 0; font-size: .85rem; font-variant-numeric: tabular-nums }
.hours > * { margin: 0 }
.week { display: grid; gap: .4rem }
.week > button { justify-self: start }
.day { display: grid; grid-template-columns: minmax(7.5rem, 1fr) repeat(2, minmax(0, 5.5rem)); gap: .2rem .5rem; align-items: center; min-height: 2.25rem }
.day > input { width: 100%; min-width: 0 }
.day > .field-error { grid-column: 1 / -1; order: 1 }
.place-icon { flex: none; justify-content: center; width: 2.4rem; height: 2.4rem; padding: 0; border-radius: 50% }
.place-icon svg { width: 1.15rem; height: 1.15rem }
.slip .place-icon { background: var(--card) }
.opening { display: block; margin-top: .15rem; color: var(--muted-foreground); font-size: .8rem; font-weight: 400 }
.opening.closed { color: var(--destructive) }
.titled { display: flex; gap: .75rem; align-items: center }
.titled h3 { margin: 0; font-size: 1.15rem; line-height: 1.2 }
.titled small { color: var(--muted-foreground) }

/* An errand's row, on the list and on a route */

.errand { display: grid; flex: 1; gap: .2rem; min-width: 0; font-weight: 400 }
.errand .note { color: var(--muted-foreground) }
.facts { display: flex; flex-wrap: wrap; gap: .25rem .4rem; align-items: center; margin-top: .1rem; color: var(--muted-foreground); font-size: .82rem }
.facts .badge { max-width: 100%; white-space: normal }
.repeat, .author { display: inline-block }
.repeat::before, .author::before { content: "·"; margin-inline: .35rem }
.mark-done { flex: none; align-self: center; min-height: 44px }

/* The badge that says whose run it's on. */
.runner { flex: none; align-self: center; max-width: 40%; white-space: normal }
.runner:not(.success) { background: var(--slip); color: var(--slip-ink) }

/* On a phone, that badge goes above "Done". Side by side, they'd leave no room for the errand. */
@media not (min-width: 50rem) {
  li:has(> .runner + .mark-done) { display: grid; grid-template: auto 1fr / minmax(0, 1fr) auto }
  li:has(> .runner + .mark-done) > .errand { grid-row: span 2 }
  .runner:has(+ .mark-done) { justify-self: end; max-width: none }
  .runner + .mark-done { place-self: start end }
}

/* The Errands screen */

.board { display: grid; grid-template-columns: minmax(0, 1fr); gap: 0 2rem; align-items: start }
.board > .stack { --gap: 1.25rem }
.who-is-out { display: grid; gap: .75rem }
.who-is-out:has(.outing) { margin-bottom: 1.25rem }
.outing, .who-is-out > .card { --gap: .65rem }
.outing .stops { --gap: .35rem }
.stops button { max-width: 100%; white-space: normal }
.filters { display: grid; grid-template-columns: 1fr 1fr; gap: .5rem; align-items: start; max-width: 28rem }
.filters > * { width: 100%; min-width: 0 }
.filters select { max-width: 100%; white-space: normal }
.group { display: grid; gap: .5rem }
.group-overdue .eyebrow { color: var(--destructive) }

@media (min-width: 50rem) {
  .board { grid-template-columns: minmax(0, 1fr) 19rem }
  .who-is-out { order: 1 }
}

/* An errand's form */

.place-picker { display: grid; gap: .35rem }
.due-picker { display: flex; flex-wrap: wrap; gap: .5rem; align-items: end }
.due-picker > :first-child { flex: 1 1 9rem }

/* A run: the stop picker */

.unfold { display: none; width: 100% }
.choices { display: grid; grid-template-columns: repeat(2, minmax(0, 1fr)); gap: .4rem; padding: 0; border: 0 }
.choices legend { margin-bottom: .75rem; padding: .4rem 0 }
.choice { display: flex; gap: .5rem; align-items: center; min-height: 3rem; padding: .3rem .6rem; font-size: .88rem; line-height: 1.2; border: 1px solid var(--border); border-radius: var(--radius); background: var(--card); cursor: pointer }
.choice input { flex: none; margin: 0 }
.choice .waiting { flex: none; align-self: center; margin-inline-start: auto }
.choice:has(:checked) { border-color: var(--ring); background: var(--selected) }

@media not (min-width: 50rem) {
  .folded .unfold { display: flex }
  .folded .choices { display: none }
}

/* A run: the suggestion */

.ruled { padding: 0; border-top: 1px solid var(--slip-line); list-style: none }
.ruled li { display: flex; gap: 1rem; justify-content: space-between; align-items: baseline; margin: 0; padding-block: .4rem; border-bottom: 1px solid var(--slip-line) }
.ruled .due { flex: none; font-size: .82rem }
.extra-stop > .row > :first-child { flex: 1 }
.turned-down { justify-content: space-between; margin-top: .75rem; font-size: .88rem }
.extra-stop-link { display: flex; gap: .75rem; justify-content: space-between; align-items: center; padding-block: .6rem; color: var(--slip-ink); text-decoration: none }
.extra-stop-link svg { flex: none }

/* A run: the route, and coming back */

.route > .row { min-height: 1.9rem }
.stops-in-order { gap: .75rem }
.stops-in-order > li { position: relative; padding: 0 1rem }
.stops-in-order > li > button { position: absolute; inset-block-start: 1rem; inset-inline-end: .75rem }
.stop { flex: 1; min-width: 0 }
.stop > .titled { padding-block: .75rem; padding-inline-end: 2.5rem; border-bottom: 1px solid var(--border) }
.tick { display: flex; flex: 1; gap: .9rem; align-items: center; min-width: 0; cursor: pointer }
.tick input { flex: none; width: 1.4rem; height: 1.4rem; margin: 0 }
.tick:has(:checked) strong { color: var(--muted-foreground); text-decoration: line-through }
.tally { display: grid; flex: 1; gap: .3rem; font-size: .88rem }
.tally progress { width: 100%; max-width: 16rem }
.coming-back { display: flex; gap: 1rem; align-items: center; padding: .75rem 1rem }

/* A run: where those parts go */

.run { display: grid; grid-template-columns: minmax(0, 1fr); gap: 1.5rem 2rem; align-items: start }

@media (min-width: 50rem) {
  .run { grid-template: "picker back" min-content "picker route" auto "advice route" 1fr / 23rem minmax(0, 1fr); row-gap: 0 }
  .stop-picker { grid-area: picker; margin-bottom: 1.25rem }
  .advice { grid-area: advice }
  .extra-stop-link { display: none }
  .route { grid-area: route }
  .coming-back { grid-area: back; margin-bottom: 1rem }
}
