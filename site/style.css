@import "stet/look";

@palette { color: #4f46e5 }

.sign-in { width: 100%; max-width: 24rem; margin-inline: auto }
.signed-out { visibility: hidden }
.sign-in-again { width: 26rem; border: 0; background: none; box-shadow: none }
.sign-in-again[open] { display: grid; gap: 1rem }
.sign-in-again > .row { order: -1 }
.sign-in-again::backdrop { background: var(--background) }

.lobby { padding-top: 12vh }
.lobby > hgroup { display: grid; justify-items: center; text-align: center }
.lobby .brand { display: inline-flex; align-items: center; gap: .5rem; font-size: 1.5rem; font-weight: 650; color: var(--primary-text) }
.short-form { max-width: 32rem }

/* Parts that several screens share */
.manager-panel { display: grid; grid-template-columns: minmax(0, 1fr); gap: 1.25rem; padding: 0 }
.manager-panel > header { display: flex; flex-wrap: wrap; align-items: end; justify-content: space-between; gap: 1rem }
/* A name may be one word of 100 letters. */
td.wrap, .my-seat, .team-badge, .team-card, .alert, .holiday, h2 { overflow-wrap: anywhere }
@media (width >= 56rem) { td.wrap { min-width: 10rem } }
.card h2 { margin: 0; font-size: 1.05rem }
.with-icon { display: inline-flex; align-items: center; gap: .5em }
.with-icon > svg { flex: none; color: var(--muted-foreground) }
.with-sidebar { display: grid; grid-template-columns: minmax(0, 1fr) 19rem; gap: 1.5rem; align-items: start }
@media (width < 56rem) { .with-sidebar { grid-template-columns: minmax(0, 1fr) } }
.tally { display: grid; gap: .5rem; margin: 0; padding: 0; list-style: none }
.tally > li { display: flex; align-items: center; justify-content: space-between; gap: 1rem }
.boxes { display: grid; grid-template-columns: repeat(auto-fill, minmax(11rem, 1fr)); gap: .5rem }
.equipment-icons { display: inline-flex; flex-wrap: wrap; justify-content: center; gap: .2em }

/* The floor. Everything on it is sized by the width of one square. */
.floor-frame { padding: .75rem; border: 1px solid var(--border); border-radius: calc(var(--radius) * 1.5); background: var(--muted) }
.floor-frame.scrolling { overflow-x: auto }
.floor-frame.scrolling .floor { min-width: calc(var(--columns) * 3.5rem) }
.floor { container-type: inline-size; width: 100%; max-width: calc(var(--columns) * 7rem); margin-inline: auto }
.squares {
  --square: calc(100cqw / var(--columns));
  display: grid;
  grid-template: repeat(var(--rows), var(--square)) / repeat(var(--columns), var(--square));
  font-size: calc(var(--square) * .175);
}
.tile {
  position: relative; display: flex; flex-direction: column; align-items: center; justify-content: center; gap: .25em;
  width: auto; min-width: 0; height: auto; min-height: 0; margin: .18em; padding: .2em; overflow: hidden;
  border: 1px solid transparent; border-radius: .6em; font: inherit; line-height: 1.15; user-select: none;
  transition: background-color .2s, opacity .2s;
}
.tile > b { max-width: 100%; overflow: hidden; font-weight: 600; text-overflow: ellipsis; white-space: nowrap }
.tile svg { width: .9em; height: .9em }
.tile .equipment-icons { min-height: .9em; opacity: .75 }
.desk { border-color: color-mix(in oklab, var(--foreground) 22%, transparent); background: var(--card) }
.desk:hover { border-color: var(--primary) }
.desk.lifted { border: 2px dashed var(--primary); opacity: .6 }
.vacant { border: 1px dashed color-mix(in oklab, var(--foreground) 15%, transparent); color: transparent }
.vacant svg { width: 1.4em; height: 1.4em }
.vacant:is(:hover, :focus-visible, .target) { border-color: var(--primary); background: var(--card); color: var(--primary-text) }

/* Teams. Each has a hue, from which its three shades are worked out. */
.team-0 { --hue: 250 }
.team-1 { --hue: 55 }
.team-2 { --hue: 155 }
.team-3 { --hue: 350 }
.team-4 { --hue: 300 }
.team-5 { --hue: 95 }
.team-6 { --hue: 200 }
.team-7 { --hue: 22 }
.team-8 { --hue: 125 }
.team-9 { --hue: 325 }
[class*="team-"] {
  --team: oklch(.66 .15 var(--hue));
  --team-fill: light-dark(oklch(.91 .06 var(--hue)), oklch(.37 .07 var(--hue)));
  --team-ink: light-dark(oklch(.34 .09 var(--hue)), oklch(.94 .04 var(--hue)));
}
.team-none {
  --team: var(--muted-foreground);
  --team-fill: color-mix(in oklab, var(--foreground) 16%, var(--card));
  --team-ink: var(--foreground);
}
.team-badge { display: inline-block; padding: .1em .6em; border-radius: 1em; background: var(--team-fill); color: var(--team-ink); font-size: .85em; font-weight: 550 }
.team-cards { display: grid; grid-template-columns: repeat(auto-fill, minmax(min(22rem, 100%), 1fr)); gap: 1rem }
.team-card { align-content: start; border-top: 4px solid var(--team) }

/* A day's seating */
.floor-frame.zoomed { padding: 0 }
/* Zoomable shrinks to fit what's in it, so the floor takes its width from the chart. */
.chart { container-type: inline-size }
.chart .floor { width: calc(100cqw - 2px); padding: 1rem 1rem 3.25rem }
.desk > small { display: flex; align-items: center; gap: .25em; color: inherit; font-size: .78em; opacity: .8 }
.desk > small svg { width: 1.1em; height: 1.1em; fill: currentColor }
.desk.taken { border-color: var(--team); background-color: var(--team-fill); color: var(--team-ink) }
.desk.mine { background-color: var(--team-ink); color: var(--card) }
.desk[aria-pressed=true] { outline: 3px solid var(--primary); outline-offset: 1px; z-index: 1 }
/* On a small square, the name gets the room that the equipment had. */
.chart .tile { container: tile / inline-size }
@container tile (width < 2.6rem) {
  .tile .equipment-icons { display: none }
  .tile > :is(b, span) { font-size: 1.3em }
  .desk > small { font-size: 1.15em }
}
.unsuitable { background-image: repeating-linear-gradient(135deg, transparent 0 5px, color-mix(in oklab, currentColor 13%, transparent) 5px 7px) }
.swatch { width: 1.1rem; height: 1.1rem; border: 1px solid var(--muted-foreground); border-radius: 3px; color: var(--foreground) }
.my-seat { display: grid; gap: .3rem; padding: .9rem; border-radius: var(--radius); background: color-mix(in oklab, var(--primary) 11%, var(--card)) }
.my-seat h2 { color: var(--primary-text); font-size: 1.3rem }
h1 .badge { vertical-align: middle }

/* The week */
.advice { color: var(--foreground); font-size: 1.1rem }
.week { display: grid; grid-template-columns: repeat(auto-fit, minmax(9.5rem, 1fr)); gap: 1rem .75rem }
.day { position: relative; display: flex; flex-direction: column; gap: .9rem; padding: 1rem }
.day h2 a { color: inherit; text-decoration-color: var(--border) }
.day > .team-badge { position: absolute; top: -.7rem; inset-inline-end: .75rem; background: var(--team-ink); color: var(--card) }
.day.popular { border-color: var(--team); background: color-mix(in oklab, var(--team-fill) 35%, var(--card)) }
.day.past { border-style: dashed; background: none; box-shadow: none; color: var(--muted-foreground); filter: saturate(.2) }
.day-action { display: grid; gap: .4rem; margin-top: auto; text-align: center }
.day-action > * { width: 100% }
.day .holiday { font-weight: 550 }
.desk-link { border-color: transparent; background: var(--primary); color: var(--primary-foreground) }
.day .desk-link { height: auto; min-height: 2rem; white-space: normal; overflow-wrap: anywhere }
.turnout { display: grid; gap: .5rem }
.turnout b { font-size: 1.8rem; line-height: 1 }
.bar { height: .4rem; overflow: hidden; border-radius: 1rem; background: color-mix(in oklab, var(--foreground) 9%, transparent) }
.bar > div { height: 100%; background: var(--team); transition: width .3s }
.faces { display: flex; flex-wrap: wrap; align-items: center; gap: 2px; min-height: 1.75rem }
:is(.faces, td) .avatar { width: 1.75rem; height: 1.75rem; font-size: .68rem }
.tick { display: inline-grid; place-items: center; width: 1.6rem; height: 1.6rem; border-radius: 50%; background: var(--team-fill); color: var(--team-ink); vertical-align: middle }
@media (width < 40rem) {
  .faces, .ticks .avatar { display: none }
  .day { gap: .5rem }
  .ticks :is(th, td) { padding-inline: .25rem; white-space: normal }
  .ticks th * { white-space: normal }
}
.steps { display: grid; gap: .6rem; margin: 0 }

/* My days */
.my-days { display: grid; grid-template-columns: 19rem minmax(0, 44rem); gap: 1.5rem 2rem; align-items: start }
.fold { display: none }
@media (width < 56rem) {
  .my-days { grid-template-columns: minmax(0, 1fr); gap: 1rem }
  .fold { display: flex; align-items: center; justify-content: space-between; gap: 1rem; width: 100%; padding: .6rem 1rem; border: 1px solid var(--border); border-radius: var(--radius); text-align: start }
  .fold small { display: block; color: var(--muted-foreground); white-space: normal }
  .fold > .with-icon { flex: none; color: var(--primary-text) }
  .fold + * { margin-top: .5rem }
  .fold[aria-expanded=false] + *, .fold + * h2 { display: none }
  .missed-fold > .fold { border: 1px dashed var(--warning) }
}
.my-days li small { white-space: normal }
.my-days li .warning { color: var(--warning) }
.weekdays { grid-template-columns: repeat(auto-fill, minmax(7rem, 1fr)) }
.confirmed-days > h2 { margin-block: .5rem; font-size: 1.05rem }
.missed-days { border: 1px dashed var(--warning); background: none; box-shadow: none }
