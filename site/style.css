@import "stet/look";

@palette { color: #e9b55a; gray: cool }

:root {
  --font-size: 15px;
  --font-heading: "Iowan Old Style", "Palatino Linotype", Palatino, Georgia, "Liberation Serif", serif;
  --ink: #e9f2f1;
  --faint: #9db7b9;
  --line: #ffffff1c;
  --brass: #e9b55a;
  --water: #9bdcf4;
  --night: #0b1c21;
}

/* The look's controls take the kitchen's colors in place of its grays. */
main { --background: var(--night); --card: #15303a; --muted: #132a31; --secondary: #183540; --accent: #1d3e49 }

body { background: var(--night); color: var(--ink) }

main {
  display: grid;
  grid-template: "stage title" auto "stage panel" minmax(0, 1fr) / minmax(0, 1fr) 360px;
  height: 100dvh;
  background: var(--night);
}

main > header { grid-area: title; display: flex; justify-content: space-between; align-items: center; margin: 0; padding: 14px 14px 10px 22px }
h1 { margin: 0; font-size: 1.6rem; font-weight: 500; line-height: 1.15; letter-spacing: -0.01em }
h1 em { color: var(--water) }

.stage { grid-area: stage; position: relative; overflow: hidden; background: #041013 }
.stage canvas { position: absolute; inset: 0; width: 100%; height: 100% }

#room { transition: opacity 0.6s }
.darkened #room { opacity: 0.36 }

#scene { touch-action: none; user-select: none; -webkit-tap-highlight-color: transparent }
#scene.over-comb, #scene.over-lever, #scene.over-glass { cursor: grab }
#scene.over-spout { cursor: pointer }
#scene.holding { cursor: grabbing }

/* Nothing in the panel takes its size from words or figures that change, or the controls would move. */
.panel { grid-area: panel; overflow-y: auto; padding: 0 22px 16px }
.panel section { display: grid; gap: 7px; padding: 11px 0; border-top: 1px solid var(--line) }
.panel input[type="range"] { width: 100%; accent-color: var(--brass) }

.panel input.idle { filter: saturate(0.15) }
.panel button { touch-action: manipulation }

.heading { display: flex; justify-content: space-between; align-items: baseline; gap: 12px }
.heading > :first-child { font: 600 0.95rem var(--font-sans); color: var(--ink) }
.heading > span:last-child { color: var(--faint); font-size: 0.9rem; font-variant-numeric: tabular-nums }

.heading > span.wet { color: var(--water) }

.controls { display: flex; flex-wrap: wrap; justify-content: space-between; align-items: center; gap: 8px }
.controls .tend { width: 7.3rem; padding-inline: 0 }

.tint-blue { --tint: #8dbcff }
.tint-amber { --tint: #ffb03a }
.glass .heading > :first-child { flex: none; color: var(--tint) }
/* A long reading takes two tight lines, which spill into the room above and below. */
.glass .heading { align-items: center; height: 1.3rem }
.glass .heading > span { line-height: 1; text-align: right }
.glass .heading > span > span { display: inline-block }
.panel .glass input[type="range"] { flex: 1; width: 0 }

.gauge { height: 5px; margin-bottom: 3px; border-radius: 3px; background: var(--line); overflow: hidden }
.gauge > div { height: 100%; background: var(--water) }
.gauge.charge > div { background: #c49bff }

/* The coach keeps one height, which fits its longest words. In an unusually wide font, they scroll. */
.panel section.coach { position: relative; display: block; height: 7.1rem; overflow-y: auto; padding: 11px 14px; border: 1px solid #e9b55a55; border-radius: 10px; background: #e9b55a14 }
.panel section.coach.snag { border-color: #9bdcf466; background: #9bdcf414 }
.panel .coach + section { border-top: 0 }
.coach h2 { margin-bottom: 3px; font-size: 1.2rem; font-weight: 500; color: #ffe2a3 }
.coach.snag h2 { color: var(--water) }
.coach p { margin: 0; font-size: 0.92rem; line-height: 1.38 }
.coach b { font-weight: 600; color: var(--tint, #ffab99) }

/* It's taller for as long as a challenge lasts, with the counts along the bottom. */
.panel section.coach.challenged { display: flex; flex-direction: column; justify-content: space-between; gap: 0; height: 15.1rem }
.coach p + p { margin-top: 3px }
.coach .hint { color: var(--faint) }
.counts { margin: 0; padding: 0; list-style: none; font-size: 0.92rem; line-height: 1.38; font-variant-numeric: tabular-nums }
.counts li { margin: 0 }
.beads { position: absolute; top: 19px; right: 14px; display: flex; gap: 3px }
.beads span { width: 8px; height: 8px; border: 1px solid var(--faint); border-radius: 50% }
.beads .done { border-color: var(--water); background: var(--water) }

.challenges .heading > h2 { flex: 1 }
#clock.won { color: var(--brass) }
.challenges .controls > div { display: grid; flex: auto; gap: 2px; text-align: center }
.challenges .controls button { padding-inline: 6px; font-size: 0.9rem }
.challenges [aria-current="true"] { box-shadow: inset 0 0 0 1px var(--brass); color: #ffe2a3 }
.challenges small { color: var(--faint); font-size: 0.8rem }

/* A win is announced over the picture, and the comb can still be reached through it. */
.toasts { --toasts-inset: 52px auto auto 16px; overflow: visible; pointer-events: none }
.toast { overflow: visible; border: 1px solid var(--brass); background: #2a1c05; color: #ffe2a3; font-size: 1.05rem; pointer-events: none }
.toast button { pointer-events: auto }
.trophy { position: relative; display: grid; flex: none; place-items: center; color: var(--brass) }
.trophy svg { width: 2rem; height: 2rem }
.trophy i { position: absolute; width: 7px; height: 12px; border-radius: 2px; background: var(--brass); opacity: 0; pointer-events: none; --flight: -150px }
.trophy i:nth-of-type(3n) { background: var(--water); --flight: -110px }
.trophy i:nth-of-type(3n + 1) { background: #ff7a66; --flight: -190px }
@media (prefers-reduced-motion: no-preference) { .trophy i { animation: confetti 1.4s ease-out 2 } }
@keyframes confetti { 0%, 60% { opacity: 1 } to { transform: translateY(var(--flight)) rotate(540deg) } }

/* It has room for the sums to wrap, since a panel that's scrolled to its end would move as they did. */
.panel section.books { gap: 2px; align-content: start; min-height: 20.5rem }
/* It's above the sums that it clears, so that it stays put when they stop wrapping. */
.books > button { justify-self: end; margin: 2px 0 }
.books dl { display: grid; grid-template-columns: auto 1fr; gap: 0 8px; margin: 0 0 4px; font-size: 0.85rem; color: var(--faint) }
.books dd { display: flex; flex-wrap: wrap; justify-content: end; margin: 0; text-align: right; font-variant-numeric: tabular-nums }
#pinch dd { flex-wrap: nowrap }
.books .term { display: flex }
.books i { width: 2.4ch; font-style: normal; text-align: center }
.books b, .books .term > span { min-width: 7.5ch; font-weight: 400; color: var(--ink) }
.books dd > b { color: var(--water) }

dialog.help { width: min(38rem, 100% - 24px); max-width: none; background: #10262d }
.help header { display: flex; justify-content: space-between; align-items: center }
.help b { color: var(--water) }
.help ol { columns: 15rem; column-gap: 2rem; padding: 0; list-style: decimal inside; font-size: 0.9rem }
.help dl.shortcuts { display: block; columns: 15rem; column-gap: 2rem; font-size: 0.9rem }
.help dl.shortcuts > * { break-inside: avoid }

/* On a phone, or wherever there's no room for both side by side, the picture stays in sight while
   the controls scroll under it. */
@media (max-width: 820px) and (orientation: portrait), (max-width: 560px) {
  :root { --stage-height: min(100vw * 900 / 780, 60svh); scroll-padding-top: var(--stage-height) }
  main { display: block; height: auto; min-height: 100dvh }
  main > header { padding: 6px 8px 6px 16px }
  h1 { font-size: 1.4rem }
  .stage { position: sticky; top: 0; z-index: 1; height: var(--stage-height) }
  .panel { overflow: visible; padding: 12px 16px 24px }
}
