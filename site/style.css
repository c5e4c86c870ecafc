@import "stet/look";
@palette { color: #7c8cff }

:root {
  --font-size: 14px; --radius: 10px; --glass: rgb(9 14 30 / 0.78); --edge: rgb(140 165 230 / 0.2);
  --rainbow-start: #ff4a4a; --rainbow: var(--rainbow-start), #ff9330, #f5e03c, #4fe86a, #2fdcf5, #5584ff, #c062ff;
}
html, body { margin: 0; height: 100%; overflow: hidden; background: #040814; }

/* The canvas fills the window. The grid lies over it, and only its controls take the pointer. */
canvas, .labels, .marks { position: fixed; inset: 0; width: 100%; height: 100%; }
canvas { touch-action: none; }
canvas.pointing { cursor: pointer; }
main {
  position: fixed; inset: 0; display: grid; background: none; color: #dfe6fa; user-select: none;
  grid-template: "side settings" auto "side stage" minmax(0, 1fr) "side tools" auto / 356px minmax(0, 1fr);
}
#stage { grid-area: stage; position: relative; display: grid; place-items: center; margin: 0 20px 0 4px; pointer-events: none; }

aside {
  grid-area: side; position: relative; display: flex; flex-direction: column; gap: 14px;
  padding: 20px 16px 16px 24px; overflow-y: auto; scrollbar-width: thin;
  background: linear-gradient(90deg, rgb(3 6 16 / 0.9), rgb(3 6 16 / 0.8) 88%, transparent);
}
aside > * { flex: none; }
aside p { margin: 0; }
h1 { margin: 0; font-size: 1.7rem; font-weight: 300; letter-spacing: -0.01em; white-space: nowrap; color: white; }
h1::after {
  content: ""; display: block; height: 2px; margin: 8px 0 10px;
  background: linear-gradient(90deg, var(--rainbow));
}
header p { color: #93a1c6; }

.segmented { background: var(--glass); border: 1px solid var(--edge); }
.segmented button[aria-pressed="true"] { background: rgb(130 150 255 / 0.24); color: white; }
[role="tablist"] { gap: 0; justify-content: space-between; }
[role="tab"] { padding-inline: 2px; }
.brief { padding: 0; margin: 0; }

.tally { display: flex; margin: 0; }
.tally div { flex: 1; }
.tally dt { font-size: 0.76rem; letter-spacing: 0.08em; text-transform: uppercase; color: #8492b8; }
.tally dd { margin: 0; font-size: 1.5rem; font-weight: 300; line-height: 1.2; font-variant-numeric: tabular-nums; }

/* The card and a survey's result are the same kind of panel. */
.report, .result { display: grid; background: var(--glass); border: 1px solid var(--edge); border-radius: 12px; }
:is(.report, .result) header { display: flex; align-items: center; gap: 8px; }
:is(.report, .result) h2 { flex: 1; margin: 0; font-size: 1.05rem; font-weight: 500; }

/* A result is below your card and above a city's, whose comings and goings then don't shift it. */
aside:has(.result) :is(.report:not(.yours), .log) { order: 1; }

.report { gap: 8px; padding: 10px 12px 12px; }
.report.refused { border-color: rgb(255 110 110 / 0.4); }
.report .row { --gap: 6px; }
.report .owner { color: #ffd9a0; }
.chart { width: 100%; overflow: visible; stroke-linecap: round; }
.chart text { fill: #c3cdea; font-size: 10.5px; text-anchor: middle; }
.chart .stop { stroke: var(--edge); }
.chart .stop.converter { stroke: rgb(255 255 255 / 0.55); stroke-width: 2; }
.chart .taken { opacity: 0.38; stroke-width: 1.3; }
.chart .gap { fill-opacity: 0.4; stroke-width: 1.3; }
.chart .gap.stranded { fill-opacity: 0.08; stroke-dasharray: 3 3; }
.chart .quiet .gap { fill-opacity: 0; opacity: 0.4; }
.chart .cross { stroke-width: 1.8; }
.chart .beam { stroke-width: 5; }

.result { gap: 6px; padding: 6px 12px 10px; font-size: 0.9rem; line-height: 1.3; }
.result .runs { background: none; border: 0; }
.result .runs table { width: 100%; min-width: 0; table-layout: auto; font-size: inherit; }
.result .runs :is(thead, tr, th, td) { height: auto; min-width: 0; padding: 0; background: none; border: 0; box-shadow: none; font-size: inherit; line-height: inherit; white-space: nowrap; }
.result .runs td:first-child { white-space: normal; }
.result .runs th { color: #8492b8; }
.result .runs :is(th, td) + :is(th, td) { padding-left: 5px; }
.result:not(.without) .runs td:nth-child(3), .result.without .runs td:nth-child(2) { opacity: 0.7; }

/* The third line is the share that was refused, and those below it say why. */
.result .runs tbody tr:nth-child(3) td { border-top: 1px solid var(--edge); font-weight: 600; color: white; }
.result .runs tbody tr:nth-child(n + 4) td:first-child { padding-left: 0.5em; }
.rankings { display: flex; flex-wrap: wrap; align-content: start; gap: 2px 16px; }
.rankings > div { flex: 1; }
.rankings h3 { margin: 0; font: inherit; white-space: nowrap; color: #8492b8; }
.rankings ol { margin: 0; padding: 0; list-style: none; }
.rankings li { display: flex; justify-content: space-between; gap: 4px; margin: 0; white-space: nowrap; }
.rankings b { color: var(--ink); font-weight: 600; font-variant-numeric: tabular-nums; }
.fibers { --ink: #ff8f8f; }
.cities { --ink: #ffe08a; }

/* The log takes whatever height is left, and fades out toward its oldest line. */
.log { flex: 1 1 0; margin: 0; padding: 0; overflow: hidden; list-style: none; mask: linear-gradient(black 30px, transparent min(100%, 200px)); }
.log li { display: flex; align-items: center; gap: 10px; height: 26px; margin: 0; color: #b4c0e0; }
.log small { margin-left: auto; color: #ffd9a0; }
.log .refused, .log .refused small { color: #ff8f8f; }
.swatch { display: flex; gap: 2px; width: 44px; height: 4px; }
.swatch i { flex: 1; border-radius: 2px; }
.refused .swatch { height: 0; border-top: 2px dotted currentColor; }

.settings { grid-area: settings; position: relative; justify-self: end; display: flex; flex-wrap: wrap; justify-content: end; gap: 4px 12px; margin: 12px 16px 0; pointer-events: none; }
.settings > div { display: flex; flex-wrap: wrap; justify-content: end; align-items: center; gap: inherit; }
.settings > div > * { pointer-events: auto; }
.settings label { display: flex; align-items: center; gap: 8px; }

.surveying { position: relative; display: flex; }
.surveying button { width: 76px; padding: 0; gap: 4px; background: var(--glass); border: 1px solid var(--edge); font-variant-numeric: tabular-nums; }
.surveying progress { position: absolute; inset: auto 6px 2px; width: auto; height: 3px; pointer-events: none; }

.labels, .marks { pointer-events: none; }
.label {
  position: absolute; translate: -50% -50%; display: grid; place-content: center; font-size: 0.8rem; line-height: 1; letter-spacing: 0.1em; text-transform: uppercase;
  color: #d5def5; text-shadow: 0 0 3px #02040c, 0 0 6px #02040c, 0 0 10px #02040c;
}
.label.unlinked { color: #ffcf8a; }
.label[aria-pressed="true"] { color: white; background: none; text-decoration: underline; text-underline-offset: 4px; }

/* A fiber's mark is a box, and a city's is round. The highest are the largest, and are filled. */
.mark {
  position: absolute; translate: -50% -50%; box-sizing: border-box; display: grid; place-content: center; line-height: 1; font-weight: 600;
  color: var(--ink); background: #090e1e; border: 1px solid var(--ink); border-radius: 3px;
}
.mark.cities { border-radius: 12px; }
.mark.slight { font-weight: 400; border-color: color-mix(in srgb, var(--ink) 35%, transparent); }
.mark.worst { color: #090e1e; background: var(--ink); box-shadow: 0 0 0 1px #090e1e, 0 0 14px 2px var(--ink); }

.tools { grid-area: tools; position: relative; justify-self: center; display: grid; justify-items: center; gap: 6px; margin: 0 8px 14px; pointer-events: none; }
.tools .segmented { pointer-events: auto; }
.tools small { color: #93a1c6; font-variant-numeric: tabular-nums; }

/* The tools' buttons are sized here alone, for every window. Each line overrides those above it. */
.tools .segmented > button {
  height: 40px; padding-inline: 16px; font-size: 1rem;
  @media (max-width: 1100px) { padding-inline: 8px; }
  @media (max-width: 1040px) { font-size: 0.9rem; }
  @media (max-width: 820px) {
    flex-direction: column; gap: 0; padding: 0; line-height: 1.2;
    width: min(80px, 20vw - 64px); font-size: min(0.86rem, 1.9vw);
    @media (orientation: portrait) {
      width: 18vw; height: 62px; font-size: min(0.86rem, 3.8vw);
      @media (max-height: 759px) { main:has(.result) & { height: 42px; } }
    }
  }
}

/* The color's name is as wide whichever it is, so that the tools don't shift. */
#color { padding-inline: min(8px, 0.5vw); color: white; border: 1px solid var(--edge); }
#color span { width: 3.4em; }
.dot { flex: none; width: 14px; height: 14px; border-radius: 50%; }
.dot.any { background: conic-gradient(var(--rainbow), var(--rainbow-start)); }
.colors [role="menu"] { background: #0c1226; border-color: var(--edge); }
.colors button { height: 36px; }

.hint { margin: 0; color: #b4c0e0; text-align: center; text-shadow: 0 0 6px #02040c, 0 0 12px #02040c; }
dialog, .toast { background: #0c1226; border-color: var(--edge); }
.help h2 { outline: none; }
.help p { color: inherit; }
.help { max-width: min(30rem, 100vw - 2rem); user-select: text; }
.toasts { --toasts-inset: 4.2rem 1rem auto auto; }

/* The rest fits the page to small windows: narrower ones, then shorter ones, and then upright
   ones. Where two queries set the same thing, the later wins. */

/* In a narrow window, the panel and the controls give way to the map. */
@media (max-width: 1040px) {
  main { grid-template-columns: 300px minmax(0, 1fr); }
  aside { gap: 10px; padding: 12px 8px 8px 12px; }
  h1 { font-size: 1.4rem; }
  .settings { gap: 4px 6px; }
}
@media (max-width: 940px) {
  .settings .wide-only { display: none; }
  .settings .segmented button { padding-inline: 5px; }
  .settings label { gap: 4px; font-size: 0.86rem; }
  .settings .icon { width: 26px; min-width: 0; padding: 0; }
}
@media (min-width: 821px) and (max-width: 940px) {
  .tools [aria-pressed] svg { display: none; }
}
@media (max-width: 820px) {
  .hint { font-size: 0.8rem; }
  .tools small { font-size: inherit; }
  #color svg { display: none; }
  .label { font-size: 0.66rem; letter-spacing: 0.04em; }
}
@media (max-width: 820px) and (orientation: landscape) {
  .settings { margin: 6px 8px 0 0; }
  .tools { margin: 0 0 6px; }
  .tools svg { display: none; }
}

/* In a short window, the words give way to the card and the result. */
@media (max-height: 900px) and (orientation: landscape) {
  aside:has(.result) > header p, aside:has(.result) .brief { display: none; }
}
@media (max-height: 640px) {
  header p, aside:has(.result) > header { display: none; }
  .tally, .log { order: 1; }
}
@media (max-height: 400px) {
  .colors [role="menu"] { display: grid; grid: repeat(4, auto) / auto-flow 8em; }
}

/* On an upright screen the map gets the middle, and the words shrink to a header. */
@media (max-width: 820px) and (orientation: portrait) {
  main { grid-template: "side" auto "settings" auto "stage" minmax(0, 1fr) "tools" auto / minmax(0, 1fr); }
  aside { gap: 8px; padding: 10px 12px 0; overflow: visible; z-index: 1; background: linear-gradient(rgb(3 6 16 / 0.9), transparent); }
  h1 { font-size: 1.25rem; }
  h1::after { margin: 4px 0 0; }
  header p, .tally { display: none; }
  .report, .result { background: #090e1e; }
  .report { gap: 4px; }
  .chart { max-height: 110px; }
  .brief { min-height: 84px; font-size: 0.86rem; line-height: 1.3; }

  /* Your card takes the header's place. If it needs more room than that, the map makes way. */
  aside:has(.yours) { padding: 6px 6px 0; }
  aside:has(.yours) > :not(.report, .result) { display: none; }
  .report.yours { min-height: 170px; padding: 4px 10px 8px; grid-template-rows: auto 1fr auto; align-items: center; }
  .report.yours:has(.chart) { grid-template-columns: 3fr 2fr; column-gap: 10px; }
  .report.yours :is(header, .row) { grid-column: 1 / -1; }
  .report.yours .chart { max-height: 92px; }
  .report.yours .verdict { font-size: 0.86rem; line-height: 1.25; }
  main:has(.yours) .toasts { --toasts-inset: 168px 1rem auto auto; }

  /* A city's refusal takes the brief's place for a moment, where it covers no control. */
  .report:not(.yours) { position: absolute; inset: auto 6px 0; height: 84px; padding: 4px 10px; grid-template: 100% / 1fr 2fr; }
  .report:not(.yours) header { flex-direction: column; align-items: start; gap: 2px; }
  .report:not(.yours) h2 { font-size: 0.9rem; }
  .report:not(.yours) .chart { height: 100%; }
  .report:not(.yours) :is(button, .verdict, .row, small), .report:not(.yours, .recent) { display: none; }

  /* A result takes the title's place, and stays clear of a city's refusal by going above the brief. */
  aside:has(.result) { gap: 4px; padding: 2px 6px 0; }
  aside:has(.result) > header { display: none; }
  aside:has(.result) .brief { order: 1; padding-inline: 6px; }
  .result { gap: 2px 10px; padding: 0 10px 6px; font-size: 0.86rem; line-height: 1.2; }
  .result h2 { font-size: 0.95rem; }
  .yours + .result { max-height: max(100dvh - 540px, 56px); grid-auto-rows: max-content; overflow-y: auto; }

  .settings { justify-self: stretch; gap: 4px; margin: 8px 12px 0; }
  .settings > div { flex-grow: 1; justify-content: space-between; }
  #stage { margin: 4px 16px; }
  .hint { white-space: nowrap; }
}

/* On one that's wide enough, a result's lists go beside its table. */
@media (max-width: 820px) and (orientation: portrait) and (min-width: 380px) {
  .result { grid-template-columns: minmax(0, 1fr) min-content; }
  .result header, .change { grid-column: 1 / -1; }
  .rankings > div { flex-basis: 100%; }
}

/* On a short one, a result and the map leave no room for the brief, or for a city's refusal. */
@media (max-width: 820px) and (orientation: portrait) and (max-height: 759px) {
  aside:has(.result) :is(.brief, .report:not(.yours)), main:has(.result) .tools svg { display: none; }
  main:has(.result) .tools { margin-bottom: 6px; }
}
