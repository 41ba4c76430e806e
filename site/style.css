@import "stet/look";

@palette { color: #47702f; gray: warm }

:root {
  --font-heading: "Iowan Old Style", "Palatino Linotype", Palatino, Georgia, "Liberation Serif", serif;
  --paper: light-dark(#f6f0e3, #1b1915);
  --leaf: light-dark(#47802f, #8cc063);
  --water: light-dark(#35799b, #79bad9);
  --sugar: light-dark(#b57d12, #e3b452);
  --scar: light-dark(#b23c17, #f58a63);
  --rule: light-dark(#dcd1ba, #3a352c);
  --well: light-dark(#e9e0cc, #2a261f);

  /* The picture gives up width on a short screen, so that the clock under it stays in view. */
  --stage-width: clamp(38rem, (100dvh - 9.2rem) * 900 / 760, 64rem);
}

body { background: var(--paper); }

main {
  max-width: calc(var(--stage-width) + 30.25rem);
  margin: 0 auto;
  padding: 1rem 1.75rem 3rem;
}

h1 { font-size: 2rem; font-weight: 500; }
h2 { font-size: 1.45rem; font-weight: 500; }
hgroup p { margin: 0; }

.masthead {
  display: flex;
  flex-wrap: wrap;
  gap: 0.5rem 2rem;
  align-items: end;
  justify-content: space-between;
  margin-bottom: 1rem;
}

[role="tabpanel"] { padding: 0; }

[role="tab"] {
  display: grid;
  gap: 0;
  justify-items: start;
  height: auto;
  min-width: 5.5rem;
  padding-block: 0.3rem;
}

[role="tab"] small { --dot: var(--leaf); font-size: 0.78rem; font-weight: 400; }

[role="tab"] small::before {
  content: "";
  display: inline-block;
  width: 0.55rem;
  height: 0.55rem;
  margin-inline-end: 0.3rem;
  border-radius: 50%;
  background: var(--dot);
}

[role="tab"] :is(.is-dormant, .is-unwicked) { --dot: #a9814f; }
[role="tab"] :is(.is-waking, .is-curling) { --dot: var(--water); }
[role="tab"] .is-straining { --dot: var(--scar); color: var(--scar); }

.bench {
  display: grid;
  grid-template-columns: minmax(0, 1fr) 25rem;
  gap: 1.75rem;
  align-items: start;
}

canvas { display: block; width: 100%; height: auto; border-radius: 14px; }

#sill { touch-action: manipulation; user-select: none; }
#sill.over-saucer { cursor: pointer; }
#sill.over-cover { cursor: grab; }

.clock {
  display: flex;
  flex-wrap: wrap;
  gap: 0.5rem 0.75rem;
  align-items: center;
  margin-top: 0.7rem;
}

.clock p {
  display: flex;
  flex: 1;
  gap: 0.45rem;
  align-items: center;
  margin: 0;
  white-space: nowrap;
}

.clock strong { font-variant-numeric: tabular-nums; }

/* On a wide screen the welcome stands to one side, so that the plant can be seen curling. */
.welcome { width: min(24rem, 100vw - 2rem); margin-inline-end: max(1rem, 50vw - var(--stage-width) / 2 - 13rem); }
.welcome::backdrop { background: rgb(20 14 5 / 0.25); backdrop-filter: none; }
:is(.welcome, .leaving) dl { display: grid; grid-template-columns: 1fr; gap: 0.7rem; margin: 1rem 0; }
:is(.welcome, .leaving) dl > div { display: block; }
:is(.welcome, .leaving) dt { color: inherit; font-weight: 600; }
:is(.welcome, .leaving) dd { margin: 0; }

.panel {
  display: grid;
  grid-template-columns: minmax(0, 1fr);
  gap: clamp(0.6rem, 5dvh - 1.4rem, 1.5rem);
}

.phase h2 { margin: 0 0 0.15rem; }
.phase p { min-height: 2lh; margin: 0; }
.phase.urgent h2 { color: var(--scar); }

.gauges { display: grid; grid-template-columns: repeat(3, 1fr); gap: 0.75rem; margin: 0; }

.gauges > div {
  display: grid;
  grid-template-columns: 1fr auto;
  gap: 0.15rem 0;
  align-content: start;
}

.gauges dt { color: inherit; font-size: inherit; font-weight: 600; white-space: nowrap; }
.gauges dd { margin: 0; font-variant-numeric: tabular-nums; }
.gauges .moisture { --fill: var(--water); }
.gauges .sugar { --fill: var(--sugar); }
.gauges .bud { --fill: var(--leaf); }
.gauges .note { grid-column: 1 / -1; font-size: 0.78rem; }

.track {
  position: relative;
  grid-column: 1 / -1;
  height: 7px;
  border-radius: 4px;
  background: var(--rule);
}

.track span {
  display: block;
  height: 100%;
  border-radius: inherit;
  background: var(--fill);
  transition: width 250ms linear;
}

.track i { position: absolute; inset-block: -2px; width: 2px; background: var(--foreground); }

.watering { display: flex; gap: 0.5rem; align-items: center; }
.watering .primary { flex: 1; }
.watering span { min-width: 6.2rem; text-align: end; font-variant-numeric: tabular-nums; }

.choices {
  display: grid;
  grid-template-columns: 3.4rem minmax(0, 1fr);
  gap: 0.1rem 0;
  align-items: center;
}

.choices > span { font-weight: 600; }
.choices .segmented { display: flex; width: 100%; }
.choices button { flex: 1; padding-inline: 0.3rem; }
.choices small { grid-column: 2; font-size: 0.78rem; }

.segmented,
:is(.clock, .watering, .backup, .outlook header, .waiting) > :is(button, .button):not(.primary, :hover) {
  background: var(--well);
}

.outlook { padding-top: 0.6rem; border-top: 1px solid var(--rule); }
.outlook header { display: flex; gap: 0.5rem; align-items: center; justify-content: space-between; }
.outlook h3 { margin: 0; font-size: 1.15rem; font-weight: 500; }
.outlook p { min-height: 2lh; margin: 0.1rem 0 0.4rem; }
.good { color: var(--primary-text); }
.bad { color: var(--scar); }

.chart {
  position: relative;
  overflow: hidden;
  padding-top: 1.6rem;
  border: 1px solid var(--rule);
  border-radius: 8px;
}

.chart ol { position: absolute; inset: 0; display: flex; margin: 0; padding: 0; list-style: none; }
.chart ol:focus-visible { border-radius: inherit; outline: 2px solid var(--primary); outline-offset: -2px; }

.chart li {
  overflow: hidden;
  margin: 0;
  padding: 0.2rem 0;
  text-align: center;
  color: var(--muted-foreground);
}

.chart li svg { max-width: 85%; }
.chart li + li { box-shadow: -1px 0 var(--rule); }

.chart > svg {
  position: relative;
  display: block;
  width: 100%;
  height: clamp(4.5rem, 40dvh - 13.3rem, 12rem);
  pointer-events: none;
}

.chart > svg * { vector-effect: non-scaling-stroke; }
.chart > svg line { stroke: var(--leaf); stroke-dasharray: 3 4; }
.chart > svg polygon { fill: var(--water); opacity: 0.16; }
.chart .course { fill: none; stroke: var(--water); stroke-width: 2; }
.chart .strained { fill: none; stroke: var(--scar); stroke-width: 4; stroke-linecap: round; }

.mark {
  flex: none;
  width: 1.05rem;
  border-radius: 50%;
  background: var(--foreground);
  color: var(--paper);
  font-size: 0.72rem;
  font-weight: 600;
  line-height: 1.05rem;
  text-align: center;
}

.deed { position: absolute; inset: 1.6rem 0 0; pointer-events: none; }
.deed::before { content: ""; position: absolute; inset-block: 0; left: var(--at); border-left: 1px solid var(--foreground); }
.deed .mark { position: absolute; z-index: 1; bottom: calc(2.3rem - var(--row) * 1.1rem); left: clamp(0rem, var(--at) - 0.5rem, 100% - 1.05rem); }

.waiting { display: flex; gap: 0.5rem; align-items: start; margin-top: 0.5rem; }
.waiting ol { display: grid; flex: 1; gap: 0.3rem; margin: 0; padding: 0; }
.waiting li { display: flex; gap: 0.4rem; align-items: baseline; margin: 0; }
.waiting small { display: block; font-size: 0.78rem; line-height: 1.3; }
.waiting small::first-letter { text-transform: uppercase; }
.waiting button { flex: none; }

/* The chart makes room for the steps under it. */
.outlook:has(.waiting) .chart > svg { height: clamp(4.5rem, 40dvh - 17rem, 12rem); }

/* The letters shrink with a narrow chart, to the width that axis.stet allows for. */
.axis { position: relative; height: 1.15rem; container-type: inline-size; }
.axis span { position: absolute; top: 3px; translate: -50%; font-size: min(0.75rem, 3.7cqi); line-height: 1.2; white-space: nowrap; }
.axis span::before { content: ""; position: absolute; top: -3px; left: 50%; height: 3px; border-left: 1px solid; }

.legend { display: flex; gap: 1rem; margin: 0.2rem 0 0; padding: 0; font-size: 0.78rem; }
.legend li { display: flex; gap: 0.35rem; align-items: center; margin: 0; }
.legend li::before { content: ""; width: 1rem; border-top: 2px solid var(--water); }
.legend .green::before { border-top: 1px dashed var(--leaf); }
.legend .strained::before { border-top: 4px solid var(--scar); }

/* Only the fields scroll, so the preview and the buttons are always in sight. */
.planner[open] {
  display: grid;
  grid-template: "title title" auto "fields preview" minmax(0, 1fr) "footer footer" auto / minmax(0, 1fr) minmax(0, 1fr);
  gap: 0.75rem 1.5rem;
  width: min(60rem, 100vw - 2rem);
  max-width: none;
  height: min(44rem, 100dvh - 2rem);
  max-height: none;
  margin: auto;
}

:root:has(.planner) { overflow: hidden; }
.planner > * { margin: 0; }
.planner h2 { grid-area: title; }
.planner .preview { grid-area: preview; }
.planner .preview p { min-height: 2lh; margin: 0 0 0.5rem; }
.planner .chart > svg { height: clamp(3.5rem, 100dvh - 18rem, 22rem); }
.planner > footer { grid-area: footer; display: flex; gap: 0.5rem; align-items: center; }
.planner > footer p { flex: 1; margin: 0; color: var(--scar); font-size: 0.85rem; line-height: 1.2; }

.planner .fields {
  display: grid;
  grid-area: fields;
  gap: 0.75rem;
  align-content: start;
  overflow-y: auto;
  margin-inline: -0.25rem;
  padding: 0.5rem 0.25rem;
  border-block: 1px solid var(--rule);
  scroll-padding-block: 25%;
}

.planner fieldset {
  display: grid;
  grid-template-columns: 1.35fr 1fr 1fr;
  gap: 0.4rem 0.5rem;
  align-items: end;
  min-width: 0;
  margin: 0;
  padding: 0.3rem 0.75rem 0.6rem;
  border: 1px solid var(--rule);
  border-radius: 8px;
}

.planner legend { margin: 0; padding-inline: 0.3rem; font-weight: 600; }
.planner label { gap: 0.1rem; min-width: 0; margin: 0; font-size: 0.78rem; }
.planner legend span { font-weight: 400; }
.planner select { width: 100%; min-width: 0; font-size: var(--font-size); }
.planner .moment { grid-column: 1 / -1; }
.planner .day { grid-column: span 2; }
.planner .told { grid-column: span 2; align-self: center; margin: 0; }
#start .told { padding-top: 1.2rem; }
.step .told { grid-column: 1 / -1; }
.step button { grid-column: 3; }

/* On a phone it fills the screen. Some phones zoom in on a field whose text is under 1rem. */
@media (max-width: 40rem), (max-height: 30rem) {
  .planner[open] { gap: 0.5rem 1rem; width: 100vw; height: 100dvh; padding: 0.6rem 0.75rem; border: 0; border-radius: 0; }
  .planner h2 { font-size: 1.2rem; }
  .planner fieldset { grid-template-columns: 1.45fr 1fr 1.05fr; column-gap: 0.3rem; padding-inline: 0.4rem; }
  .planner :is(select, button) { min-height: 2.75rem; }
  .planner select { padding-inline: 0.3rem 1.1rem; font-size: min(1rem, 4.45vmin); }
}

@media (max-width: 40rem) and (orientation: portrait) {
  .planner[open] { grid-template: "title" auto "preview" auto "fields" minmax(0, 1fr) "footer" auto / minmax(0, 1fr); }
  .planner .chart > svg { height: clamp(3.5rem, 11dvh, 6rem); }
}

.history {
  display: grid;
  grid-template-columns: 26rem minmax(0, 1fr);
  gap: 2.5rem;
  margin-top: 2.5rem;
  padding-top: 2.5rem;
  border-top: 1px solid var(--rule);
}

.history h2 i { font-size: 1.05rem; letter-spacing: 0; white-space: nowrap; }
.history :is(th, td):last-child { padding-inline-end: 1rem; }
.history p { margin: 0.4rem 0 1.2rem; }

.history .blank {
  padding: clamp(3rem, 12vw, 9.7rem) 1.5rem;
  border: 1px dashed var(--rule);
  border-radius: 14px;
  text-align: center;
}

.spiral {
  display: grid;
  gap: 0.5rem;
  align-content: start;
  width: min(100%, 26rem);
  margin: 0 auto;
  text-align: center;
}

.spiral canvas { background: radial-gradient(#2b3a33, #1a2420); }
.spiral figcaption { color: inherit; font-size: inherit; }
.spiral input { width: 100%; }

.guide {
  display: grid;
  grid-template-columns: repeat(auto-fit, minmax(min(20rem, 100%), 1fr));
  gap: 1rem 2rem;
  margin-top: 2.5rem;
  padding-block: 2rem;
  border-block: 1px solid var(--rule);
}

.guide h2 { font-size: 1.25rem; }
.guide p { margin: 0.3rem 0 0; line-height: 1.55; }

.backup { display: flex; flex-wrap: wrap; gap: 0.5rem; align-items: center; margin-top: 1.25rem; }
/* An error's notice would otherwise cover the buttons that it points to. */
.backup:has(~ * .toast[data-kind="error"]) { margin-bottom: 5rem; }
.backup p { flex: 1 1 20rem; margin: 0; }
.backup label { position: relative; }
.backup label:has(:focus-visible) { outline: 2px solid var(--primary); outline-offset: 2px; }

@media (max-width: 56rem) {
  main { padding-inline: 0.9rem; }
  h1 { font-size: 1.6rem; }
  .gauges { font-size: 0.8rem; }
  .clock p { flex-basis: 100%; }
  .clock button { padding-inline: 0.5rem; }
  .clock > button svg { display: none; }
  .panel { gap: 0.8rem; }
  .chart > svg { height: 6rem; }
  .clock { justify-content: space-between; column-gap: 0.25rem; }
  .bench, .history { grid-template-columns: minmax(0, 1fr); gap: 1rem; }
}
