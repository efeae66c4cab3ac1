@import "stet/look";
@palette { color: #e0a04a; gray: warm }

:root {
  --font-heading: "Iowan Old Style", "Palatino Linotype", Palatino, Georgia, serif;
  --night: #261b17;
  --sand: #f3e3c6;
}

html, body { height: 100%; overflow: hidden; background: var(--night); }
main { display: grid; grid-template: auto minmax(0, 1fr) auto / minmax(0, 1fr); height: 100dvh; }

.masthead, .toolbar { display: flex; align-items: center; gap: 1rem; height: 3.25rem; padding: 0 1rem; background: var(--night); }
.masthead h1 { margin: 0; font-size: 1.25rem; font-weight: 500; white-space: nowrap; color: var(--sand); }
.masthead hgroup { display: block; margin: 0; line-height: 1.2; }
.masthead hgroup p { margin: 0; font-size: 0.78rem; white-space: nowrap; color: var(--muted-foreground); }

.stage { position: relative; overflow: hidden; background: var(--sand); }
canvas { display: block; width: 100%; height: 100%; touch-action: none; cursor: crosshair; outline-offset: -2px; }
canvas.tool-follow { cursor: pointer; }
.sights { display: none; position: absolute; width: 14px; height: 14px; translate: -50% -50%; border: 2px solid var(--night); border-radius: 50%; outline: 1px solid white; pointer-events: none; }
canvas:focus-visible + .sights, .sights.off-center { display: block; }
.notice { position: absolute; inset: 0; display: grid; place-content: center; margin: 0; padding: 1rem; font: italic 1.25rem var(--font-heading); color: var(--night); background: var(--sand); }

.hint { flex: 1; margin: 0; overflow: hidden; white-space: nowrap; text-overflow: ellipsis; color: var(--muted-foreground); }
.playback { display: flex; margin-inline-start: auto; }
.toasts { --toasts-inset: auto 1rem 4.25rem auto; }

.colony-coral { --paint: #f4805f; }
.colony-indigo { --paint: #a39af5; }
.colony-saffron { --paint: #f2bb35; }
.colony-teal { --paint: #45ccc0; }

.masthead { position: relative; }
.standings { display: flex; gap: 0.5rem; margin: 0 0 3px auto; padding: 0; list-style: none; line-height: 1.15; font-variant-numeric: tabular-nums; }
.standings li { display: grid; grid-template: "name name" auto "main main" auto "eggs asleep" 0.875rem / 3.5rem 1fr; width: 11rem; margin: 0; white-space: nowrap; }
.standings strong { grid-area: name; }
.standings .eggs { grid-area: eggs; }
.standings .asleep { grid-area: asleep; }
.standings .awake { display: none; }
.standings strong, .scoreboard strong { color: var(--paint); }
.standings small { grid-area: main; font-size: 0.75rem; color: var(--muted-foreground); }
.shares { position: absolute; inset: auto 0 0; display: flex; height: 3px; }
.shares div { background: var(--paint); transition: flex-grow 1s; }

.scoreboard { position: absolute; width: max-content; translate: -50% -50%; padding: 0.3rem 0.6rem; border-radius: 0.5rem; font-size: 0.8rem; line-height: 1.4; font-variant-numeric: tabular-nums; white-space: nowrap; color: var(--sand); background: rgb(38 27 23 / 0.86); pointer-events: none; }
.scoreboard p { margin: 0; }
.scoreboard mark { font: italic 600 1em var(--font-heading); color: white; background: none; }

/* A followed ant's card. It stands above the hint, wherever that lies over the sand. */
.ant-card { --lift: var(--hint-room, 0.75rem); position: absolute; inset: auto auto var(--lift) 0.75rem; width: 17.5rem; max-height: calc(100% - var(--lift)); overflow-y: auto; padding: 0.4rem 0.4rem 0.75rem 0.9rem; border-radius: 0.6rem; color: var(--sand); background: var(--night); }
.ant-card header { display: flex; align-items: center; justify-content: space-between; }
.ant-card h2 { margin: 0; font-size: 1.1rem; color: var(--paint); }
.ant-card p { margin: 0 0.5rem 0.4rem 0; }
.ant-card .activity { font: italic 1rem var(--font-heading); }
.ant-card dl { display: grid; grid-template-columns: auto auto; align-items: baseline; gap: 0.1rem 0.5rem; margin: 0 0.5rem 0 0; font-variant-numeric: tabular-nums; }
.ant-card dt { font-weight: normal; color: var(--muted-foreground); }
.ant-card dd { margin: 0; text-align: end; }
.ant-card strong { color: var(--paint); }

/* In a small window the card is smaller, to leave room for the ant. */
@media (max-width: 44rem), (max-height: 30rem) {
  .ant-card { padding: 0.4rem 0.25rem 0.4rem 0.75rem; line-height: 1.25; }
  .ant-card header button { position: absolute; inset: 0 0 auto auto; }
  .ant-card h2 { font-size: 1rem; line-height: inherit; }
  .ant-card .activity { margin: 0 2.5rem 0.25rem 0; font-size: 0.875rem; }
  .ant-card :is(.muted, dt, dd) { margin-bottom: 0; font-size: 0.8125rem; }
  .ant-card dl { row-gap: 0; }
}

.guide { width: min(36rem, 100vw - 2rem); }
.guide header { display: flex; align-items: center; justify-content: space-between; }
.guide h2, .guide p { margin: 0; }
.guide > p { margin-bottom: 0.875rem; }
.signs { display: grid; gap: 0.5rem; margin: 0 0 0.75rem; padding: 0; list-style: none; }
.signs li { display: flex; align-items: center; gap: 0.75rem; margin: 0; }
.signs i { flex: none; width: 2.25rem; height: 1.75rem; border-radius: 0.35rem; background: var(--sign), #ecd4ae; }
.sign-ring { --sign: radial-gradient(circle, white 8px, #e8603f 9px 10px, transparent 11px); }
.sign-dial { --sign: radial-gradient(circle, #ecd4ae 7px, transparent 8px 10px, #ecd4ae 11px), conic-gradient(#14857f 65%, transparent 0); }
.sign-streak { --sign: linear-gradient(90deg, transparent, #7468cf) center / 80% 5px no-repeat; }
.sign-flight { --sign: linear-gradient(90deg, transparent, white) center / 80% 5px no-repeat; }
.sign-faded { --sign: radial-gradient(10px 4px, #d49a84 90%, transparent); }
.sign-honeypot { --sign: radial-gradient(circle, #ffc83d, #e8860c 8px, transparent 9px); }
.sign-egg { --sign: radial-gradient(5px 8px, #fffdf2 90%, transparent), linear-gradient(#1fa89e, #1fa89e); }
.sign-bands { --sign: repeating-linear-gradient(115deg, #7468cf 0 4px, #e2defa 4px 9px, #7fa3e6 9px 11px, #e2defa 11px 14px); }

@media (max-width: 73rem) {
  .masthead hgroup p { display: none; }
}

@media (max-width: 60rem) {
  .masthead h1 { font-size: 1rem; }
  .standings { gap: 0; }
}

@media (pointer: coarse) {
  .toolbar .segmented button { min-width: 2.75rem; min-height: 2.75rem; }
}

/* Each colony has a row, with a column for each figure. A row shrinks to fit the narrowest phones. */
@media (max-width: 56rem) {
  .masthead { flex-direction: column; gap: 0.125rem; height: auto; padding: 0.25rem; }
  .standings { flex-wrap: wrap; justify-content: center; gap: 0 1rem; margin-inline: 0; font-size: min(1rem, 4.58vw); line-height: 1.25; }
  .standings li { grid-template: "name main eggs asleep" auto / 5.25em 8.5em 3.25em 4.25em; align-items: baseline; width: auto; }
  .standings strong { font-size: 0.8em; }
  .standings small { font-size: 0.75em; text-align: end; }
  .standings .called { display: none; }
  .standings .awake, .standings .honey { display: inline-block; width: 47%; }
  .standings .honey { width: 53%; }
}

@media (max-width: 44rem) {
  .toolbar { position: relative; gap: 0; padding: 0 0.25rem; }
  .toolbar .segmented { flex: 0 1 15rem; gap: 0; padding: 0; }
  .toolbar .segmented button { flex: 1 1 0; padding-inline: 0; font-size: 0.8125rem; }
  .toolbar .segmented svg { display: none; }

  /* The hint moves up over the bottom of the sand, and needs room there for two lines. */
  main { --hint-room: 2.5rem; }
  .hint { position: absolute; inset: auto 0 100%; padding: 0.25rem 0.5rem; font-size: 0.75rem; line-height: 1.25; text-align: center; white-space: normal; background: var(--night); }
}

/* On a phone that's held sideways, the hint has only one line. */
@media (30rem < width <= 44rem) {
  main { --hint-room: 1.75rem; }
}

/* Eight buttons of a finger's width don't fit in one row. */
@media (width < 22.5rem) {
  .toolbar { flex-wrap: wrap; align-content: center; height: 6rem; }
  .toolbar .segmented, .playback { flex: 1 0 100%; justify-content: space-around; }
  .toasts { --toasts-inset: auto 1rem 7rem auto; }
}
