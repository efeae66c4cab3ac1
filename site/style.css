@import "stet/look";
@palette { color: #e0a04a; gray: warm }

:root {
  --font-heading: "Iowan Old Style", "Palatino Linotype", Palatino, Georgia, serif;
  --night: #261b17;
  --sand: #f3e3c6;
}

html, body { height: 100%; overflow: hidden; background: var(--night); }
main { display: grid; grid-template: auto minmax(0, 1fr) auto / minmax(0, 1fr); height: 100dvh; }

.masthead, .toolbar { display: flex; align-items: center; gap: 1rem; height: 3.25rem; padding: 0 1rem; background: var(--night); }
.masthead h1 { margin: 0; font-size: 1.25rem; font-weight: 500; white-space: nowrap; color: var(--sand); }

.stage { position: relative; overflow: hidden; background: var(--sand); }
canvas { display: block; width: 100%; height: 100%; touch-action: none; cursor: crosshair; }
.notice { position: absolute; inset: 0; display: grid; place-content: center; margin: 0; padding: 1rem; font: italic 1.25rem var(--font-heading); color: var(--night); background: var(--sand); }

.hint { flex: 1; margin: 0; overflow: hidden; white-space: nowrap; text-overflow: ellipsis; color: var(--muted-foreground); }
.playback { display: flex; margin-inline-start: auto; }
.toasts { --toasts-inset: auto 1rem 4.25rem auto; }
