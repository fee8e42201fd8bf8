@import "stet/look";

@palette { color: #0f6e6a; gray: warm }

:root {
  --font-size: 14px;
  --font-heading: "Iowan Old Style", Charter, "Bitstream Charter", Georgia, serif;
  --radius: 8px;
}

/* The frame */

.app { display: grid; grid-template: auto minmax(0, 1fr) / minmax(0, 1fr); height: 100dvh }
.app > main { min-height: 0; margin: 0; padding: 0; max-width: none }

.pane { display: flex; flex-direction: column; height: 100%; min-width: 0; min-height: 0 }
.pane > header { display: flex; flex: none; align-items: center; gap: 8px; height: 48px; padding: 0 12px 0 16px }
.pane > header h2 { flex: 1; margin: 0; font-size: 1.15rem }

.top-bar {
  display: flex;
  align-items: center;
  gap: 8px;
  padding: 8px 12px 8px 16px;
  border-bottom: 1px solid var(--border);
}
.top-bar h1 { margin: 0; font-size: 1.3rem; white-space: nowrap }

/* Marks that several parts share */

.swatch { flex: none; width: 9px; height: 9px; border-radius: 50%; background: oklch(66% 0.13 var(--hue)) }
.swatch.gray { background: oklch(66% 0 0) }

.problem { display: inline-flex; flex: none }
.problem.starved { color: var(--destructive) }
.problem.crowded { color: var(--warning) }
.problem.unmatched { color: var(--muted-foreground) }
