@import "stet/look";

@palette { color: #0f6e6a; gray: warm }

:root {
  --font-size: 14px;
  --font-heading: "Iowan Old Style", Charter, "Bitstream Charter", Georgia, serif;
  --radius: 8px;
}

/* The frame */

.app { display: grid; grid-template: auto minmax(0, 1fr) / minmax(0, 1fr); height: 100dvh }
.app > main { min-height: 0; margin: 0; padding: 0; max-width: none }
.loading { display: grid; place-content: center; height: 100%; margin: 0 }

.pane { display: flex; flex-direction: column; height: 100%; min-width: 0; min-height: 0 }
.pane > header { display: flex; flex: none; align-items: center; gap: 8px; height: 48px; padding: 0 12px 0 16px }
.pane > header h2 { flex: 1; margin: 0; overflow: hidden; font: 600 1.25rem var(--font-heading); text-overflow: ellipsis; white-space: nowrap }

.top-bar {
  display: flex;
  align-items: center;
  gap: 8px;
  padding: 8px 12px 8px 16px;
  border-bottom: 1px solid var(--border);
}
.top-bar h1 { margin: 0 auto 0 0; font-size: 1.3rem; white-space: nowrap }

.toasts { --toasts-inset: auto 0 1rem 0; margin-inline: auto; width: fit-content }

/* Marks that several parts share */

.swatch { flex: none; width: 9px; height: 9px; border-radius: 50%; background: oklch(66% 0.13 var(--hue)) }
.swatch.gray { background: oklch(66% 0 0) }

.problem { display: inline-flex; flex: none }
.problem.starved { color: var(--destructive) }
.problem.crowded { color: var(--warning) }
.problem.unmatched { color: var(--muted-foreground) }

.gain { color: var(--success) }
.loss { color: var(--destructive) }
.delta { flex: none; padding: 0 5px; border-radius: 99px; font-size: 12px; font-weight: 700; line-height: 18px }
.delta.gain { background: var(--success-soft) }
.delta.loss { background: var(--destructive-soft) }

.terms { display: flex; flex-wrap: wrap; align-items: center; gap: 4px 6px }
.term { padding: 1px 8px; border-radius: 99px; background: var(--accent); overflow-wrap: anywhere }

.bar { display: flex; gap: 2px; height: 10px; overflow: hidden; border-radius: 5px }
.bar span { flex-basis: 0; min-width: 2px; background: var(--chart-1) }
.bar .stolen { background: repeating-linear-gradient(135deg, var(--destructive) 0 2px, var(--destructive-soft) 2px 5px) }

.lines { display: grid; gap: 6px; margin: 0; padding: 0; list-style: none }
.lines li { display: flex; align-items: center; justify-content: space-between; gap: 8px }

/* A dialog's box of lists. Its lower edge is shaded while there's more to scroll to. */
.well {
  display: grid;
  align-content: start;
  gap: 8px;
  padding: 12px 14px;
  overflow-y: auto;
  border-radius: var(--radius);
  outline-offset: -2px;
  background:
    linear-gradient(var(--sidebar) 0 0) bottom / 100% 14px no-repeat local,
    linear-gradient(transparent, color-mix(in srgb, var(--input) 45%, transparent)) bottom / 100% 8px no-repeat,
    var(--sidebar);
  overflow-wrap: anywhere;
}
.well h3 { font-size: 1rem }
.well h3:not(:first-child) { margin-top: 10px }

/* The pane on the right */

.panel { background: var(--sidebar) }
.panel-body { display: grid; flex: 1; align-content: start; grid-template-columns: minmax(0, 1fr); gap: 14px; min-height: 0; padding: 2px 16px 20px; overflow-y: auto }
.panel-body p { margin: 0 }
.panel-body > section { display: grid; grid-template-columns: minmax(0, 1fr); gap: 8px; padding-top: 14px; border-top: 1px solid var(--border) }
.panel-body h3 { display: flex; align-items: center; gap: 6px; margin: 0; font-size: 1rem }
.panel > footer { display: flex; justify-content: end; gap: 8px; padding: 10px 16px; border-top: 1px solid var(--border) }

.counts { display: flex; gap: 24px; margin: 0 }
.counts dd { margin: 0; font: 600 1.7rem/1.1 var(--font-heading) }
.counts dt { color: var(--muted-foreground); font-size: 0.9em; font-weight: 400 }
