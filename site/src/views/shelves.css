.shelves { flex: 1; min-height: 0; padding: 0 16px 8px; overflow: hidden scroll; scrollbar-width: thin }
.picture { position: relative }
.picture :global(canvas) { position: absolute; max-width: none }

.plank, .limit { position: absolute }

@media (prefers-reduced-motion: no-preference) {
  .plank, .limit { transition: left 0.5s, top 0.5s, width 0.5s }
}

.plank {
  --edge: oklch(52% 0.1 var(--hue));
  display: grid;
  grid-template: 18px 14px / minmax(0, 1fr) auto;
  align-items: center;
  gap: 0 4px;
  height: 36px;
  min-height: 0;
  margin-top: 1px;
  padding: 1px 2px;
  border-top: 2px solid var(--edge);
  border-radius: 0 0 5px 5px;
  font-size: 12px;
}
.plank.gray { --edge: oklch(52% 0 0) }
.plank:hover { background: var(--secondary) }
.plank[aria-pressed="true"] { background: var(--edge); color: white }
.plank[aria-pressed="true"] :is(.count, .top) { color: inherit }

.name, .top { overflow: hidden; text-align: start; text-overflow: ellipsis; white-space: nowrap }
.is-top .name { font-weight: 700 }

/* The root's longer name wouldn't fit a narrow plank, so all but its first word goes on a second line. */
.gray .name { grid-row: span 2; align-self: start; width: 8em; margin-top: 1px; line-height: 15px; white-space: normal }
.gray .name::first-line { word-spacing: 8em }

.top { grid-column: 1 / -1; color: var(--muted-foreground); font-size: 11px; line-height: 14px }
.count { color: var(--muted-foreground); font-variant-numeric: tabular-nums }
.count.over { color: var(--warning); font-weight: 700 }

.limit { border-top: 1.5px dashed var(--foreground); pointer-events: none }

.on-dot { cursor: pointer }

.callout {
  position: absolute;
  box-sizing: border-box;
  aspect-ratio: 1;
  border: 2px solid var(--foreground);
  border-radius: 50%;
  pointer-events: none;
  translate: -50% -50%;
}
.callout span {
  position: absolute;
  top: 50%;
  left: calc(100% + 6px);
  padding: 1px 7px;
  border-radius: 5px;
  background: var(--foreground);
  color: var(--background);
  font-size: 12px;
  white-space: nowrap;
  translate: 0 -50%;
}
.callout.flipped span { right: calc(100% + 6px); left: auto }
.plank, .callout { scroll-margin-block: 80px 8px }
