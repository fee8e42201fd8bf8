.shelves { flex: 1; min-height: 0; padding: 0 16px 8px; overflow: hidden scroll; scrollbar-width: thin }
.picture { position: relative }
.picture :global(canvas) { position: absolute; max-width: none }

.plank, .limit { position: absolute }

@media (prefers-reduced-motion: no-preference) {
  .plank, .limit { transition: left 0.5s, top 0.5s, width 0.5s }
}

.plank {
  --edge: oklch(52% 0.1 var(--hue));
  display: flex;
  align-items: center;
  gap: 4px;
  height: 24px;
  min-height: 0;
  margin-top: 1px;
  padding: 0 2px;
  border-top: 2px solid var(--edge);
  border-radius: 0 0 5px 5px;
  font-size: 12px;
}
.plank.gray { --edge: oklch(52% 0 0) }
.plank:hover { background: var(--secondary) }
.plank[aria-pressed="true"] { background: var(--edge); color: white }
.plank[aria-pressed="true"] .count { color: inherit }

.name { flex: 1; overflow: hidden; text-align: start; text-overflow: ellipsis; white-space: nowrap }
.count { color: var(--muted-foreground); font-variant-numeric: tabular-nums }
.count.over { color: var(--warning); font-weight: 700 }

.limit { border-top: 1.5px dashed var(--foreground); pointer-events: none }

.on-dot { cursor: pointer }

.callout {
  position: absolute;
  box-sizing: border-box;
  aspect-ratio: 1;
  border: 2px solid var(--foreground);
  border-radius: 50%;
  pointer-events: none;
  translate: -50% -50%;
}
.callout span {
  position: absolute;
  top: 50%;
  left: calc(100% + 6px);
  padding: 1px 7px;
  border-radius: 5px;
  background: var(--foreground);
  color: var(--background);
  font-size: 12px;
  white-space: nowrap;
  translate: 0 -50%;
}
.callout.flipped span { right: calc(100% + 6px); left: auto }
.plank, .callout { scroll-margin-block: 80px 8px }
