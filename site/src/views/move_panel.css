.destination { font-weight: 600 }
.steps { display: flex; flex-wrap: wrap; gap: 6px }

.drag-card {
  position: fixed;
  left: var(--x);
  z-index: 10;
  display: grid;
  padding: 6px 10px;
  border: 1px solid var(--border);
  border-radius: var(--radius);
  background: var(--popover);
  box-shadow: 0 6px 20px rgb(0 0 0 / 18%);
  white-space: nowrap;
  pointer-events: none;
  translate: 14px -50%;
}
.drag-card strong { display: flex; align-items: center; gap: 6px }

/* There's no room beside the outline, so it keeps to the left of the counts. */
@media (max-width: 899px) {
  .drag-card { left: 0; max-width: calc(100vw - 10rem); white-space: normal; overflow-wrap: anywhere; translate: 14px 16px }
  .drag-card strong { flex-wrap: wrap }
}

/* A finger would cover it. */
@media (max-width: 899px) and (pointer: coarse) {
  .drag-card { translate: 14px calc(-100% - 36px) }
}
