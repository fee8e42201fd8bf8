.destination { font-weight: 600 }
.steps { display: flex; flex-wrap: wrap; gap: 6px }

.drag-card {
  position: fixed;
  z-index: 10;
  display: grid;
  padding: 6px 10px;
  border: 1px solid var(--border);
  border-radius: var(--radius);
  background: var(--popover);
  box-shadow: 0 6px 20px rgb(0 0 0 / 18%);
  white-space: nowrap;
  pointer-events: none;
  translate: 14px 16px;
}
.drag-card strong { display: flex; align-items: center; gap: 6px }

/* A finger would cover it. */
@media (pointer: coarse) {
  .drag-card { translate: -50% calc(-100% - 36px) }
}
