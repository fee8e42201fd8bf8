.app-table { display: flex; flex: 1; flex-direction: column; gap: 8px; min-height: 0; padding: 4px 16px 12px }
.filters { display: flex; flex-wrap: wrap; align-items: center; gap: 8px 16px }
.total { margin-inline-start: auto }
.rows { min-height: 0; overflow: auto }
.app-name { display: inline-flex; align-items: center; gap: 6px; font-weight: 600 }
.rows :global(th:first-child) { width: 52% }

/* A click on a description goes through to the link that covers its row. */
.about { font-size: 0.9em; font-weight: 400; pointer-events: none }
.about :global(button) { pointer-events: auto }
