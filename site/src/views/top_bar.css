.app-search { flex: 0 1 18rem; min-width: 0 }
.app-search :global(input) { width: 100% }
.match { display: flex; flex: 1; align-items: baseline; justify-content: space-between; gap: 16px }
