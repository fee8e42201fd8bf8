.app-search { flex: 0 1 18rem; min-width: 0 }
.app-search :global(input) { width: 100% }
.match { display: flex; flex: 1; align-items: baseline; justify-content: space-between; gap: 16px }
.more-matches { margin: 0; padding: 4px 8px; font-size: 0.85em }

@media (max-width: 899px) {
  .top-bar { gap: 2px }
  .top-bar h1 { flex: 0 1 min-content; min-width: 7.6rem; font-size: 0.95rem; line-height: 1.1; white-space: normal }
  .app-search { flex: 1 1 0; margin-inline: 4px }
}
