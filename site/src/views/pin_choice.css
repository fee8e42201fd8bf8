.pin-choice { display: flex; flex-wrap: wrap; align-items: center; gap: 6px 8px; outline: none }
.heir-field { flex: 1 1 9rem; min-width: 0 }
.heir-field :global(input) { width: 100% }
