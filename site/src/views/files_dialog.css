.files { width: min(40rem, 100% - 2rem); max-width: none }
.files header { display: flex; align-items: center; justify-content: space-between }
.files section { display: grid; gap: 8px; margin-top: 16px; padding-top: 16px; border-top: 1px solid var(--border) }
.files :is(h2, h3), .files section p { margin: 0 }
.files .row { --gap: 6px }
