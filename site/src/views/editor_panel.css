.editor { display: grid; grid-template-columns: minmax(0, 1fr); gap: 10px }
.term-field { display: grid; grid-template-columns: minmax(0, 1fr); gap: 4px }
.term-field > span { font-weight: 500 }
.offered { display: flex; flex: 1; align-items: baseline; justify-content: space-between; gap: 16px }
footer small { margin-inline-end: auto; align-self: center }
