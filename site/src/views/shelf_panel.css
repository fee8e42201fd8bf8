.asks { display: grid; gap: 6px }
.tools { display: flex; flex-wrap: wrap; gap: 6px }
