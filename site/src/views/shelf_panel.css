.asks { display: grid; gap: 6px }
