.text { overflow-wrap: anywhere }
.folded { display: -webkit-box; overflow: hidden; -webkit-box-orient: vertical; -webkit-line-clamp: 3 }

/* In the List, it has to be above the link that covers its row. */
button { position: relative; z-index: 1; font-size: inherit }
