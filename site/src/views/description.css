.description { position: relative }
.text { overflow-wrap: anywhere }
.folded { display: -webkit-box; overflow: hidden; -webkit-box-orient: vertical; -webkit-line-clamp: 3 }
button { font-size: inherit; line-height: inherit }

/* The button takes the end of the last line, so a row's height doesn't jump once it's measured. */
.is-cut button { position: absolute; right: 0; bottom: 0 }
.is-cut .text {
  mask:
    linear-gradient(black, black) top / 100% calc(100% - 1lh) no-repeat,
    linear-gradient(to left, transparent 4.5em, black 7em);
}
