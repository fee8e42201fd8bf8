.tools { display: flex; flex-wrap: wrap; align-items: center; gap: 8px }
.review-rows { min-height: 0; overflow: auto; overflow-wrap: anywhere }

/* The reason for a move needs the most room. */
@media (min-width: 900px) {
  .review-rows :global(th:nth-child(4)) { width: 30% }
}

.pin { display: inline; margin-inline-end: 4px; vertical-align: -2px }
.kept { margin-inline-start: auto }
.aside { display: block }
