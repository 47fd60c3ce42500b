.toolbar { display: flex; flex-wrap: wrap; align-items: center; gap: 0.25rem; container-type: inline-size }
.segmented { margin-inline-end: auto }

@media (max-width: 26rem), (max-height: 35rem) {
  .toolbar { gap: 0.25rem 0 }
  .segmented button, .suppose, .hint { gap: 0.25rem; padding-inline: 0.45rem }
}

/* The tools stay in one row on a phone, to leave room for a supposition and a hint. */
@container (max-width: 29rem) {
  :is(.segmented, .suppose, .hint) :global(svg) { display: none }
  .segmented button, .suppose, .hint { padding-inline: 0.4rem; font-size: 0.875rem }
  .toolbar .icon { flex: 1 1 2rem; min-width: 0; max-width: 2.75rem }
  .hint { margin-inline-start: 0.25rem }
}
