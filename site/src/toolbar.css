.toolbar { display: flex; flex-wrap: wrap; align-items: center; gap: 0.25rem }
.segmented { margin-inline-end: auto }

@media (max-width: 26rem), (max-height: 35rem) {
  .toolbar { gap: 0.25rem 0 }
  .segmented button, .suppose, .hint { gap: 0.25rem; padding-inline: 0.45rem }
}
