small { display: inline-flex; align-items: center; gap: 0.15em; color: inherit }
.stepper { display: flex; align-items: center; font-weight: 600; white-space: nowrap }

@media (max-width: 48rem), (max-height: 35rem) {
  .segmented { flex: 1 1 auto; flex-wrap: wrap }
  .segmented button { flex: 1; gap: 0.2rem; padding-inline: 0.3rem }
}
