section {
  display: grid;
  gap: 0.5rem;
  padding: 0.9rem 1rem;
  border: 1px solid var(--panel-edge);
  border-radius: 14px;
  background: var(--panel);
  color: var(--prose);
  line-height: 1.4;
}

section.solved { justify-items: center; border-color: var(--gold); box-shadow: 0 0 28px #f0c24f40; text-align: center }

h2 { margin: 0; color: var(--gold); font: 600 1.4rem var(--font-heading); letter-spacing: 0 }
h2.trouble { color: var(--trouble) }
b { color: white }
p { margin: 0 }
ul { display: grid; gap: 0.3rem; margin: 0; padding-inline-start: 1.1rem }
li { margin: 0 }

.objection {
  display: block;
  padding: 0.35rem 0.6rem;
  border-inline-start: 3px solid var(--panel-edge);
  border-radius: 0 6px 6px 0;
  text-align: start;
  white-space: normal;
}

.objection:hover { background: #ffffff0a }
.objection[aria-pressed="true"] { border-color: var(--gold); background: #ffffff12 }

@media (max-width: 48rem), (max-height: 35rem) {
  section { gap: 0.35rem; padding: 0.5rem 0.75rem }
  h2 { font-size: 1.1rem; line-height: 1.2 }
}

/* The browser forces no colors on a pressed button, so this one has to ask for the theme's. */
@media (forced-colors: active) {
  .objection[aria-pressed="true"] { border-color: CanvasText; background: Highlight; color: HighlightText }
  .objection b { color: inherit }
}
