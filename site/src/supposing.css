/* It's always there, so that a screen reader hears a supposition open, but it takes no room. */
.announcer { display: contents }

section {
  display: flex;
  flex-wrap: wrap;
  align-items: center;
  gap: 0.5rem;
  padding: 0.35rem 0.35rem 0.35rem 0.75rem;
  border: 2px dashed var(--supposed);
  border-radius: 14px;
  background: var(--panel);
}

p { flex: 1; margin: 0; color: white; font-size: 0.875rem; font-weight: 600; line-height: 1.25 }
.endings { display: flex; flex-wrap: wrap; gap: 0.25rem }
button { padding-inline: 0.45rem; background: var(--raised); font-size: 0.875rem }

@media (max-width: 48rem), (max-height: 35rem) {
  section { padding-block: 0.2rem; padding-inline-end: 0.2rem }
}
