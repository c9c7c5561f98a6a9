aside {
  grid-area: side;
  display: flex;
  flex-direction: column;
  gap: 10px;
  min-height: 0;
  overflow-y: auto;
  padding: 12px 14px;
  border-radius: 16px;
  background: var(--panel);
  scrollbar-width: thin;
}

aside > :global(*) { flex: none; margin: 0 }
hgroup { display: block }
h2 { display: inline; margin-inline-end: 8px; font-size: 1.4rem }
hgroup small { display: inline-block; color: var(--lamp); font: italic 0.875rem var(--font-heading) }
hgroup p { margin-top: 4px; color: var(--dim); font-size: 0.875rem; line-height: 1.4 }
aside > .desk { display: flex; flex: 1 0 auto; flex-direction: column; gap: 10px; padding: 0 }

/* On a narrow screen the panel comes apart, so that what's needed for building is next to the map. */
@media (max-width: 860px) {
  aside, aside > .desk { display: contents }
  aside :global(:is([role="tablist"], .tools, .roster, .setter)) { order: -1 }
  aside :global(:is(.composer, .setter)) { padding-inline: 6px }
  hgroup, aside :global(:is(.missing, .onward)) { order: 1; padding-inline: 6px }
}
