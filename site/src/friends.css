.to-shelf[aria-current="true"] { color: var(--lamp) }

.shelf { width: min(32rem, 94vw) }
h2 { font-size: 1.5rem; outline: none }
p, small { color: var(--dim) }
p b { color: var(--lamp) }
ol { display: grid; gap: 4px; max-height: 60dvh; margin: 12px -4px; padding: 4px; overflow-y: auto; list-style: none; outline: none }
li { display: flex; align-items: center; gap: 4px; margin: 0 }

.entry { display: flex; flex: 1; align-items: center; justify-content: start; gap: 12px; padding: 6px 8px; border-radius: 12px; text-align: start }
.entry:hover { background: var(--edge) }
.entry[aria-current="true"] { box-shadow: inset 0 0 0 1.5px var(--lamp) }
.about { display: grid; overflow-wrap: anywhere; white-space: normal }
.about b { font-family: var(--font-heading); font-size: 1.05rem }

.place { position: relative; flex: none; width: 32px; border-radius: 16px 16px 5px 5px; background: var(--night); font: 700 1rem / 36px var(--font-heading); text-align: center }
.place.sung { background: var(--lamp); color: var(--ink) }
.star { position: absolute; top: -7px; right: -5px; color: white; font-size: 0.9rem; line-height: normal; text-shadow: 0 0 3px black, 0 0 2px black }

/* On two lines the button fits beside the others, so the masthead needs no more rows. */
@media (max-width: 1120px) {
  .to-shelf { padding-block: 0; padding-inline: 6px }
  .to-shelf :global(svg) { display: none }
  .to-shelf span { width: min-content; font-size: 0.8rem; line-height: 1.15; white-space: normal }
}
