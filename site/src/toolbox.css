.tools { display: flex; flex-wrap: wrap; gap: 5px }

.tool, .singer {
  display: flex;
  align-items: center;
  gap: 7px;
  border: 1.5px solid transparent;
  border-radius: 12px;
  background: var(--raised);
  color: var(--cream);
}

.tool { flex: auto; gap: 5px; justify-content: center; min-height: 42px; padding: 0 6px; font-weight: 600; white-space: nowrap }
small { color: var(--dim); font-size: 0.75rem; font-weight: 400 }
.spent { color: #ffab9e }

.roster { display: grid; grid-template-columns: 1fr 1fr; gap: 6px; margin: 0; padding: 0; list-style: none }
.roster li { min-width: 0; margin: 0 }
.singer { justify-content: start; width: 100%; padding: 5px 6px; background: transparent; text-align: start }
.singer.waiting { border: 1.5px dashed #8d7a55; background: var(--raised); cursor: grab }

/* A finger scrolls by sliding up or down a card. It drags by going sideways, or by the portrait. */
.singer { touch-action: pan-y pinch-zoom }
.singer :global(.portrait) { touch-action: none }

.about { display: grid; gap: 2px; line-height: 1.2; white-space: nowrap }
.notes { display: flex; gap: 3px }

.crowded { --portrait-size: 26px; grid-template-columns: repeat(auto-fill, minmax(108px, 1fr)); gap: 4px }
.crowded .singer { gap: 4px; padding: 3px }
.crowded small { display: none }
.crowded .notes { gap: 2px }
.crowded .pip { min-width: 22px; padding: 0 3px; font-size: 0.68rem; line-height: 15px }

.tool:hover, .singer:hover { background: var(--edge) }
:is(.tool, .singer)[aria-pressed="true"] { border: 1.5px solid var(--lamp); background: #4a4134 }
