.song {
  grid-area: song;
  display: flex;
  gap: 14px;
  padding: 8px 14px;
  border-radius: 16px;
  background: var(--panel);
}

.controls { display: grid; grid-template-columns: 1fr auto; flex: none; align-content: center; gap: 6px; width: 138px }
.controls .small, .tally { grid-column: span 2 }
.sing { min-height: 48px; padding-inline: 8px; font-size: 1.1rem; font-weight: 700 }
.repeat { display: grid; grid-template-columns: auto; place-content: center; justify-items: center; gap: 3px; min-height: 40px; font-size: 0.75rem; line-height: 1; cursor: pointer }
.repeat input { margin: 0 }
.tally { margin: 0; color: var(--dim); font-size: 0.85rem; text-align: center }
.tally.whole { color: var(--lamp); font-weight: 700 }

.no-tune { align-self: center; margin: 0; color: var(--dim) }
.score { position: relative; min-height: 128px; display: flex; flex: auto; min-width: 0; margin: 0; padding: 0; overflow-x: auto; list-style: none; scrollbar-width: thin }
.score li { flex: 1 0 0; min-width: max-content; margin: 0 }

.score button {
  --portrait-size: 28px;
  display: grid;
  justify-content: stretch;
  width: 100%;
  min-width: 34px;
  padding: 4px 0;
  border-radius: 10px;
  color: var(--cream);
  line-height: 1.25;
  text-align: center;
  transition: none;
  outline-offset: -2px;
}

.score button:hover, .score button[aria-pressed="true"] { background: var(--raised) }

.score .now button { background: color-mix(in srgb, var(--note) 28%, transparent) }
.now .head { scale: 1.18 }
.score .now .word { color: white }

.stave {
  position: relative;
  height: 84px;
  background: repeating-linear-gradient(transparent 0 11px, #ffffff14 11px 12px) 0 6px / 100% 62px no-repeat;
}

.head { position: absolute; left: calc(50% - 16px); display: grid; justify-items: center; align-content: end; width: 32px; height: 42px }
.head::before { content: ""; position: absolute; top: 0; width: 32px; height: 32px; box-sizing: border-box; border: 2px solid var(--note); border-radius: 50% }
.head :global(.portrait) { position: absolute; top: 2px }
.head .pip { position: relative; min-width: 24px; padding: 0 3px; font-size: 0.65rem; line-height: 13px }
.word { padding: 0 2px; font: italic 0.95rem var(--font-heading); white-space: nowrap }
.voice { color: var(--dim); font-size: 0.68rem }

.gap .head::before { content: "?"; border-style: dashed; background: var(--panel); color: var(--note); line-height: 26px; opacity: 0.75 }
.gap .word { color: #8f9bb5 }
.gap .voice { color: #ffab9e }

.missing { --portrait-size: 24px; margin-top: auto; padding-top: 10px; scroll-margin-bottom: 10px; border-top: 1px solid var(--edge) }
.missing h3 { margin: 0 0 6px; font-size: 1rem }
.missing .pip { display: inline-block; font-family: var(--font-sans); vertical-align: 1px }
.missing ul { display: grid; gap: 4px; margin: 0; padding: 0; list-style: none }
.missing li { display: flex; align-items: center; gap: 8px; margin: 0; font-size: 0.85rem; line-height: 1.25 }

@media (max-width: 860px) {
  .song { flex-direction: column; gap: 4px; padding: 8px }
  .controls { display: flex; flex-wrap: wrap; align-items: center; width: auto }
  .controls .sing { min-width: 92px; min-height: 40px }
  .tally { flex: 1 1 4.5rem; font-size: 0.8rem; line-height: 1.2; text-align: end; text-wrap: balance }
}

@media (prefers-reduced-motion: no-preference) {
  .score { scroll-behavior: smooth }
}
