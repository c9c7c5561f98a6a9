.handoff path { fill: none; stroke-linecap: round }
.trail { stroke: var(--note); stroke-width: 11; stroke-dasharray: 1 2; opacity: 0.85 }
.spark { stroke: white; stroke-width: 20; stroke-dasharray: 0.001 2; stroke-dashoffset: -1; opacity: 0 }

.bubble { fill: var(--note) }
.bubble text { fill: var(--ink); font: italic 700 25px var(--font-heading); text-anchor: middle }
.wondering { fill: var(--panel) }
.wondering rect { stroke: var(--note); stroke-width: 2; stroke-dasharray: 5 4 }
.wondering text { fill: var(--note) }

.fireflies { position: absolute; inset: 0; opacity: 0.55; pointer-events: none; transition: opacity 1s }
.fireflies.dancing { opacity: 1 }
.fireflies span { position: absolute; width: 3px; height: 3px; border-radius: 50%; background: #fbffc2; box-shadow: 0 0 7px 3px #e4f76a99 }

/* The spark takes as long as `lead` in performance.stet, so it gets to the door as the note begins. */
@media (prefers-reduced-motion: no-preference) {
  .trail { animation: draw 190ms linear, fade 900ms 190ms forwards }
  .spark { animation: run 190ms linear }
  .fireflies span { animation: drift ease-in-out infinite alternate }
  .bubble { animation: pop 180ms cubic-bezier(0.3, 1.5, 0.6, 1) }
}

@keyframes draw { from { stroke-dashoffset: 1 } }
@keyframes fade { to { opacity: 0.15 } }
@keyframes run { from { stroke-dashoffset: 0; opacity: 1 } to { opacity: 1 } }
@keyframes drift { 0% { opacity: 0 } 50% { translate: 18px -8px; opacity: 1 } 100% { translate: 6px -30px; opacity: 0 } }
@keyframes pop { from { scale: 0.5; translate: 0 16px } }
