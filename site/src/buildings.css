.lawn { fill: #3a6853 }
.verge, .lane, .cobbles { fill: none; stroke-linecap: round }
.verge { stroke: #5b5f52; stroke-width: 31 }
.lane { stroke: #a89c82; stroke-width: 25 }
.lane.planks { stroke: url(#planks); stroke-width: 33; stroke-linecap: square }
.cobbles { stroke: url(#cobbles); stroke-width: 19 }

.shade { fill: #0b1a22; stroke: #0b1a22; stroke-linecap: round; opacity: 0.35 }
.arch .shade { stroke-width: 10 }
.stone { fill: #bcc0d4; stroke: #565d7c; stroke-width: 2; stroke-linejoin: round }
.mortar { stroke: #7c83a3; stroke-width: 1.5 }
.keystone { fill: #8fe3ea; stroke: #565d7c; stroke-width: 2; stroke-linejoin: round }
.moss { stroke: #4f8f5c; stroke-width: 11; stroke-linecap: round }
.arch .moss { stroke-width: 8 }
.roses { stroke: #ff9db0; stroke-width: 4.5; stroke-linecap: round }

.chimney { fill: #7d6a68 }
.wall { fill: #cfc3b2; transition: fill 0.35s }
.window { fill: #c99a55; stroke: #66504a; stroke-width: 1.5; transition: fill 0.35s }
.door { fill: #4b3838; transition: fill 0.35s }
.knob { fill: #d9b36b }
.roof { stroke-width: 5; stroke-linejoin: round }
text { text-anchor: middle }
.name { fill: white; font: 700 17px var(--font-heading) }
.tag rect { fill: var(--note); stroke: #16262c; stroke-width: 1.5 }
.tag text { fill: var(--ink); font-size: 13px; font-weight: 700 }

.lamplight { opacity: 0; transition: opacity 0.45s }
.lit .lamplight { opacity: 1 }
.lit .wall { fill: #ffefcc }
.lit .door, .lit .window { fill: #ffd35e }
.cottage.lit * { transition: none }

.ringing .stone { fill: #e1fbff }
.echo { fill: none; stroke: #a5f1f7; stroke-width: 3; opacity: 0; transform-origin: 0 -8px }

@media (prefers-reduced-motion: no-preference) {
  .rising { animation: rise 0.3s cubic-bezier(0.3, 1.6, 0.6, 1); transform-origin: 0 26px }
  .echo { animation: echo 0.6s ease-out }
  .echo.second { animation-delay: 0.15s }
}

@keyframes rise { from { scale: 0.8 0.5 } }
@keyframes echo { from { scale: 0.3; opacity: 1 } }

/* On a phone a cottage spreads into its garden, so that its name and notes can be read. */
@media (max-width: 560px) {
  .cottage .rising { transform: scale(1.35) translateY(4px) }
}
