.portrait { flex: none; width: var(--portrait-size, 36px); height: var(--portrait-size, 36px); border-radius: 50% }
.features, .eyes, .cheeks { fill: none; stroke: #2a1b1b; stroke-linecap: round }
.features { stroke-width: 1.3 }
.eyes { stroke-width: 2.8 }
.cheeks { stroke: #e2665c; stroke-width: 4.5; opacity: 0.35 }
.mouth { fill: #5e1f26 }
