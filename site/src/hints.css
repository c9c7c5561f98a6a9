.chalk { fill: #0d162299; stroke: white; stroke-width: 2.5; stroke-dasharray: 6 5; stroke-linejoin: round }
.chalk text { fill: white; stroke: none; font: italic 700 19px var(--font-heading); text-anchor: middle }
