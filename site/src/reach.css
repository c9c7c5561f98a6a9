.carry { fill: none; stroke: #ffe9a3; stroke-width: 15; stroke-linecap: round }
.faded-2 { stroke: #f5d98d; stroke-width: 10 }
.faded-3 { stroke: #ebcf8a; stroke-width: 5 }
.listener { fill: #ffe9a322; stroke: #ffe9a3; stroke-width: 2.5; stroke-dasharray: 2 8; stroke-linecap: round }
.garden { fill: #0b1a22; opacity: 0.38 }
