.wood-floor { fill: #152b33 }
.meadow { fill: #2c5148 }
.turf { fill: #30584c }
.tuft { fill: none; stroke: #47755c; stroke-width: 2; stroke-linecap: round }
.daisies { stroke: #a9bfae; stroke-width: 3.5; stroke-linecap: round; opacity: 0.6 }

.bank, .water, .ripple { fill: none; stroke-linecap: round }
.bank { stroke: #24443f; stroke-width: 88 }
.water { stroke: #2f5b86; stroke-width: 76 }
.islet { fill: #30584c; stroke: #24443f; stroke-width: 6 }
.ripple { stroke: #7fa9d1; stroke-width: 2; opacity: 0.45 }

.shade { fill: #0b1a22; opacity: 0.35 }
.trunk { fill: #43332f }
.leaves { fill: #1d4441; stroke: #1d4441; stroke-width: 3; stroke-linejoin: round }
.pine { fill: #183b3f; stroke: #183b3f }
.moonlit { fill: #6fb59a; opacity: 0.24 }
.far .leaves { fill: #17333a; stroke: #10252e }
.far .trunk { fill: #1f2229 }
.far .moonlit { opacity: 0.09 }
