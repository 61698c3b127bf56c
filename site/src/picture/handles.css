.handles { stroke: var(--tint-dark); fill: #fff; stroke-width: 0.24; stroke-linecap: round }
.bar { stroke-width: 0.12 }
.bar, .slider { cursor: move }
.knob { cursor: pointer }
.knob:hover, .slider:hover { fill: #ffe9a3 }
.stroke { stroke: #2b211a; stroke-width: 0.2; stroke-dasharray: 0.1 0.5; stroke-linecap: round }
