.train { pointer-events: none }
.beam { fill: #fff6c2; opacity: 0.35 }
.gangway { fill: #2e2a28 }
.body { fill: #f5b921; stroke: #4a3508; stroke-width: 0.18 }
.livery { stroke: #c22e24; stroke-width: 0.55 }
.windshield { fill: #1f3a4d }
.roof { fill: #e9e6df; stroke: #8f8a80; stroke-width: 0.12 }
.ribs { stroke: #c4bfb4; stroke-width: 0.25; stroke-linecap: round }
.vent { fill: #b9b6ae; stroke: #77736b; stroke-width: 0.1 }
.fan { fill: #8b8880; stroke: #55524c; stroke-width: 0.5; stroke-dasharray: 0.2 0.27 }
.headlight { fill: #fffbe0; stroke: #4a3508; stroke-width: 0.08 }
