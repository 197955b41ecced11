<style>
text { font-family: sans-serif; fill: #1f2937 }
.caption { font-size: 15px; font-weight: bold }
.legend { font-size: 12px }
.wall { fill: none; stroke: #1f2937; stroke-width: 3 }
.zone { shape-rendering: crispEdges }
.border { fill: none; stroke: #64748b; stroke-linecap: square }
.number, .station { text-anchor: middle; dominant-baseline: central; pointer-events: none }
.number { fill: #475569 }
.station { fill: #fff; font-weight: bold }
</style>
<defs>
<pattern id="rack" width="20" height="20" patternUnits="userSpaceOnUse">
<rect width="20" height="20" fill="#2f3b4c"/>
<path d="M2 2h16v7H2zM2 11h16v7H2z" fill="#4a596e"/>
</pattern>
<rect id="cleared" x="2.5" y="2.5" width="15" height="15" fill="#ffb27a" stroke="#d9480f" stroke-width="1.5" stroke-dasharray="3 2"/>
<circle id="picking" cx="10" cy="10" r="9.5" fill="#1864d6" stroke="#fff"/>
<rect id="charging" x="0.5" y="0.5" width="19" height="19" rx="4" fill="#12883e" stroke="#fff"/>
</defs>
