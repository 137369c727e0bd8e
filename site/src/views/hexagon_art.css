.layer { stroke: #e6dfc6; stroke-width: 0.011; stroke-linecap: round; animation: settle 0.35s }
.halo { fill: #fff3; stroke: white; stroke-width: 3 }

@keyframes settle { from { opacity: 0 } }
