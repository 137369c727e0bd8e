.layer { stroke: #e6dfc6; stroke-width: 0.011; stroke-linecap: round; animation: settle 0.35s }

@keyframes settle { from { opacity: 0 } }
