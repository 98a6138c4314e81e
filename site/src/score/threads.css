.thread, .met, .blamed { fill: none; stroke: #1b6f66; stroke-width: 2; pointer-events: none }
.thread { stroke-dasharray: 1 7; stroke-linecap: round; opacity: 0.7 }
.blamed { stroke: #c4281c; stroke-width: 3.5 }
