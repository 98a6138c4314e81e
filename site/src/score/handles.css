.handle { cursor: pointer; outline: none }
.slice { fill: transparent }
.handle:hover .slice, .picked .slice { fill: #1b6f6614 }
.handle:focus-visible .slice { stroke: #1b6f66; stroke-width: 2 }

.word-patch { fill: transparent; cursor: pointer }
.word-patch:hover, .picked-word { fill: #1b6f6624 }

.grip { fill: transparent; cursor: grab }
.ringed { stroke: #1b6f66; stroke-width: 3 }
