.bar-lock { cursor: pointer; outline: none }
.tab { fill: transparent }
.bar-lock:hover .tab { fill: #e0a0202e }
.bar-lock:focus-visible .tab { stroke: #1b6f66; stroke-width: 3 }

.padlock { fill: none; stroke: #9c8763; stroke-width: 1.5; stroke-linecap: round }
.shut { display: none }

.bar-lock[aria-pressed="true"] .tab { fill: #e0a02059 }
.bar-lock[aria-pressed="true"] .padlock { stroke: #33281e }
.bar-lock[aria-pressed="true"] rect { fill: #33281e }
.bar-lock[aria-pressed="true"] .shut { display: inline }
.bar-lock[aria-pressed="true"] .open { display: none }
