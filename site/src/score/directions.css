.directions { flex: none; max-width: 100%; margin: 0; padding: 0; font-size: 0.85rem; line-height: 1.35; list-style: none; text-align: center; overflow-wrap: anywhere }
li { margin: 0 }
.who { font-weight: 700 }
