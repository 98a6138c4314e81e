.roster { display: flex; flex: none; flex-wrap: wrap; justify-content: center; gap: 0.3rem 1.1rem; max-width: 100%; margin: 0; padding: 0; font-size: 0.85rem; list-style: none }
li { display: flex; align-items: center; gap: 0.35rem; min-width: 0; margin: 0 }
bdi { min-width: 0; font-weight: 700; overflow-wrap: anywhere }
.first-note { white-space: nowrap }
