.key { display: grid; grid-template-columns: 3.9rem minmax(0, 1fr); gap: 0.3rem }
.key select { width: 100%; min-width: 0; padding-left: 0.5rem; font-size: 0.85rem }
