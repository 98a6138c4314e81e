.sing { min-width: 5.8rem; background: var(--lamplight); color: #33281e; font-weight: 700 }
.sing:hover:enabled { background: #ffd98a }

.mutes { display: flex; gap: 0.25rem; margin-right: 0.4rem }
.mutes button { width: 1.8rem; height: 1.8rem; border: 1.5px dashed #fff9; color: #fff; font-weight: 700; text-align: center }
.mutes button[aria-pressed="true"] { border-style: solid; background: var(--singer) }
