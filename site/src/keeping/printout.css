.printout { display: none; font-family: var(--font-heading); text-align: center }
.poem { margin-bottom: 0.6em; font-size: 15pt; white-space: pre-line }
.coming-in { margin-bottom: 0.4em }
.cue { margin: 0 }
.chord { display: flex; flex-wrap: wrap; justify-content: center; gap: 0 1.2em; margin: 0.2em 0 0; padding: 0; list-style: none; break-before: avoid; break-inside: avoid }
.chord li { margin: 0 }
.holder { font-weight: 700 }

@media print {
  .printout { display: block }
}
