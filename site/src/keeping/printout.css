.printout { display: none; font-family: var(--font-heading); text-align: center }
.poem { margin-bottom: 1em; font-size: 15pt; white-space: pre-line }

@media print {
  .printout { display: block }
}
