.moves { display: grid; grid-template-columns: 1fr 1fr; gap: 0.3rem }
.refusal { font-size: 0.8rem; scroll-margin: 0.7rem }
