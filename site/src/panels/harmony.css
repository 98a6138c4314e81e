.intervals { display: grid; grid-template-columns: repeat(3, auto); gap: 0.35rem 0.3rem }
.intervals label { gap: 0.3rem; font-size: 0.8rem }
