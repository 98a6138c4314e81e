section { outline: none }
ul { display: grid; grid-template-columns: repeat(auto-fill, minmax(7.5rem, 1fr)); gap: 0.75rem; margin: 0; padding: 0; list-style: none }
li { position: relative; margin: 0 }

.cover { display: grid; justify-items: center; gap: 0.2rem; width: 100%; font-family: var(--font-heading); text-align: center; overflow-wrap: anywhere }
.cover svg { width: 6rem; height: 6rem; transition: rotate 0.4s }
.cover:hover svg { rotate: -20deg }
.remove { position: absolute; top: -0.3rem; right: -0.3rem }
