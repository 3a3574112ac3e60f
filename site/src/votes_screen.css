.cards { display: grid; gap: 1rem; grid-template-columns: repeat(auto-fill, minmax(min(26rem, 100%), 1fr)) }
.cards:empty { display: none }
article { position: relative; display: flex; flex-direction: column }
article:hover { border-color: var(--input) }
.top { display: flex; gap: 1rem; justify-content: space-between; align-items: baseline }
.top p { font-size: .8125rem }
.bottom { margin-top: auto }
h3, .amount { font-size: 1.125rem }
h3 a { color: inherit; text-decoration: none }

/* The whole card follows the title's link. */
h3 a::after { content: ""; position: absolute; inset: 0; z-index: 1 }
