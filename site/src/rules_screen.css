.rules { display: grid; gap: 1.5rem 2rem; grid-template-columns: repeat(auto-fit, minmax(min(18rem, 100%), 1fr)); padding: 0 0 2rem; list-style: none }
.rules li { margin: 0; padding-top: .5rem; border-top: 2px solid var(--primary-text) }
.rules li::before { content: counter(list-item); font: 600 1.75rem var(--font-heading); color: var(--primary-text) }
.rules h2 { margin-block: .25rem }

.example { padding-top: .75rem; display: grid; gap: 1.5rem 3rem; align-items: start; grid-template-columns: repeat(auto-fit, minmax(min(22rem, 100%), 1fr)) }
.sliders { display: grid; gap: .25rem 1.5rem; grid-template-columns: repeat(2, minmax(0, 1fr)) }
.sliders p { grid-column: 1 / -1; display: flex; gap: .5rem; align-items: baseline; margin: 0 }
.sliders label { gap: 0; font-weight: 400 }
.sliders input { width: 100% }
