.groups { display: grid; gap: 1rem; grid-template-columns: repeat(auto-fill, minmax(min(15rem, 100%), 1fr)) }
.groups:empty { display: none }
.group { align-content: start; justify-content: start; overflow-wrap: anywhere }
.people { display: grid; gap: .5rem; margin: 0; padding: 0; list-style: none }
.people li { display: flex; gap: .625rem; align-items: center }
