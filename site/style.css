@import "stet/look";

@palette { color: #33479b }

:root { --font-heading: Charter, "Bitstream Charter", "Sitka Text", Cambria, Georgia, serif }

/* A main column, with forms beside it. On a phone they follow its first part. */
.with-aside { display: grid; gap: 2rem 2.5rem; align-items: start; grid-template-columns: minmax(0, 1fr) }
.with-aside > aside { display: grid; gap: 1rem }
@media (width >= 56rem) {
  .with-aside:has(> aside) { grid-template-columns: minmax(0, 1fr) 20rem; grid-template-rows: auto 1fr }
  .with-aside > aside { grid-area: 1 / 2 / span 2 }
}

.sections { display: grid; gap: 2.25rem; grid-template-columns: minmax(0, 1fr) }
.sections > section { display: grid; gap: .75rem; grid-template-columns: minmax(0, 1fr) }
.sections > *, .sections > section > *, .card > p { margin-block: 0 }
.stats + .with-aside { margin-top: 2.5rem }
.list > li { column-gap: .75rem }
hgroup p a { white-space: nowrap }
.short-form { max-width: 28rem }
.long-form { max-width: 44rem }
.field-pair { display: grid; gap: 1rem; grid-template-columns: repeat(auto-fit, minmax(12rem, 1fr)) }
textarea.tall { min-height: 10rem }

h1, h2, h3 { overflow-wrap: anywhere }
.prose { max-width: 68ch; white-space: pre-wrap; overflow-wrap: anywhere; line-height: 1.6 }
.payee { overflow-wrap: anywhere }
p.payee { font-weight: 600 }
.amount { font-weight: 600; font-variant-numeric: tabular-nums; white-space: nowrap }
.amount.large { font-size: 1.75rem }

/* Signing in */
.sign-in { width: 100%; max-width: 24rem; margin-inline: auto }
.signed-out { visibility: hidden }
.sign-in-again { width: 26rem; border: 0; background: none; box-shadow: none }
.sign-in-again[open] { display: grid; gap: 1rem }
.sign-in-again > .row { order: -1 }
.sign-in-again::backdrop { background: var(--background) }
