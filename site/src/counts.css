.counts { display: grid; grid-template-columns: repeat(2, minmax(0, 1fr)); gap: .75rem }
.count {
  container-type: inline-size; display: grid; gap: .5rem; align-content: start;
  padding: .875rem; border: 1px solid transparent; border-radius: var(--radius); background: var(--muted);
}
.capped { background: var(--selected); border-color: color-mix(in oklab, var(--primary-text) 35%, transparent) }
.caption { display: flex; gap: 0 .5rem; align-items: baseline; margin: 0 }
.caption small { color: var(--muted-foreground) }
.capped .caption strong { color: var(--primary-text) }

.side-total { display: grid; grid-template-columns: auto minmax(0, 1fr); gap: .125rem .5rem; align-items: baseline }
.side-name { color: var(--muted-foreground) }
b { font-size: 1.375rem; line-height: 1.2; font-weight: 600; text-align: end; overflow-wrap: anywhere }
.yes { --mark: var(--success-mark) }
.no { --mark: var(--destructive) }

.bar { grid-column: 1 / -1; display: flex; height: 1rem; border-radius: 3px; background: color-mix(in oklab, var(--foreground) 6%, transparent) }
i { background: var(--mark); clip-path: inset(0 2px 0 0 round 3px); print-color-adjust: exact }
.shared { background: repeating-linear-gradient(135deg, var(--mark) 0 3px, color-mix(in oklab, var(--mark) 45%, var(--card)) 3px 6px) }

.exact { word-spacing: -.15em }
.fraction { font-size: .9em }
sup, sub { position: static; font-size: .85em; line-height: 0 }
sup { vertical-align: .35em }
sub { vertical-align: -.05em }
.yes-and-no { display: inline-block }

.legend { --mark: var(--input); display: flex; flex-wrap: wrap; gap: .25rem 1.25rem; font-size: .8125rem }
.legend i { display: inline-block; width: 1.25rem; height: .75rem; margin-inline-end: .25rem; vertical-align: -.0625rem }

@container (width < 14rem) {
  .caption { flex-direction: column }
}
