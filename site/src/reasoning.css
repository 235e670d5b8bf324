.series-1 { --series: var(--chart-1) }
.series-2 { --series: var(--chart-2) }
.series-3 { --series: var(--chart-3) }
.series-4 { --series: var(--chart-4) }
.series-5 { --series: var(--chart-5) }
.series-6 { --series: var(--chart-6) }
.series-7 { --series: var(--chart-7) }
.series-8 { --series: var(--chart-8) }

ol, ul { padding: 0; list-style: none }
li { margin: 0 }
.total, dd { font-variant-numeric: tabular-nums; text-align: end }
.bar { display: flex; print-color-adjust: exact }
.bar > span { transition: width 200ms }
.swatch { display: inline-block; flex: none; width: 0.75rem; height: 0.75rem; border-radius: 3px; background: var(--series); print-color-adjust: exact }

.totals { display: grid; gap: 1rem }
.totals > li { display: grid; grid-template-columns: auto 1fr auto; gap: 0.375rem 0.625rem; align-items: center }
.totals > .winner .name { font-weight: 600 }
.totals > .winner :global(.letter) { background: var(--primary); color: var(--primary-foreground) }
.totals .bar { grid-column: 1 / -1; height: 1.5rem; overflow: hidden; border-radius: 6px; background: var(--muted) }
.totals .bar > span { background: var(--series); box-shadow: inset -2px 0 var(--background) }

.legend { display: flex; flex-wrap: wrap; gap: 0.25rem 1rem; color: var(--muted-foreground) }
.legend > li, h3 { display: flex; align-items: center; gap: 0.4rem }

.reruns { display: grid; grid-template-columns: repeat(auto-fill, minmax(min(100%, 20rem), 1fr)); gap: 1rem }
.reruns > li { display: flex; flex-direction: column; gap: 0.75rem; break-inside: avoid }
.reruns > li > * { margin-block: 0 }
.reruns > .tipped { border-color: var(--warning-mark) }
.reruns header { display: flex; align-items: start; justify-content: space-between; gap: 0.5rem }
.badge { flex: none }
.badge.tip { background: var(--tip); color: var(--foreground) }

.rerun-chart { display: grid; grid-template-columns: auto 1fr auto; gap: 0.25rem 0.5rem; color: var(--muted-foreground) }
.rerun-chart > li { display: grid; grid-column: 1 / -1; grid-template-columns: subgrid; align-items: center }
.rerun-chart > .leading { color: var(--foreground); font-weight: 700 }
.rerun-chart .bar { height: 0.75rem }
.others { border-radius: 3px; background: color-mix(in srgb, var(--muted-foreground) 35%, transparent) }
.leading .others { background: var(--foreground) }
.removed { border: 1px dashed var(--series); border-radius: 3px; background: color-mix(in srgb, var(--series) 12%, transparent) }

.charge-sum { display: grid; grid-template-columns: 1fr auto; gap: 0.125rem 0; font-size: 0.875rem }
.charge-sum > * { margin: 0; font-size: inherit; font-weight: 400 }
.charge-sum > :nth-last-child(-n + 2) { padding-block-start: 0.25rem; border-block-start: 1px solid var(--border); color: var(--foreground); font-weight: 600 }
